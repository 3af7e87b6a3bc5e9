.app { height: 100dvh }
