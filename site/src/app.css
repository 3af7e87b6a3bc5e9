main { height: 100dvh }
