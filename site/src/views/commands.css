.help { white-space: normal }
