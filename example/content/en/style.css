body { font-family: sans-serif; margin: 2em; }
