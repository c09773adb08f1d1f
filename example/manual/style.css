body { font-family: sans-serif; max-width: 40em; margin: auto }
