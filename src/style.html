<meta name="viewport" content="width=device-width"><style>body{font:18px/1.6 sans-serif;max-width:40em;margin:auto;padding:1em;overflow-wrap:anywhere}</style>
