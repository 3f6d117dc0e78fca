h3 { font-size: 1.1rem }
