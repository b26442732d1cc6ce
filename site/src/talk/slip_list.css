h3 { font-size: 1.25rem }
