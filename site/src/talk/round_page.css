h1, .round-matches { overflow-wrap: anywhere }
