// Reads and writes a library's statements of which issues of a magazine it owns.
