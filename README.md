# unprint

Recovers bank statements from archived print files.
