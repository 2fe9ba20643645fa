# Ants Around the Syrup

A word puzzle for the terminal, on a shrinking ring of letters.
