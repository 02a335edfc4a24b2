# One Missing Pixel

An enclosure game for the terminal, in which any outline may hide a secret gap.
