# packedstrings

A Stet package that holds many strings in 16 bytes each, plus shared blocks for the long ones.
