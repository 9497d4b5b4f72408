// Walks invented wireless devices across a campus, for a program in C.
