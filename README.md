# roam

A library for C programs that walks invented wireless devices across a campus. SPEC.md says what
it's for.
