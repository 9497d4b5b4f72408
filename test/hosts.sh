#!/bin/sh
# Builds the library for C, and runs the C programs against it. It starts in the package's folder.
set -eu

stet build --lib c roam.stet -o dist/c

compile() {
  name=$1
  shift
  cc -Wall -Wextra -Werror "$@" -iquote dist/c "hosts/c/$name.c" \
    dist/c/roam_rt.c dist/c/roam_try.c dist/c/libroam.a -pthread -o "dist/$name"
}

compile tests -g -fsanitize=address
dist/tests

for storey in 0 3; do
  compile lecture_lets_out -O2 -DSTOREY=$storey
  dist/lecture_lets_out | diff hosts/c/lecture_lets_out.txt -
done

# This is run twice, since the same campus and seed have to give the same results.
compile whole_campus -O2
dist/whole_campus 16 40 > dist/whole_campus.txt
dist/whole_campus 16 40 | diff dist/whole_campus.txt -

# Here each class takes the stairs, in a building of five storeys.
dist/whole_campus 1 40 5 > dist/whole_campus.txt
dist/whole_campus 1 40 5 | diff dist/whole_campus.txt -

# Here every access point hands on its weak devices, which still have to keep their margins.
dist/whole_campus 1 40 5 -60 > dist/whole_campus.txt
dist/whole_campus 1 40 5 -60 | diff dist/whole_campus.txt -
grep '^[1-9][0-9]* of the switches were handed on' dist/whole_campus.txt
