#!/bin/sh
# Builds the library for C, and runs the C programs against it. It starts in the package's folder.
set -eu

stet build --lib c roam.stet -o dist/c

compile() {
  name=$1
  shift
  cc -Wall -Wextra -Werror "$@" -iquote dist/c "hosts/c/$name.c" \
    dist/c/roam_rt.c dist/c/roam_try.c dist/c/libroam.a -pthread -o "dist/$name"
}

compile tests -g -fsanitize=address
dist/tests

for storey in 0 3; do
  compile lecture_lets_out -O2 -DSTOREY=$storey
  dist/lecture_lets_out | diff hosts/c/lecture_lets_out.txt -
done

# Expects the lines on standard input from a large campus. It's run twice, since the same campus and
# seed have to give the same results.
expect_campus() {
  cat > dist/expected.txt
  for run in 1 2; do
    dist/whole_campus "$@" > dist/printed.txt || echo "Run $run failed." >> dist/printed.txt
    diff dist/expected.txt dist/printed.txt
  done
}

compile whole_campus -O2

expect_campus 16 40 <<END
8000 devices made 3987 moves and received 197242158296 bits.
END

expect_campus 40 20 <<END
20000 devices made 389 moves and received 319216076792 bits.
END

# Here each class takes the stairs, in a building of five storeys.
expect_campus 1 40 5 <<END
2500 devices made 1730 moves and received 47635278654 bits.
END

# Here every access point hands on its weak devices, which still have to keep their margins.
expect_campus 1 40 5 -60 <<END
2500 devices made 3065 moves and received 45939425906 bits.
1806 of the moves were handed on.
END
