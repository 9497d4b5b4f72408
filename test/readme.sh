#!/bin/sh
# Runs each block of C in README.md, and compares what it prints with the `text` block after it.
# The address sanitizer fails one that leaks, or frees anything with the wrong heap.
set -eu

dir=dist/readme
rm -rf $dir
stet build --lib c roam.stet -o $dir/c

awk -v dir=$dir '
  /^```/ { file = ""; if ($0 == "```c") file = ++n ".c"; if ($0 == "```text") file = n ".txt"; next }
  file { print > (dir "/example" file) }
' README.md

for program in $dir/example*.c; do
  name=${program%.c}
  cc -Wall -Wextra -Werror -g -fsanitize=address -iquote $dir/c "$program" \
    $dir/c/roam_rt.c $dir/c/roam_try.c $dir/c/libroam.a -pthread -o "$name"
  "$name" > "$name.printed"
  diff "$name.txt" "$name.printed"
done
