#!/bin/sh
# Runs README.md's example of a memory limit, and compares what it prints with the block after it.
set -eu

dir=dist/readme
rm -rf $dir
stet build --lib c roam.stet -o $dir/c

awk -v dir=$dir '
  /^```/ { file = ""; if ($0 == "```c") file = ++n ".c"; if ($0 == "```text") file = n ".txt"; next }
  file { print > (dir "/example" file) }
' README.md

cc -Wall -Wextra -Werror -g -iquote $dir/c $dir/example2.c \
  $dir/c/roam_rt.c $dir/c/roam_try.c $dir/c/libroam.a -pthread -o $dir/example
$dir/example > $dir/printed.txt
diff $dir/example2.txt $dir/printed.txt
