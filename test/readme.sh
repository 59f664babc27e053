#!/bin/sh
# Runs README.md's examples in a project that has added the package. The first is a program, whose
# output is in the page's block of text. Each of the others is a file of tests.
set -eu
. test/support/project.sh

awk '
  /^```stet/ { file = count++ ? "src/example_" count ".tests" : "src/main.stet"; next }
  /^```text/ { file = "expected"; next }
  /^```/     { file = ""; next }
  file       { print > file }
' "$package/README.md"

cat "$package/test/support/carry_out.tests.in" >> "$(grep -l '^fn carry_out' src/*.tests)"
stet release
out/main > printed
diff expected printed
