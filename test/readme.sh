#!/bin/sh
# Runs README.md's examples in a project that has added the package.
set -eu
. test/support/project.sh

awk '/^```/ { inside = /^```stet/; next } inside' "$package/README.md" > src/readme.tests
grep -q '^test ' src/readme.tests
cat "$package/test/support/carry_out.tests.in" >> src/readme.tests
stet release
