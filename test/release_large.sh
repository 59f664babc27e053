#!/bin/sh
# Releases the group `large` of test/releases.txt, once it's sure that every_call lives up to its
# name.
set -eu
. test/support/project.sh
. "$package/test/support/releases.sh"

calls=$(cd "$package" && grep -lx -e 'pub module' -e 'part of slices' *.stet |
  while read -r file; do sed -n 's/^pub fn \([A-Za-z0-9_.]*\).*/\1/p' "$file"; done)
test -n "$calls"
sed 's/chunked_list/ChunkedList/g; s/layout/Chunks/g' "$package/test/programs/every_call.stet.in" \
  > by_type
for call in $calls; do
  grep -qiF "$call(" by_type || { echo "every_call never calls $call"; exit 1; }
done

release_group large
