#!/bin/sh
# Releases the group `plain` of test/releases.txt.
set -eu
. test/support/project.sh
. "$package/test/support/releases.sh"

release_group plain
