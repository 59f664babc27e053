#!/bin/sh
# Releases the group `functions` of test/releases.txt.
set -eu
. test/support/project.sh
. "$package/test/support/releases.sh"

release_group functions
