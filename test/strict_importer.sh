#!/bin/sh
# Releases a program that uses the package, and that must neither panic nor hang. Its release proves
# both of the package's code again, and can refuse code that passes the package's own proofs.
set -eu

package=$PWD
project=$(mktemp -d)
trap 'rm -rf "$project"' EXIT
cd "$project"
stet new . tool empty
stet add "$package" local/slices

cat > src/main.stet <<'END'
must not panic
must terminate

import local/slices { Chunks, Slice }

fn main() {
  thirds = Slice { step: -3 }
  Console.print("{thirds.read<Int>([10, 11, 12, 13])}")
  Console.print("{Chunks([1, 2, 1]).plan(thirds.resolve(4)).map(piece => piece.chunk)}")
}
END

stet release
out/main > printed
diff - printed <<'END'
[13, 10]
[2, 0]
END
