#!/bin/sh
# Releases a separate program whose items are (). A user's release proves the package's claims again
# for the user's type of item, so it can fail where the package's own proofs pass.
set -eu

package=$PWD
scratch=$(mktemp -d)
trap 'rm -rf "$scratch"' EXIT
stet new "$scratch/user" tool empty
cd "$scratch/user"
stet add "$package" net/send_buffer

cat >src/main.stet <<'END'
import net/send_buffer { SendBuffer }

fn main() {
  var buffer = SendBuffer<()>.new()
  buffer.append([(), ()])
  if buffer.next(5) is some(piece) { buffer.confirm(piece.start, piece.end) }
  Console.print("{buffer.is_all_confirmed()}")
}
END

stet release
[ "$(out/main)" = true ]
