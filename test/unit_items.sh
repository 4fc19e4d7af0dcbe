#!/bin/sh
# Releases a separate program whose items are (). A user's release proves the package's claims again
# for the user's type of item, so it can fail where the package's own proofs pass.
set -eu

. test/new_user_program.sh

cat >src/main.stet <<'END'
import net/send_buffer { SendBuffer }

fn main() {
  var buffer = SendBuffer<()>.new()
  buffer.append([(), ()])
  if buffer.next(5) is some(piece) { buffer.confirm(piece.start, piece.end) }
  Console.print("{buffer.is_all_confirmed()}")
}
END

stet release
[ "$(out/main)" = true ]
