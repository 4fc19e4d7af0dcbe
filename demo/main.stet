// Sends a message over a link that drops some of its packets. Part of the message goes stale on the
// way, and is skipped. The part to copy is sender.stet.
import ./link { Link }
import ./sender { Stale, send_message }

const opening = "Gate 12. "
const stale_sentence = "Boarding soon."
const message = "{opening}{stale_sentence} Now boarding."
const stale = Stale { time: 10, start: opening.size, end: opening.size + stale_sentence.size }
const window = 32

fn transfer(window_at: fn(Int) -> Int) {
  var link = Link.new()
  send_message(edit link, message, stale, window_at)
  Console.print("received: {link.receiver.message.utf8_lossy()}")
}

fn main() { transfer(_ => window) }
