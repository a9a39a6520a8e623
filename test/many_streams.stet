// Pushes data through a great many streams, asking for announcements after every send. It would
// take hours if that looked at every stream. Build it to see the times.
import credit { Receiver, Sender }
import ./helpers/timing { timed }

const streams = 200_000
const sends = 2_000_000
const cost = 1500

fn main() {
  var sender = Sender<Int>.new(stall_after: 5s)
  var receiver = Receiver<Int>.new(shared_size: 1 << 24, repeat_every: 1s)
  now = Clock.monotonic()

  timed("open", streams, () => {
    for stream in 0..streams { receiver.open(sender.open(stream), size: 4 * cost) }
  })

  timed("repeat", streams, () => {
    for message in receiver.announcements(now) { sender.accept(message) }
  })

  // Time stands still, so this is refused if it ever has to wait for a repeat.
  timed("send, receive, consume and announce", sends, () => {
    for turn in 0..sends {
      stream = turn % streams
      sender.send(stream, cost)
      receiver.receive(stream, cost)
      receiver.consume(stream, cost)
      for message in receiver.announcements(now) { sender.accept(message) }
    }
  })

  timed("wait and stall", streams, () => {
    for stream in 0..streams { sender.wait(stream, 5 * cost, now) }
    if sender.stalls(now + 5s).size != streams { panic("a stall wasn't reported") }
  })

  if not sender.line().is_empty() { panic("a plain wait put a stream in line") }

  timed("close", streams, () => {
    for stream in 0..streams { receiver.close(sender.close(stream)) }
  })

  if receiver.shared.received != sends * cost or receiver.shared.credit() != 1 << 24 {
    panic("shared credit went missing")
  }
}
