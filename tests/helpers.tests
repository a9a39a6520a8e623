// Helpers that several files of tests use.
import credit { Amount, Credit, Opening, Receiver, Sender, Serial, StreamCredit }

pub const names: List<Text> = ["a", "b", "c"]

pub fn credit_for(stream: Text, serial: Serial, limit: Amount) -> Credit<Text> {
  :stream(StreamCredit { stream, serial, limit })
}

// Opens one stream for each limit: "a" with serial 0, "b" with 1 and "c" with 2. None has sent
// anything, and a stall is reported after 5 s.
pub fn sender_with(shared: Amount, limits: [Amount] = [100, 100, 100]) -> Sender<Text> {
  var sender = Sender<Text>.new(5s)
  for at, limit in limits {
    opening = sender.open(names[at])
    sender.accept(credit_for(opening.stream, opening.serial, limit))
  }

  sender.accept(:shared(shared))
  sender
}

// The streams wait in line for these costs, "a" first.
pub fn lined_up(shared: Amount, costs: [Amount], start: MonotonicTime) -> Sender<Text> {
  var sender = sender_with(shared)
  for at, cost in costs { sender.wait_in_line(names[at], cost, start) }
  sender
}

// The line, front first. "a 20/30" means that a is in line for 30, with 20 set aside.
pub fn listed(sender: Sender<Text>) -> Text {
  sender.line().map(place => "{place.stream} {place.set_aside}/{place.cost}").join(", ")
}

// The stalls, in order of name. "a 30 shared 5s" means that a wants to send 30, is held up by the
// shared window, and has waited 5 s.
pub fn stalled(sender: Sender<Text>, now: MonotonicTime) -> Text {
  sender.stalls(now)
    .map(stall => "{stall.stream} {stall.cost} {stall.window} {stall.waited}")
    .sorted()
    .join(", ")
}

// Opens one stream for each size, with the same names and serials as `sender_with` does. Nothing
// has been announced, and repeats are 1 s apart.
pub fn receiver_with(shared_size: Amount, sizes: [Amount]) -> Receiver<Text> {
  var receiver = Receiver<Text>.new(shared_size, 1s)
  for serial, size in sizes {
    receiver.open(Opening { stream: names[serial], serial }, size)
  }

  receiver
}

// A shared window of 100 that was announced at `start`, since when 45 has arrived and been
// consumed.
pub fn receiver_with_freed_room(start: MonotonicTime) -> Receiver<Text> {
  var receiver = receiver_with(100, [200])
  _ = receiver.announcements(start)
  pass_through(edit receiver, 45)
  receiver
}

// Data arrives on "a", and is consumed.
pub fn pass_through(edit receiver: Receiver<Text>, cost: Amount) {
  receiver.receive("a", cost)
  receiver.consume("a", cost)
}

// What's announced, with each window's name and limit, in order of name.
pub fn announced(edit receiver: Receiver<Text>, now: MonotonicTime) -> Text {
  receiver.announcements(now)
    .map(credit => match credit {
      :shared(limit) => "shared={limit}"
      :stream(granted) => "{granted.stream}={granted.limit}"
    })
    .sorted()
    .join(" ")
}
