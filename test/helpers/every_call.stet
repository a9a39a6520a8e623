// Makes every call that the package has. release.sh gives this module to the programs that it
// releases.
import credit { Place, Receiver, Request, Sender, Turn }

pub data Wrong { what: Text }

pub fn make_every_call<Id: Key + Copy + Owned>(stream: Id) {
  now = Clock.monotonic()
  var sender = Sender<Id>.new(5s), receiver = Receiver<Id>.new(20, 1s)
  receiver.open(sender.open(stream), size: 60)
  for message in receiver.announcements(now) { sender.accept(message) }
  if sender.available(stream) != 20 { fail Wrong { what: "the credit" } }

  sender.wait(stream, 10, now)
  sender.stop_waiting(stream)
  sender.wait_in_line(stream, 10, now)
  sender.add_to_cost(stream, 15)
  if sender.line() != [Place { stream, cost: 25, set_aside: 20 }] {
    fail Wrong { what: "the line" }
  }

  if sender.stalls(now + 5s).size != 1 { fail Wrong { what: "the stalls" } }
  if sender.request() != (Request { limit: 25 }) { fail Wrong { what: "the request" } }

  receiver.accept(Request { limit: 25 })
  receiver.resize(stream, 70)
  receiver.resize_shared(100)
  for message in receiver.announcements(receiver.next_repeat) { sender.accept(message) }
  if sender.next_in_line() != (Turn { stream, cost: 25 }) { fail Wrong { what: "the turn" } }

  sender.send(stream, 25)
  receiver.receive(stream, 25)
  receiver.consume(stream, 5)
  if receiver.window(stream)?.credit() != 50 { fail Wrong { what: "the stream's window" } }
  if receiver.shared.limit() != 105 { fail Wrong { what: "the shared window" } }

  receiver.close(sender.close(stream))
  if receiver.is_open(stream) { fail Wrong { what: "the closing" } }
  sender.send(stream, 1) catch e { Console.print("sender: {e}") }
  receiver.receive(stream, 1) catch e { Console.print("receiver: {e}") }
}
