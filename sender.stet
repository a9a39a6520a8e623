// The sending side, which spends credit and never sends without it.
import ./amount { Amount, max_total }
import ./messages { Closing, Credit, Opening, Serial }

// Which window has too little credit for a send.
pub type Shortage = stream | shared | both

pub type SenderError =
  | not_open
  | already_open
  | no_credit(Shortage)
  // A running total would pass the largest Int, so no amount of waiting would help.
  | exhausted

SenderError is Shown {
  fn text(self) -> Text {
    match self {
      :not_open => "the stream isn't open"
      :already_open => "the stream is already open"
      :no_credit(:stream) => "the stream's window has too little credit"
      :no_credit(:shared) => "the shared window has too little credit"
      :no_credit(:both) => "the stream's window and the shared window have too little credit"
      :exhausted => "a running total would pass the largest Int"
    }
  }
}

// The sender's account of one window: the highest limit that it has heard, and what it has sent.
internal data Allowance { limit: Amount = 0, sent: Amount = 0 } where sent <= limit

internal fn Allowance.credit(self) -> Amount { @limit - @sent }

internal data Stream { serial: Serial, allowance: Allowance = Allowance {} }

pub type Sender<Id: Key + Copy + Owned> {
  internal readonly shared: Allowance,
  internal readonly streams: Map<Id, Stream>,
  internal readonly next_serial: Serial,
}

// A new sender has no credit until it hears from the receiver.
pub fn Sender.new() -> Sender<Id> {
  Sender { shared: Allowance {}, streams: Map(), next_serial: 0 }
}

// Opens a stream, and returns the message that has to reach the receiver ahead of its data.
pub fn Sender.open(edit self, stream: Id) -> Opening<Id> fails SenderError {
  claim fails == ((old @streams).has(stream) or old @next_serial == max_total)
  claim if fails { identical(self, old self) }
  claim if succeeds { @available(stream) == 0 }

  if @streams.has(stream) { fail :already_open }
  serial = @next_serial
  @next_serial = serial.checked_add(1) else fail :exhausted
  @streams[stream] = Stream { serial }
  Opening { stream, serial }
}

// Closes a stream and gives up its unspent credit. Returns the message that has to reach the
// receiver after the stream's data. The identifier can be opened again at once.
pub fn Sender.close(edit self, stream: Id) -> Closing<Id> fails SenderError {
  claim succeeds == (old @streams).has(stream)
  claim if succeeds { @available(stream) is none } else { identical(self, old self) }

  state = @streams.swap_remove(stream) else fail :not_open
  Closing { stream, serial: state.serial, total: state.allowance.sent }
}

// Takes in credit from the receiver. Credit that's out of date, or is for a stream that has closed,
// is ignored.
pub fn Sender.accept(edit self, credit: Credit<Id>) {
  // No message takes credit away.
  claim @shared.credit() >= (old @shared).credit()
  claim every id, before in old @streams {
    @streams.get(id) is some(after) and after.allowance.credit() >= before.allowance.credit()
  }

  match credit {
    :shared(limit) => @shared.limit = max(@shared.limit, limit)
    :stream(granted) => if edit @streams.get(granted.stream) is some(state) {
      if state.serial == granted.serial {
        state.allowance.limit = max(state.allowance.limit, granted.limit)
      }
    }
  }
}

// The most that a stream can send now, or none if it isn't open.
pub fn Sender.available(self, stream: Id) -> Amount? {
  state = try @streams.get(stream)
  min(state.allowance.credit(), @shared.credit())
}

// Spends credit for data that the caller then sends. It's all or nothing, so to send a part, ask
// `available` first.
pub fn Sender.send(edit self, stream: Id, cost: Amount) fails SenderError {
  claim succeeds == ((old self).available(stream) is some(most) and cost <= most)
  claim if fails { identical(self, old self) }
  claim if succeeds {
    @available(stream) == ((old self).available(stream) else 0) - cost
  }

  edit state = @streams.get(stream) else fail :not_open
  if cost > max_total - @shared.sent { fail :exhausted }
  if shortage(cost, state.allowance, @shared) is some(window) { fail :no_credit(window) }
  state.allowance.sent += cost
  @shared.sent += cost
}

fn shortage(cost: Amount, stream: Allowance, shared: Allowance) -> Shortage? {
  claim (result is some(:stream | :both)) == (stream.sent + cost > stream.limit)
  claim (result is some(:shared | :both)) == (shared.sent + cost > shared.limit)

  match (cost > stream.credit(), cost > shared.credit()) {
    (true, true) => :both
    (true, false) => :stream
    (false, true) => :shared
    (false, false) => none
  }
}
