// The receiving side, which sets room aside and grants credit for it.
import ./amount { Amount }
import ./messages { Opening, Serial }
import ./window { Window }

pub type ReceiverError =
  | not_open
  | already_open
  // The sender went past its credit, so it's broken or hostile.
  | stream_overrun
  | shared_overrun
  // More was consumed than the stream has buffered.
  | not_buffered

ReceiverError is Shown {
  fn text(self) -> Text {
    match self {
      :not_open => "the stream isn't open"
      :already_open => "the stream is already open"
      :stream_overrun => "the sender went past the stream's credit"
      :shared_overrun => "the sender went past the shared credit"
      :not_buffered => "the stream doesn't have that much buffered"
    }
  }
}

internal data Stream { serial: Serial, window: Window }

pub type Receiver<Id: Key + Copy + Owned> {
  pub readonly shared: Window,
  internal readonly streams: Map<Id, Stream>,
}
  claim @shared.buffered == @streams.values().sum(state => state.window.buffered)

// The shared size bounds what all of the streams buffer together. Their own sizes may add up to
// more.
pub fn Receiver.new(shared_size: Amount) -> Receiver<Id> {
  claim result.shared.room == shared_size

  Receiver { shared: Window(shared_size), streams: Map() }
}

// A stream's window as it is now, or none if the receiver has no such stream.
pub fn Receiver.window(self, stream: Id) -> Window? { @streams.get(stream)?.window }

// Gives a window to a stream that the sender has opened.
pub fn Receiver.open(edit self, opening: Opening<Id>, size: Amount) fails ReceiverError {
  claim fails == (old @streams).has(opening.stream)
  claim if fails { identical(self, old self) }

  if @streams.has(opening.stream) { fail :already_open }
  @streams[opening.stream] = Stream { serial: opening.serial, window: Window(size) }
}

// Counts data that has arrived. Buffer it only if this succeeds.
pub fn Receiver.receive(edit self, stream: Id, cost: Amount) fails ReceiverError {
  claim succeeds
    == ((old self).window(stream) is some(before)
      and cost <= before.credit()
      and cost <= (old @shared).credit())
  claim if fails { identical(self, old self) }
  claim if succeeds { @buffered(stream) == (old self).buffered(stream) + cost }

  edit state = @streams.get(stream) else fail :not_open
  if cost > state.window.credit() { fail :stream_overrun }
  if cost > @shared.credit() { fail :shared_overrun }
  state.window.receive(cost)
  @shared.receive(cost)
}

// Counts data that has left the buffer, whether it was used or thrown away.
pub fn Receiver.consume(edit self, stream: Id, amount: Amount) fails ReceiverError {
  claim succeeds == ((old self).window(stream) is some(before) and amount <= before.buffered)
  claim if fails { identical(self, old self) }
  claim if succeeds { @buffered(stream) == (old self).buffered(stream) - amount }

  edit state = @streams.get(stream) else fail :not_open
  if amount > state.window.buffered { fail :not_buffered }
  state.window.consume(amount)
  @shared.consume(amount)
}

// A window grows at once, but shrinks only as data is consumed. A size of 0 pauses the stream once
// its credit is spent.
pub fn Receiver.resize(edit self, stream: Id, size: Amount) fails ReceiverError {
  claim succeeds == (old @streams).has(stream)
  claim if fails { identical(self, old self) }

  edit state = @streams.get(stream) else fail :not_open
  state.window.resize(size)
}

pub fn Receiver.resize_shared(edit self, size: Amount) { @shared.resize(size) }

internal spec fn Receiver.buffered(self, stream: Id) -> Int { @window(stream)?.buffered else 0 }
