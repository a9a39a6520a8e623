// The receiving side, which sets room aside and grants credit for it.
import random
import ./amount { Amount }
import ./messages { Closing, Credit, Opening, Request, Serial, StreamCredit }
import ./window { Window }

pub type ReceiverError =
  | not_open
  | already_open
  // The sender went past its credit, so it's broken or hostile.
  | stream_overrun
  | shared_overrun
  // A closing gave a total below what has already arrived.
  | total_too_low
  // More was consumed than the stream has buffered.
  | not_buffered

ReceiverError is Shown {
  fn text(self) -> Text {
    match self {
      :not_open => "the stream isn't open"
      :already_open => "the stream is already open"
      :stream_overrun => "the sender went past the stream's credit"
      :shared_overrun => "the sender went past the shared credit"
      :total_too_low => "the stream's total is less than what has arrived"
      :not_buffered => "the stream doesn't have that much buffered"
    }
  }
}

// A closed stream is kept for as long as its buffered data takes up any room.
internal data Stream { serial: Serial, window: Window, is_open: Bool = true }

fn Stream.is_due(self) -> Bool { @is_open and @window.is_due() }

fn Stream.is_finished(self) -> Bool { not @is_open and @window.buffered == 0 }

type WhichStreams = all | due

pub type Receiver<Id: Key + Copy + Owned> {
  pub readonly shared: Window,
  internal readonly streams: Map<Id, Stream>,

  // The streams to announce next, so that finding them doesn't take a look at every stream.
  due: Set<Id>,
  repeat_every: Duration,

  // The lowest request that no announcement has reached.
  internal readonly requested: Amount?,

  // When `announcements` next has to be called, even if nothing else happens.
  pub readonly next_repeat: MonotonicTime,
}
  claim @shared.buffered == @streams.values().sum(state => state.window.buffered)
  claim every _, state in @streams { not state.is_finished() }
  claim every id, state in @streams { state.is_due() == (state.is_open and @due.has(id)) }
  claim every pub method { @repeat_every == old @repeat_every }
  claim every pub method except [announcements] { @next_repeat == old @next_repeat }

  // What the sender was last told is remembered, and so is a new size until it's announced.
  claim every pub method except [announcements] { @shared.announced == old @shared.announced }
  claim every pub method except [resize_shared, announcements] {
    @shared.has_new_size == old @shared.has_new_size
  }

  claim every pub method except [open, resize, announcements] {
    every id, after in @streams { after.window.same_announcement((old @streams)[id].window) }
  }

  // A request is remembered only while it's unanswered, and no other call makes it be forgotten.
  claim if @requested is some(limit) { limit > @shared.announced }
  claim every pub method except [accept, announcements] { @requested == old @requested }

  // Room only grows to a size that the user asked for.
  claim every pub method {
    @shared.room <= max(old @shared.room, @shared.size) and every id, after in @streams {
      after.window.room <= max((old self).window(id)?.room else 0, after.window.size)
    }
  }

  claim every pub method except [resize_shared] { @shared.size == old @shared.size }
  claim every pub method except [open, close, resize] {
    every id, after in @streams { (old self).window(id)?.size == after.window.size }
  }

  // Only the sender's messages open and close a stream.
  claim every pub method except [open] {
    every id, after in @streams { not after.is_open or (old self).is_open(id) }
  }

  claim every pub method except [close] {
    every id, before in old @streams {
      if before.is_open { @is_open(id) and @streams[id].serial == before.serial }
    }
  }

  // Granted credit is never withdrawn.
  claim every pub method {
    @shared.limit() >= (old @shared).limit() and every id, before in old @streams {
      if before.is_open and @is_open(id) { @streams[id].window.limit() >= before.window.limit() }
    }
  }

// The shared size bounds what all of the streams buffer together. Their own sizes may add up to
// more. A lost announcement is made up by the next one for its window that arrives. Every window is
// in each repeat, but on a link that cuts every burst short, a stream's can take many to get
// through. Make `repeat_every` well above the time that a repeat takes.
pub fn Receiver.new(shared_size: Amount, repeat_every: Duration) -> Receiver<Id> {
  claim result.shared.size == shared_size and result.shared.room == shared_size
  claim result.streams.is_empty() and result.shared.announced == 0 and result.requested is none
  claim result.repeat_every == repeat_every and result.next_repeat == MonotonicTime.distant_past()

  Receiver {
    shared: Window(shared_size),
    streams: Map(),
    due: Set(),
    repeat_every,
    requested: none,
    next_repeat: MonotonicTime.distant_past(),
  }
}

// A stream's window as it is now, or none if the stream isn't open and has nothing buffered.
pub fn Receiver.window(self, stream: Id) -> Window? { @streams.get(stream)?.window }

pub fn Receiver.is_open(self, stream: Id) -> Bool {
  @streams.get(stream) is some(state) and state.is_open
}

// Gives a window to a stream that the sender has opened. If an earlier stream with this identifier
// still has data buffered, that counts against the new window.
pub fn Receiver.open(edit self, opening: Opening<Id>, size: Amount) fails ReceiverError {
  claim if (old self).is_open(opening.stream) { fails :already_open } else { succeeds }
  claim if fails { identical(self, old self) }
  claim @buffered_moved_by(0, opening.stream, old self)
  claim @shared == old @shared and @same_other_streams(opening.stream, old self)
  claim if succeeds {
    @is_open(opening.stream)
      and @window(opening.stream) is some(after)
      and after.size == size
      and after.room == max(size, after.buffered)
      and after.has_new_size
  }

  if @is_open(opening.stream) { fail :already_open }
  left_over = @window(opening.stream)?.buffered else 0
  @streams[opening.stream] = Stream { serial: opening.serial, window: Window(size, left_over) }
  @due.add(opening.stream)
}

// Closes a stream. What it has buffered can still be consumed, and what was sent but never arrived
// is written off, so none of the shared window is lost.
pub fn Receiver.close(edit self, closing: Closing<Id>) fails ReceiverError {
  spec never_arrived = closing.total - ((old self).window(closing.stream)?.received else 0)

  claim match (old @streams).get(closing.stream) {
    none => fails :not_open
    some(before) if not before.is_open or before.serial != closing.serial => fails :not_open
    some(_) if never_arrived < 0 => fails :total_too_low
    some(before) if never_arrived > before.window.credit() => fails :stream_overrun
    some(_) if never_arrived > (old @shared).credit() => fails :shared_overrun
    some(_) => succeeds
  }

  claim if fails { identical(self, old self) }
  claim if succeeds { not @is_open(closing.stream) }
  claim @buffered_moved_by(0, closing.stream, old self)
  claim @same_other_streams(closing.stream, old self)
  claim if succeeds and @window(closing.stream) is some(after) {
    after.size == 0 and after.room == after.buffered
  }

  // The shared room only falls if a shrink is pending and data was lost.
  claim if succeeds {
    @shared.received == old @shared.received + never_arrived
      and @shared.room == max(old @shared.size, old @shared.room - never_arrived)
  }

  edit state = @streams.get(closing.stream) else fail :not_open
  if not state.is_open or state.serial != closing.serial { fail :not_open }
  lost = Amount.of(closing.total - state.window.received) else fail :total_too_low
  check_credit(lost, state.window, @shared)

  @shared.receive(lost)
  @shared.consume(lost)
  state.window.close()
  state.is_open = false
  if state.is_finished() { @streams.swap_remove(closing.stream) }
}

// Counts data that has arrived. Buffer it only if this succeeds.
pub fn Receiver.receive(edit self, stream: Id, cost: Amount) fails ReceiverError {
  claim match (old self).window(stream) {
    none => fails :not_open
    some(_) if not (old self).is_open(stream) => fails :not_open
    some(before) if cost > before.credit() => fails :stream_overrun
    some(_) if cost > (old @shared).credit() => fails :shared_overrun
    some(_) => succeeds
  }

  claim if fails { identical(self, old self) }
  claim if succeeds { @buffered_moved_by(cost, stream, old self) }
  claim @same_room(old self) and @same_other_streams(stream, old self)

  edit state = @streams.get(stream) else fail :not_open
  if not state.is_open { fail :not_open }
  check_credit(cost, state.window, @shared)
  state.window.receive(cost)
  @shared.receive(cost)
  if state.is_due() { @due.add(stream) }
}

fn check_credit(cost: Amount, stream: Window, shared: Window) fails ReceiverError {
  if cost > stream.credit() { fail :stream_overrun }
  if cost > shared.credit() { fail :shared_overrun }
}

// Counts data that has left the buffer, whether it was used or thrown away.
pub fn Receiver.consume(edit self, stream: Id, amount: Amount) fails ReceiverError {
  claim succeeds == (amount <= (old self).buffered(stream))
  claim if fails {
    if (old self).window(stream) is none { fails :not_open } else { fails :not_buffered }
  }

  claim if fails { identical(self, old self) }
  claim if succeeds { @buffered_moved_by(-amount, stream, old self) }
  claim @same_other_streams(stream, old self)
  claim if succeeds {
    @shared.room == max(@shared.size, old @shared.room - amount) and every id, after in @streams {
      before = (old @streams)[id].window
      after.window.room
        == if id == stream { max(before.size, before.room - amount) } else { before.room }
    }
  }

  // Data that costs 0 may still be in the buffer after its stream has been forgotten.
  if amount == 0 { return }

  edit state = @streams.get(stream) else fail :not_open
  if amount > state.window.buffered { fail :not_buffered }
  state.window.consume(amount)
  @shared.consume(amount)
  if state.is_due() { @due.add(stream) }
  if state.is_finished() { @streams.swap_remove(stream) }
}

// A window grows at once, but shrinks only as data is consumed. A size of 0 pauses the stream once
// its credit is spent.
pub fn Receiver.resize(edit self, stream: Id, size: Amount) fails ReceiverError {
  claim if (old self).is_open(stream) { succeeds } else { fails :not_open }
  claim if fails { identical(self, old self) }
  claim @buffered_moved_by(0, stream, old self)
  claim @shared == old @shared and @same_other_streams(stream, old self)
  claim if succeeds and (old self).window(stream) is some(before) {
    @window(stream) is some(after)
      and after.size == size
      and after.room == max(size, before.room)
      and after.has_new_size
  }

  edit state = @streams.get(stream) else fail :not_open
  if not state.is_open { fail :not_open }
  state.window.resize(size)
  @due.add(stream)
}

pub fn Receiver.resize_shared(edit self, size: Amount) {
  claim @shared.size == size and @shared.room == max(size, old @shared.room)
  claim @shared.has_new_size
  claim identical(@streams, old @streams)

  @shared.resize(size)
}

// Takes in a request from the sender, so that the shared limit is announced as soon as it has
// reached that. One that's already been answered is ignored, and only the lowest is remembered.
// The answer may be due at once, so call `announcements` afterward.
pub fn Receiver.accept(edit self, request: Request) {
  spec is_answered = request.limit <= old @shared.announced
  spec has_lower = old @requested is some(limit) and limit < request.limit

  claim if is_answered or has_lower {
    @requested == old @requested
  } else {
    @requested == request.limit
  }

  // It changes no size, room or limit.
  claim identical(self, Receiver { ..old self, requested: @requested })

  if request.limit > @shared.announced {
    @requested = min(request.limit, @requested else request.limit)
  }
}

// Returns the credit to carry to the sender now, which is often none. Call it after each change or
// batch of changes, and at `next_repeat`. Nothing is acknowledged, so every window is announced
// again at each repeat. Carry the messages in order if you can, since the shared limit comes first.
pub fn Receiver.announcements(edit self, now: MonotonicTime) -> List<Credit<Id>> {
  spec is_repeat = now >= old @next_repeat
  spec is_request_reached = old @requested is some(limit) and (old @shared).limit() >= limit

  claim every credit in result { @is_current(credit) }
  claim result.has(:shared(@shared.limit()))
    == (is_repeat or (old @shared).is_worth_announcing() or is_request_reached)
  claim every id, before in old @streams {
    result.has(before.credit(id))
      == (before.is_open and (is_repeat or before.window.is_worth_announcing()))
  }

  // The shared limit leads whenever it's given. A repeat gives it once more, and nothing else is
  // given twice.
  claim if result.has(:shared(@shared.limit())) { result[0] == :shared(@shared.limit()) }
  claim if is_repeat {
    result[1..].has(:shared(@shared.limit())) and result[1..].all_distinct(credit => credit)
  } else {
    result.all_distinct(credit => credit)
  }

  // A limit counts as announced exactly when it's returned.
  claim @shared.records_announcement(old @shared, result.has(:shared(@shared.limit())))
  claim every id, before in old @streams {
    @streams[id].window.records_announcement(before.window, result.has(before.credit(id)))
  }

  // A request is forgotten exactly when an announcement reaches it.
  claim @requested == if is_request_reached { none } else { old @requested }

  claim @next_repeat == if is_repeat { now + @repeat_every } else { old @next_repeat }

  // Announcing changes nobody's credit.
  claim @shared.same_counts(old @shared) and same_counts(@streams, old @streams)

  var credits = List<Credit<Id>>()
  if @is_repeat(now) {
    @next_repeat = now + @repeat_every
    credits.push(@announce_shared())
    @announce_streams(:all, edit credits)
    order_repeat(edit credits, @shared.limit(), now)
  } else {
    if @is_request_reached() or @shared.is_due() { credits.push(@announce_shared()) }
    @announce_streams(:due, edit credits)
  }

  credits
}

fn Receiver.is_repeat(self, now: MonotonicTime) -> Bool { now >= @next_repeat }

fn Receiver.is_request_reached(self) -> Bool {
  @requested is some(limit) and limit <= @shared.limit()
}

// Announcing the shared limit answers a request that it has reached.
fn Receiver.announce_shared(edit self) -> Credit<Id> {
  if @is_request_reached() { @requested = none }
  :shared(@shared.announce())
}

// Adds the limits of all the open streams, or of just those that are due, and leaves none due.
fn Receiver.announce_streams(edit self, which: WhichStreams, edit credits: List<Credit<Id>>) {
  due = replace(edit @due, Set())
  streams = if which is :all { @streams.keys() } else { due.into_list() }
  spec start = credits.size
  for at, stream in streams {
    invariant same_counts(@streams, old @streams)
    invariant @shared.buffered == @streams.values().sum(state => state.window.buffered)
    invariant every id, state in @streams { not state.is_due() or streams[at..].has(id) }
    invariant credits.size >= start and credits[..start] == old credits
    invariant every credit in credits[start..] { credit is :stream(_) and @is_current(credit) }
    invariant credits[start..].all_distinct(credit => credit)
    invariant every id, before in old @streams {
      credits[start..].has(before.credit(id)) == (before.is_open and streams[..at].has(id))
    }

    invariant every id, before in old @streams {
      @streams[id].window.records_announcement(
        before.window,
        before.is_open and streams[..at].has(id),
      )
    }

    if edit @streams.get(stream) is some(state) and state.is_open {
      limit = state.window.announce()
      credits.push(:stream(StreamCredit { stream, serial: state.serial, limit }))
    }
  }
}

// Loss often goes by position, as when a full queue drops the end of a burst. If repeats kept one
// order, the same windows would lose their credit every time. But every stream depends on the
// shared limit, so that leads as well. Its shuffled copy is for a link that always drops the first
// message.
fn order_repeat<Id: Owned>(
  edit credits: List<Credit<Id>>,
  shared_limit: Amount,
  now: MonotonicTime,
) {
  var rng = random.new((now - MonotonicTime.distant_past()).micros())
  rng.shuffle(edit credits)
  credits.insert(0, :shared(shared_limit))
}

// The claims above are written in terms of these definitions.

spec fn Stream.credit<Id: Key + Copy + Owned>(self, stream: Id) -> Credit<Id> {
  :stream(StreamCredit { stream, serial: @serial, limit: @window.limit() })
}

internal spec fn same_counts<Id: Key + Copy + Owned>(
  a: Map<Id, Stream>,
  b: Map<Id, Stream>,
) -> Bool {
  (every id, _ in b { a.has(id) }) and every id, state in a {
    b.get(id) is some(other)
      and state.serial == other.serial
      and state.is_open == other.is_open
      and state.window.same_counts(other.window)
  }
}

internal spec fn Receiver.is_current(self, credit: Credit<Id>) -> Bool {
  match credit {
    :shared(limit) => limit == @shared.limit()
    :stream(granted) => @streams.get(granted.stream) is some(state)
      and state.is_open
      and granted.serial == state.serial
      and granted.limit == state.window.limit()
  }
}

spec fn Receiver.buffered(self, stream: Id) -> Int { @window(stream)?.buffered else 0 }

// One stream's buffer changed by exactly this much, and no other's did.
spec fn Receiver.buffered_moved_by(self, change: Int, stream: Id, before: Receiver<Id>) -> Bool {
  every id: Id {
    @buffered(id) == before.buffered(id) + if id == stream { change } else { 0 }
  }
}

// No other stream was opened or closed, and each has the same window in every respect.
spec fn Receiver.same_other_streams(self, stream: Id, before: Receiver<Id>) -> Bool {
  every id: Id { id == stream or @streams.get(id) == before.streams.get(id) }
}

spec fn Receiver.same_room(self, before: Receiver<Id>) -> Bool {
  @shared.room == before.shared.room
    and every id: Id { @window(id)?.room == before.window(id)?.room }
}
