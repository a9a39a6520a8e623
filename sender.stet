// The sending side, which spends credit and never sends without it.
import ./amount { Amount, max_total }
import ./line { Line, Place, Turn }
import ./messages { Closing, Credit, Opening, Request, Serial }

// Which window has too little credit for a send.
pub type Shortage = stream | shared | both

// A stream that has waited too long to send `cost`, and the window that's holding it up now.
pub data Stall<Id: Owned> { stream: Id, window: Shortage, cost: Amount, waited: Duration }

pub type SenderError =
  | not_open
  | already_open
  | no_credit(Shortage)
  // A running total would pass the largest Int, so no amount of waiting would help.
  | exhausted
  | not_in_line

SenderError is Shown {
  fn text(self) -> Text {
    match self {
      :not_open => "the stream isn't open"
      :already_open => "the stream is already open"
      :no_credit(:stream) => "the stream's window has too little credit"
      :no_credit(:shared) => "the shared window has too little credit"
      :no_credit(:both) => "the stream's window and the shared window have too little credit"
      :exhausted => "a running total would pass the largest Int"
      :not_in_line => "the stream isn't in line"
    }
  }
}

// The sender's account of one window: the highest limit that it has heard, and what it has sent.
internal data Allowance { limit: Amount = 0, sent: Amount = 0 } where sent <= limit

internal fn Allowance.credit(self) -> Amount { @limit - @sent }

internal type WaitKind = plain | in_line

internal data Wait { cost: Amount, kind: WaitKind, since: MonotonicTime }

internal data Stream { serial: Serial, allowance: Allowance = Allowance {}, wait: Wait? = none }

// The cost that a stream is in line for, or none if it doesn't belong in line. One whose own window
// is short stays out, since it couldn't spend what was set aside for it.
fn Stream.cost_in_line(self) -> Amount? {
  claim (result is not none)
    == (@wait is some(waiting)
      and waiting.kind is :in_line
      and waiting.cost > 0
      and @allowance.sent + waiting.cost <= @allowance.limit)
  claim result is none or result == @wait?.cost

  wait = try @wait
  if wait.kind == :in_line and 0 < wait.cost <= @allowance.credit() { wait.cost } else { none }
}

pub type Sender<Id: Key + Copy + Owned> {
  internal readonly shared: Allowance,
  internal readonly streams: Map<Id, Stream>,
  internal readonly waiting_line: Line<Id>,
  internal readonly next_serial: Serial,
  stall_after: Duration,
}
  // Credit is never taken back from an open window.
  claim every pub method {
    @shared.limit >= old @shared.limit and every id, before in old @streams {
      if @streams.get(id) is some(after) {
        after.serial == before.serial and after.allowance.limit >= before.allowance.limit
      }
    }
  }

  // The line has just the streams that belong in it, and credit is always set aside for them.
  claim every id: Id {
    @waiting_line.cost_of(id) == @streams.get(id)?.cost_in_line()
  }
  claim @waiting_line.is_shared_out(@shared.credit())

  // Only a stream's own calls can cost it its place, or any of what's set aside for it.
  claim every pub method except [close, send, wait, wait_in_line, stop_waiting] {
    every id, _ in old @streams { @holds_place(id, old self) }
  }

  claim every pub method { @stall_after == old @stall_after }
  claim every pub method except [open] { @next_serial == old @next_serial }

  // A wait begins with `wait` or `wait_in_line`, and no other call moves its clock. This claim and
  // the next leave out `add_to_cost`, which claims that it changes a wait's cost and nothing else.
  claim every pub method except [wait, wait_in_line, add_to_cost] {
    every id, after in @streams { after.wait is none or after.wait == (old self).wait_of(id) }
  }

  // Nothing hides a stall. A stream that can't send what it's waiting for keeps its wait, cost and
  // clock alike, until the user changes that wait or gives it up.
  claim every pub method except [wait, wait_in_line, add_to_cost, stop_waiting, close] {
    every id, before in old @streams {
      if (old self).is_blocked(id) { @wait_of(id) == before.wait }
    }
  }

// A new sender has no credit until it hears from the receiver. Make `stall_after` a few times
// the receiver's `repeat_every`, or one lost announcement will look like a stall.
pub fn Sender.new(stall_after: Duration) -> Sender<Id> {
  claim result.shared.limit == 0 and result.streams.is_empty()
  claim result.stall_after == stall_after and result.next_serial == 0

  Sender { shared: Allowance {}, streams: Map(), waiting_line: Line(), next_serial: 0, stall_after }
}

// Opens a stream, and returns the message that has to reach the receiver ahead of its data.
pub fn Sender.open(edit self, stream: Id) -> Opening<Id> fails SenderError {
  claim fails == ((old @streams).has(stream) or old @next_serial == Int.max_value())
  claim if (old @streams).has(stream) { fails :already_open } else { succeeds or fails :exhausted }
  claim if fails { identical(self, old self) }
  claim if succeeds { @available(stream) == 0 and @wait_of(stream) is none }
  claim if succeeds { @next_serial == old @next_serial + 1 }
  claim @shared == old @shared and @same_other_streams(stream, old self)

  if @streams.has(stream) { fail :already_open }
  serial = @next_serial
  @next_serial = serial.checked_add(1) else fail :exhausted
  @streams[stream] = Stream { serial }
  Opening { stream, serial }
}

// Closes a stream and gives up its unspent credit. Returns the message that has to reach the
// receiver after the stream's data. The identifier can be opened again at once.
pub fn Sender.close(edit self, stream: Id) -> Closing<Id> fails SenderError {
  claim if (old @streams).has(stream) { succeeds } else { fails :not_open }
  claim if succeeds { @available(stream) is none } else { identical(self, old self) }
  claim @shared == old @shared and @same_other_streams(stream, old self)
  claim @others_hold_places(stream, old self)

  state = @streams.swap_remove(stream) else fail :not_open
  @waiting_line.update(stream, none, @shared.credit())
  Closing { stream, serial: state.serial, total: state.allowance.sent }
}

// Takes in credit from the receiver. Credit that's out of date, or is for a stream that has closed,
// is ignored.
pub fn Sender.accept(edit self, credit: Credit<Id>) {
  claim if credit is :shared(limit) { @shared.limit == max(old @shared.limit, limit) }
  claim if credit is :stream(granted) and (old @streams).get(granted.stream) is some(before) {
    @streams[granted.stream].allowance.limit
      == if granted.serial == before.serial {
        max(before.allowance.limit, granted.limit)
      } else {
        before.allowance.limit
      }
  }

  // A message changes only the window that it names.
  claim match credit {
    :shared(_) => identical(@streams, old @streams)
    :stream(granted) => @shared == old @shared and @same_other_streams(granted.stream, old self)
  }

  claim @shared.sent == old @shared.sent
  claim every id: Id { @allowance_of(id)?.sent == (old self).allowance_of(id)?.sent }

  // No message takes credit away.
  claim @shared.credit() >= (old @shared).credit()
  claim every id, before in old @streams {
    @streams.get(id) is some(after) and after.allowance.credit() >= before.allowance.credit()
  }

  // Only sending ends a wait, since another stream may get to the credit first.
  claim every id: Id { @wait_of(id) == (old self).wait_of(id) }

  // A stream that the credit brings into line joins at the back, so the front stays as it was.
  claim every id: Id {
    if @is_in_line(id) and not (old self).is_in_line(id) { @waiting_line.is_at_back(id) }
  }

  claim every id: Id {
    not (old @waiting_line).is_at_front(id) or @waiting_line.is_at_front(id)
  }

  match credit {
    :shared(limit) => {
      @shared.limit = max(@shared.limit, limit)
      @waiting_line.share_out(@shared.credit())
    }
    :stream(granted) => if edit @streams.get(granted.stream) is some(state) {
      if state.serial == granted.serial {
        state.allowance.limit = max(state.allowance.limit, granted.limit)
        if state.cost_in_line() is some(cost) {
          @waiting_line.update(granted.stream, cost, @shared.credit())
        }
      }
    }
  }
}

// The most that a stream can send now, or none if it isn't open. That's the shared credit that's
// set aside for it or free, within its own window.
pub fn Sender.available(self, stream: Id) -> Amount? {
  claim match @allowance_of(stream) {
    some(own) => result == min(own.limit - own.sent, @shared_credit_for(stream))
    none => result is none
  }

  state = try @streams.get(stream)
  min(state.allowance.credit(), @shared_credit_for(stream))
}

fn Sender.shared_credit_for(self, stream: Id) -> Amount {
  spec unspent = @shared.limit - @shared.sent

  claim result
    == @waiting_line.share_of(stream, unspent) + max(unspent - @waiting_line.total_cost(), 0)
  claim if @waiting_line.is_empty() { result == unspent }

  @waiting_line.usable_by(stream, @shared.credit())
}

// Spends credit for data that the caller then sends. It's all or nothing, so to send a part, ask
// `available` first. A refusal changes nothing, so follow it with `wait` to have a stall reported.
// A send of more than 0 ends the stream's turn in line, so give a keepalive a cost of 0.
pub fn Sender.send(edit self, stream: Id, cost: Amount) fails SenderError {
  claim succeeds == ((old self).available(stream) is some(most) and cost <= most)
  claim if fails { identical(self, old self) }

  // A stream that was in line has less still if the rest of its credit passes to others.
  claim if succeeds {
    left = ((old self).available(stream) else 0) - cost
    was_in_line = (old self).is_in_line(stream)
    @available(stream) is some(most)
      and (most == left or (most < left and was_in_line and cost > 0))
  }

  // The caller is told to wait for credit only if more can come, and told which window lacks it.
  claim match (old self).allowance_of(stream) {
    none => fails :not_open
    some(_) if old @shared.sent + cost > Int.max_value() => fails :exhausted
    some(own) => succeeds
      or (fails :no_credit(window)
        and window == shortage(cost, own, (old self).shared_credit_for(stream)))
  }

  // Each window is charged exactly the cost, and no other stream's own credit is touched.
  claim if succeeds {
    @shared.has_spent(cost, old @shared)
      and @streams[stream].allowance.has_spent(cost, (old @streams)[stream].allowance)
  }

  claim @same_other_streams(stream, old self) and @others_hold_places(stream, old self)

  // A ready stream's send succeeds, and any send of more than 0 ends its turn.
  claim if (old @waiting_line).cost_of(stream) is some(wanted)
      and cost <= wanted
      and (old self).set_aside_for(stream) == wanted {
    succeeds
  }

  claim if cost == 0 { identical(self, old self) }
  claim if succeeds and cost > 0 and @is_in_line(stream) { @waiting_line.is_at_back(stream) }

  // A wait ends only with one send of all that it's for, and never with a send of 0.
  claim every id: Id {
    before = (old self).wait_of(id)
    is_met = succeeds and id == stream and cost > 0 and before is some(wait) and cost >= wait.cost
    @wait_of(id) == if is_met { none } else { before }
  }

  edit state = @streams.get(stream) else fail :not_open
  if cost > max_total - @shared.sent { fail :exhausted }
  usable = @waiting_line.usable_by(stream, @shared.credit())
  if shortage(cost, state.allowance, usable) is some(window) { fail :no_credit(window) }
  if cost == 0 { return }

  was_in_line = state.cost_in_line() is not none
  state.allowance.sent += cost
  @shared.sent += cost
  if state.wait is some(wait) and cost >= wait.cost { state.wait = none }

  // The send ends its turn. If it's still waiting, `update` alone would let it keep its place, so
  // it leaves first and then joins at the back. That also releases the credit that it has just
  // spent, which `update` mustn't find set aside. A stream that wasn't in line spent only free
  // credit.
  if was_in_line {
    @waiting_line.leave(stream)
    @waiting_line.update(stream, state.cost_in_line(), @shared.credit())
  }
}

// Says that a stream is waiting to send `cost`. The wait lasts until the stream stops waiting,
// closes, or makes one send that costs at least that much and isn't 0. So if the data can be split,
// wait for its smallest piece. Calling this again changes the cost, but doesn't restart the clock.
// A stream has one wait at most, so this takes it out of line.
pub fn Sender.wait(edit self, stream: Id, cost: Amount, now: MonotonicTime) fails SenderError {
  claim if (old @streams).has(stream) { succeeds } else { fails :not_open }
  claim if fails { identical(self, old self) }
  claim @same_credit(old self) and @same_other_streams(stream, old self)
  claim @others_hold_places(stream, old self)
  claim if succeeds {
    @wait_of(stream)
      == Wait { cost, kind: :plain, since: (old self).wait_of(stream)?.since else now }
  }

  @set_wait(stream, cost, :plain, now)
}

// Waits as `wait` does, and has the stream take its turn at the shared window. It's in line while
// the cost is above 0 and its own window covers it. Calling this again for the same cost or less
// keeps its place, and for more sends it to the back.
pub fn Sender.wait_in_line(edit self, stream: Id, cost: Amount, now: MonotonicTime)
    fails SenderError {
  claim if (old @streams).has(stream) { succeeds } else { fails :not_open }
  claim if fails { identical(self, old self) }
  claim @same_credit(old self) and @same_other_streams(stream, old self)
  claim @others_hold_places(stream, old self)
  claim if succeeds {
    @wait_of(stream)
      == Wait { cost, kind: :in_line, since: (old self).wait_of(stream)?.since else now }
  }

  claim if @is_in_line(stream) {
    if (old @waiting_line).cost_of(stream) is some(before) and cost <= before {
      @holds_place(stream, old self)
    } else {
      @waiting_line.is_at_back(stream)
    }
  }

  @set_wait(stream, cost, :in_line, now)
}

fn Sender.set_wait(edit self, stream: Id, cost: Amount, kind: WaitKind, now: MonotonicTime)
    fails SenderError {
  edit state = @streams.get(stream) else fail :not_open
  state.wait = Wait { cost, kind, since: state.wait?.since else now }
  @waiting_line.update(stream, state.cost_in_line(), @shared.credit())
}

// Adds to the cost that a stream is in line for. It keeps its place and its stall clock, and if it
// was ready it may have to wait for the rest. The stream's own window has to cover the new cost.
// An addition that would take credit that's set aside for a stream behind fails for the shared
// window. The stream is ready then, so it can send what it's already in line for.
// Keep the new cost within both windows' sizes, and hold the rest over for later turns.
pub fn Sender.add_to_cost(edit self, stream: Id, amount: Amount) fails SenderError {
  claim match ((old self).allowance_of(stream), (old @waiting_line).cost_of(stream)) {
    (none, _) => fails :not_open
    (some(_), none) => fails :not_in_line
    (some(own), some(cost)) => if own.sent + cost + amount > own.limit {
      fails :no_credit(:stream)
    } else if (old @waiting_line).would_take_from_others(stream, amount, (old @shared).credit()) {
      fails :no_credit(:shared)
    } else {
      succeeds and @waiting_line.cost_of(stream) is some(raised) and raised == cost + amount
    }
  }

  claim if fails or amount == 0 { identical(self, old self) }
  claim @same_credit(old self) and @same_other_streams(stream, old self)
  claim every id: Id {
    @waiting_line.is_ahead(stream, id) == (old @waiting_line).is_ahead(stream, id)
  }

  claim if succeeds {
    (old self).wait_of(stream) is some(before)
      and @wait_of(stream) is some(after)
      and after.cost == before.cost + amount
      and after.kind == before.kind
      and after.since == before.since
  }

  // No addition hides a stall, and a stream that's refused for the shared window can send instead.
  claim every id, _ in @streams {
    if (old self).is_blocked(id) { @is_blocked(id) }
  }

  claim if fails :no_credit(:shared) { @waiting_line.cost_of(stream) == @set_aside_for(stream) }

  edit state = @streams.get(stream) else fail :not_open
  cost = state.cost_in_line() else fail :not_in_line
  if amount > state.allowance.credit() - cost { fail :no_credit(:stream) }
  if not @waiting_line.can_raise(stream, amount, @shared.credit()) { fail :no_credit(:shared) }
  if amount == 0 { return }

  state.wait = state.wait.map(wait => Wait { ..wait, cost: cost + amount })
  @waiting_line.raise(stream, amount, @shared.credit())
}

// Says that a stream no longer has anything to send.
pub fn Sender.stop_waiting(edit self, stream: Id) fails SenderError {
  claim if (old @streams).has(stream) { succeeds } else { fails :not_open }
  claim if fails { identical(self, old self) }
  claim @same_credit(old self) and @same_other_streams(stream, old self)
  claim @others_hold_places(stream, old self)
  claim @wait_of(stream) is none

  edit state = @streams.get(stream) else fail :not_open
  state.wait = none
  @waiting_line.update(stream, none, @shared.credit())
}

// The stream at the front of the line and its cost, if all of that is set aside for it. Sending
// that cost then succeeds.
pub fn Sender.next_in_line(self) -> Turn<Id>? {
  claim if result is some(turn) {
    @waiting_line.is_at_front(turn.stream)
      and @waiting_line.cost_of(turn.stream) == turn.cost
      and @set_aside_for(turn.stream) == turn.cost
      and @available(turn.stream) is some(most)
      and most >= turn.cost
  }

  claim every id: Id {
    if @waiting_line.is_at_front(id)
        and @waiting_line.cost_of(id) is some(cost)
        and cost <= @shared.credit() {
      result is not none
    }
  }

  @waiting_line.next_turn()
}

// The streams in line, front first. It looks at every one of them.
pub fn Sender.line(self) -> List<Place<Id>> {
  claim @waiting_line.is_listed_in_order(result, @shared.credit())
  claim every id: Id {
    if @is_in_line(id) {
      any place in result { place.stream == id }
    }
  }

  @waiting_line.places(@shared.credit())
}

// The message that asks for the shared limit which would make the first unready stream in line
// ready. It's none if no stream in line is unready, or if that limit would pass the largest total.
pub fn Sender.request(self) -> Request? {
  claim if @waiting_line.total_cost() <= @shared.credit() { result is none }
  claim every id: Id {
    if @waiting_line.is_first_unready(id, @shared.credit())
        and @waiting_line.cost_of(id) is some(cost) {
      needed = @shared.sent + @waiting_line.cost_ahead_of(id) + cost
      if needed > Int.max_value() {
        result is none
      } else {
        result is some(request) and request.limit == needed
      }
    }
  }

  shortfall = try @waiting_line.shortfall(@shared.credit())
  Request { limit: try @shared.limit.checked_add(shortfall) }
}

// The streams that have waited for `stall_after` or longer and still can't send, in no particular
// order. It looks at every open stream, so call it on a timer.
pub fn Sender.stalls(self, now: MonotonicTime) -> List<Stall<Id>> {
  claim every stall in result {
    @is_stalled(stall.stream, now)
      and @streams.get(stall.stream) is some(state)
      and state.wait is some(wait)
      and stall.cost == wait.cost
      and stall.waited == now - wait.since
      and (stall.window is :stream | :both) == (stall.cost > state.allowance.credit())
      and (stall.window is :shared | :both) == (stall.cost > @shared_credit_for(stall.stream))
  }

  claim every id, _ in @streams {
    if @is_stalled(id, now) {
      any stall in result { stall.stream == id }
    }
  }

  claim result.all_distinct(stall => stall.stream)

  @streams.filter_map((stream, state) => {
    wait = try state.wait
    waited = now - wait.since
    if waited < @stall_after { return none }
    window = try shortage(wait.cost, state.allowance, @shared_credit_for(stream))
    Stall { stream, window, cost: wait.cost, waited }
  })
}

fn shortage(cost: Amount, stream: Allowance, shared_credit: Amount) -> Shortage? {
  claim (result is some(:stream | :both)) == (stream.sent + cost > stream.limit)
  claim (result is some(:shared | :both)) == (cost > shared_credit)

  match (cost > stream.credit(), cost > shared_credit) {
    (true, true) => :both
    (true, false) => :stream
    (false, true) => :shared
    (false, false) => none
  }
}

// The claims above are written in terms of these definitions.

spec fn Allowance.has_spent(self, cost: Int, before: Allowance) -> Bool {
  @limit == before.limit and @sent == before.sent + cost
}

spec fn Sender.allowance_of(self, stream: Id) -> Allowance? { @streams.get(stream)?.allowance }

spec fn Sender.same_credit(self, before: Sender<Id>) -> Bool {
  @shared == before.shared and every id: Id { @allowance_of(id) == before.allowance_of(id) }
}

// No other stream was opened or closed, and each has the same credit and the same wait.
spec fn Sender.same_other_streams(self, stream: Id, before: Sender<Id>) -> Bool {
  every id: Id { id == stream or @streams.get(id) == before.streams.get(id) }
}

spec fn Sender.is_in_line(self, stream: Id) -> Bool { @waiting_line.cost_of(stream) is not none }

spec fn Sender.set_aside_for(self, stream: Id) -> Int {
  @waiting_line.set_aside(stream, @shared.credit())
}

// A stream that was in line still is, with no new stream ahead of it. It has as much set aside as
// it had, or else all of a cost that it has lowered.
spec fn Sender.holds_place(self, stream: Id, before: Sender<Id>) -> Bool {
  if before.is_in_line(stream) {
    @waiting_line.cost_of(stream) is some(cost)
      and @set_aside_for(stream) >= min(before.set_aside_for(stream), cost)
      and every other: Id {
        not @waiting_line.is_ahead(other, stream) or before.waiting_line.is_ahead(other, stream)
      }
  }
}

spec fn Sender.others_hold_places(self, stream: Id, before: Sender<Id>) -> Bool {
  every id: Id { id == stream or @holds_place(id, before) }
}

spec fn Sender.wait_of(self, stream: Id) -> Wait? { (try @streams.get(stream)).wait }

spec fn Sender.is_blocked(self, stream: Id) -> Bool {
  @wait_of(stream) is some(wait) and @available(stream) is some(most) and most < wait.cost
}

spec fn Sender.is_stalled(self, stream: Id, now: MonotonicTime) -> Bool {
  @is_blocked(stream) and @wait_of(stream) is some(wait) and now - wait.since >= @stall_after
}
