// The receiver's account of one window. A stream's window and the shared one work alike.
//
// All of the room that isn't holding data is out on credit:
//
//     0               received              limit
//     |----- ... ---------|--------------------|
//             | buffered  |       credit       |
//             |------------- room -------------|
import ./amount { Amount, max_total }

pub type Window {
  // The size that the user asked for.
  pub readonly size: Amount,

  // The room that's set aside. After a shrink, it stays above the size until data is consumed.
  pub readonly room: Amount,

  pub readonly buffered: Amount,

  // The running total of what has arrived.
  pub readonly received: Amount,

  // The limit that was last announced, or 0 before the first announcement.
  internal readonly announced: Amount,

  // The window is new, or was resized since that announcement.
  internal readonly has_new_size: Bool,
}
  claim @buffered <= @room and @size <= @room

// A stream's window starts with data in it if the last stream with that identifier left some.
internal fn Window.new(size: Amount, buffered: Amount = 0) -> Window {
  Window {
    size,
    room: max(size, buffered),
    buffered,
    received: 0,
    announced: 0,
    has_new_size: true,
  }
}

// How much more may arrive. No credit is granted that would take the total past max_total.
pub fn Window.credit(self) -> Amount {
  // Spending it all can't overflow the room, and no free room is held back.
  claim @buffered + result <= @room
  claim @buffered + result == @room or @received + result == Int.max_value()

  min(@room - @buffered, max_total - @received)
}

// The running total of the credit that has been granted.
pub fn Window.limit(self) -> Amount {
  spec consumed = @received - @buffered

  claim result == min(consumed + @room, Int.max_value())

  @received + @credit()
}

internal fn Window.receive(edit self, cost: Amount) {
  // This spells out `credit`: see "What a `proved require` may call" in AGENTS.md.
  proved require cost <= @room - @buffered and cost <= max_total - @received
  claim @limit() == (old self).limit()

  @received += cost
  @buffered += cost
}

// Freed room goes toward a pending shrink first, and only the rest is granted again.
internal fn Window.consume(edit self, amount: Amount) {
  proved require amount <= @buffered
  claim @limit() >= (old self).limit()

  @buffered -= amount
  @room = max(@size, @room - amount)
}

internal fn Window.resize(edit self, size: Amount) {
  claim @limit() >= (old self).limit()

  @size = size
  @room = max(@room, size)
  @has_new_size = true
}

// The sender has given up its credit, so only the buffered data still needs room.
internal fn Window.close(edit self) {
  @size = 0
  @room = @buffered
}

// New credit is worth a message once it would at least double what the sender has left. Waiting
// for a fixed part of the size instead would starve every stream while a stuck one fills the rest
// of the shared window.
internal fn Window.is_due(self) -> Bool {
  claim result == @is_worth_announcing()

  // A sender that has spent all that it was told of is never left waiting while there's room.
  claim if @announced == @received and @credit() > 0 { result }

  if @has_new_size { return true }
  unannounced = @limit() - @announced
  unannounced > 0 and unannounced >= @announced - @received
}

// Returns the limit, which the caller has to pass on.
internal fn Window.announce(edit self) -> Amount {
  claim not @is_due()

  @announced = @limit()
  @has_new_size = false
  @limit()
}

// The rule as README.md gives it. What the sender has left includes any data that hasn't arrived.
internal spec fn Window.is_worth_announcing(self) -> Bool {
  left = @announced - @received
  @has_new_size or (@credit() > left and @credit() >= 2 * left)
}

// Whether this is the record of announcements that `before` should have once it has, or hasn't,
// been announced.
internal spec fn Window.records_announcement(self, before: Window, is_announced: Bool) -> Bool {
  if is_announced {
    @announced == before.limit() and not @has_new_size
  } else {
    @same_announcement(before)
  }
}

internal spec fn Window.same_announcement(self, other: Window) -> Bool {
  @announced == other.announced and @has_new_size == other.has_new_size
}

// Whether two windows differ in nothing but what was announced.
internal spec fn Window.same_counts(self, other: Window) -> Bool {
  @size == other.size
    and @room == other.room
    and @buffered == other.buffered
    and @received == other.received
}
