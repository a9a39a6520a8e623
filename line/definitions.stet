// The line's claims, and the sender's about it, are written in terms of these definitions.
part of line

spec fn Entry.held(self) -> Int {
  if @is_ready { @cost } else { 0 }
}

spec fn Entry.cost_before(self, rank: Int) -> Int {
  if @rank.value < rank { @cost } else { 0 }
}

spec fn held_by<Id: Key + Copy + Owned>(entries: Map<Id, Entry<Id>>) -> Int {
  entries.values().sum(entry => entry.held())
}

spec fn total_cost<Id: Key + Copy + Owned>(entries: Map<Id, Entry<Id>>) -> Int {
  entries.values().sum(entry => entry.cost)
}

spec fn cost_before<Id: Key + Copy + Owned>(entries: Map<Id, Entry<Id>>, rank: Int) -> Int {
  entries.values().sum(entry => entry.cost_before(rank))
}

spec fn are_ready_until<Id: Key + Copy + Owned>(entries: Map<Id, Entry<Id>>, link: Id?) -> Bool {
  match link {
    some(id) => entries.get(id) is some(first)
      and every _, entry in entries { entry.is_ready == (entry.rank.value < first.rank.value) }
    none => every _, entry in entries { entry.is_ready }
  }
}

// The credit covers the ready streams, and wouldn't cover one more.
internal spec fn Line.is_shared_out(self, credit: Int) -> Bool {
  @held <= credit
    and if @first_unready is some(id) {
      @list.entries.get(id) is some(entry) and @held + entry.cost > credit
    }
}

internal spec fn Line.is_empty(self) -> Bool { @list.entries.is_empty() }

internal spec fn Line.cost_of(self, stream: Id) -> Amount? { @list.entries.get(stream)?.cost }

internal spec fn Line.total_cost(self) -> Int { total_cost(@list.entries) }

internal spec fn Line.cost_ahead_of(self, stream: Id) -> Int {
  opaque
  own = @list.entries.get(stream) else return 0
  cost_before(@list.entries, own.rank.value)
}

// The rule as README.md gives it: a stream gets its cost, or all that those ahead of it have left.
internal spec fn Line.share_of(self, stream: Id, credit: Int) -> Int {
  min(@cost_of(stream) else 0, max(credit - @cost_ahead_of(stream), 0))
}

// Whether a stream behind this one would have less set aside if this one took `amount` more first.
internal spec fn Line.would_take_from_others(self, stream: Id, amount: Int, credit: Int) -> Bool {
  any id, _ in @list.entries {
    @is_ahead(stream, id) and @share_of(id, credit - amount) < @share_of(id, credit)
  }
}

// The ready streams still come first after a raise, since only the last of them can become unready.
spec fn Line.stays_in_order_if_raised(self, stream: Id, amount: Int, credit: Int) -> Bool {
  free = if @first_unready is none { credit - @held } else { 0 }
  if @list.entries.get(stream) is some(entry) and entry.is_ready and amount > free {
    @first_unready == entry.behind and @held + amount > credit
  }
}

internal spec fn Line.is_first_unready(self, stream: Id, credit: Int) -> Bool {
  @cost_of(stream) is some(cost) and 0 <= credit - @cost_ahead_of(stream) < cost
}

// Whether both streams are in line, with the first nearer to the front.
internal spec fn Line.is_ahead(self, stream: Id, other: Id) -> Bool {
  @list.entries.get(stream) is some(first)
    and @list.entries.get(other) is some(second)
    and first.rank.value < second.rank.value
}

internal spec fn Line.is_at_front(self, stream: Id) -> Bool {
  @list.entries.has(stream)
    and every other, _ in @list.entries { other == stream or @is_ahead(stream, other) }
}

internal spec fn Line.is_at_back(self, stream: Id) -> Bool {
  @list.entries.has(stream)
    and every other, _ in @list.entries { other == stream or @is_ahead(other, stream) }
}

internal spec fn Line.is_listed_in_order(self, places: [Place<Id>], credit: Int) -> Bool {
  (every place in places {
    @cost_of(place.stream) == place.cost and place.set_aside == @share_of(place.stream, credit)
  }) and every at in 1..places.size { @is_ahead(places[at - 1].stream, places[at].stream) }
}

// The stream is in line just if it was before, in the same place, and is still ready if it was.
internal spec fn Line.keeps_place(self, stream: Id, before: Line<Id>) -> Bool {
  match before.list.entries.get(stream) {
    some(was) => @list.entries.get(stream) is some(entry)
      and entry.rank.value == was.rank.value
      and (entry.is_ready or not was.is_ready)
    none => not @list.entries.has(stream)
  }
}

// Every other stream has the place and the cost that it had, or is still out of line.
spec fn Line.same_others(self, stream: Id, before: Line<Id>) -> Bool {
  every id: Id {
    id == stream or (@keeps_place(id, before) and @cost_of(id) == before.cost_of(id))
  }
}

// No stream has more ahead of it than it had, except this one if it has lost its place.
spec fn Line.sets_none_back(self, stream: Id, before: Line<Id>) -> Bool {
  every id, _ in @list.entries {
    if id != stream or @keeps_place(id, before) { @cost_ahead_of(id) <= before.cost_ahead_of(id) }
  }
}
