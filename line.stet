// The streams that are taking turns at the shared window, and the credit that's set aside for them.
//
// Credit is set aside from the front, so the ready streams come first. The first unready one has
// all that's left, and those behind it have nothing:
//
//     front             first_unready              back
//       | ready | ready |     part     |  0  |  0  |
//       |---- held -----|
//
// A stream stays ready for as long as it keeps its place and its cost isn't raised. So
// `first_unready` passes each place just once, and at most once more for each raise. Costs are only
// added up once they're covered, so their sum can't overflow.
part line/entry_list, line/definitions, line/lemmas

import ./amount { Amount, max_total }

// A stream that's ready, and the cost that it's in line for.
pub data Turn<Id: Owned> { stream: Id, cost: Amount }

// A stream in line, which is ready once all of its cost is set aside.
pub data Place<Id: Owned> { stream: Id, cost: Amount, set_aside: Amount }

// Wherever a method takes `credit`, that's all of the sender's unspent shared credit.
internal type Line<Id: Key + Copy + Owned> {
  list: EntryList<Id>,
  first_unready: Id?,

  // The ready streams' costs, added up.
  held: Amount,
}
  claim every _, entry in @list.entries { entry.cost > 0 }
  claim are_ready_until(@list.entries, @first_unready)
  claim @held == held_by(@list.entries)

internal fn Line.new() -> Line<Id> {
  claim result.is_empty() and result.is_shared_out(0)

  Line { list: EntryList(), first_unready: none, held: 0 }
}

// Has a stream be in line for `cost`, or out of it if that's none, and sets credit aside anew. The
// stream keeps any place that it had unless its cost has gone up.
internal fn Line.update(edit self, stream: Id, cost: Amount?, credit: Amount) {
  proved require cost != 0 and @held <= credit
  claim @is_shared_out(credit) and @cost_of(stream) == cost and @same_others(stream, old self)
  claim if cost is some(wanted) {
    if (old self).cost_of(stream) is some(before) and wanted <= before {
      @keeps_place(stream, old self)
    } else {
      @is_at_back(stream)
    }
  }

  claim @sets_none_back(stream, old self)
  claim @total_cost()
    == (old self).total_cost() - ((old self).cost_of(stream) else 0) + (cost else 0)

  match cost {
    none => @leave(stream)
    some(wanted) => if @list.entries.get(stream) is some(entry) and wanted <= entry.cost {
      @lower(stream, wanted)
    } else {
      @leave(stream)
      prove every id, _ in @list.entries { @cost_ahead_of(id) <= (old self).cost_ahead_of(id) }
      @join(stream, wanted)
      prove not @keeps_place(stream, old self)
    }
  }

  prove @sets_none_back(stream, old self)
  @share_out(credit)
}

fn Line.lower(edit self, stream: Id, cost: Amount) {
  proved require @cost_of(stream) is some(before) and 0 < cost <= before
  claim @cost_of(stream) == cost and @keeps_place(stream, old self)
  claim @held <= old @held
    and @list.next_rank == old @list.next_rank
    and @same_others(stream, old self)
  claim every id, _ in @list.entries { @cost_ahead_of(id) <= (old self).cost_ahead_of(id) }
  claim @total_cost() == (old self).total_cost() - (old @list.entries)[stream].cost + cost

  edit entry = @list.get(stream) else never
  if entry.is_ready { @held -= entry.cost - cost }
  entry.cost = cost
  prove every _, was in old @list.entries {
    cost_before(@list.entries, was.rank.value) <= cost_before(old @list.entries, was.rank.value)
  }
}

// Whether a stream's cost can go up by `amount` and leave the others all that's set aside for them.
// It can if the free credit covers that, or if those behind it have nothing to lose.
internal fn Line.can_raise(self, stream: Id, amount: Amount, credit: Amount) -> Bool {
  proved require @is_shared_out(credit) and @list.entries.has(stream)
  claim result == not @would_take_from_others(stream, amount, credit)
  claim if result { @stays_in_order_if_raised(stream, amount, credit) }

  next = @list.entries[stream].behind else return true
  proof @when_others_lose(stream, next, amount, credit)
  amount <= @free(credit) or @set_aside(next, credit) == 0
}

// Adds to a stream's cost, and keeps its place. Ask `can_raise` first. The conditions can't call
// that: see "What a `proved require` may call" in AGENTS.md.
internal fn Line.raise(edit self, stream: Id, amount: Amount, credit: Amount) {
  proved require @is_shared_out(credit) and @list.entries.has(stream)
  proved require @stays_in_order_if_raised(stream, amount, credit)
  proved require @list.entries[stream].cost + amount <= max_total
  claim @is_shared_out(credit) and @same_others(stream, old self)
  claim @list.entries.get(stream) is some(entry)
    and entry.cost == (old @list.entries)[stream].cost + amount
    and entry.rank.value == (old @list.entries)[stream].rank.value
  claim @total_cost() == (old self).total_cost() + amount
  claim every id, _ in @list.entries {
    @cost_ahead_of(id)
      == (old self).cost_ahead_of(id) + if (old self).is_ahead(stream, id) { amount } else { 0 }
  }

  is_covered = amount <= @free(credit)
  edit entry = @list.get(stream) else never
  if entry.is_ready and is_covered {
    @held += amount
  } else if entry.is_ready {
    // Those behind it have nothing, so it was the last of the ready streams.
    entry.is_ready = false
    @held -= entry.cost
    @first_unready = stream
  }

  entry.cost += amount
  spec rank = entry.rank.value
  prove every _, was in old @list.entries {
    cost_before(@list.entries, was.rank.value)
      == cost_before(old @list.entries, was.rank.value)
        + if rank < was.rank.value { amount } else { 0 }
  }
}

fn Line.join(edit self, stream: Id, cost: Amount) {
  proved require cost > 0 and not @list.entries.has(stream)
  claim @cost_of(stream) == cost and @list.entries[stream].rank.value == old @list.next_rank.value
  claim @held == old @held and @same_others(stream, old self)
  claim every id, _ in old @list.entries { @cost_ahead_of(id) == (old self).cost_ahead_of(id) }
  claim @total_cost() == (old self).total_cost() + cost

  @list.push_back(stream, cost)
  if @first_unready is none { @first_unready = stream }
  prove every _, was in old @list.entries {
    cost_before(@list.entries, was.rank.value) == cost_before(old @list.entries, was.rank.value)
  }
}

// Takes a stream out of line, if it's in it. What it held isn't passed on until `share_out`.
internal fn Line.leave(edit self, stream: Id) {
  spec cost = (old self).cost_of(stream) else 0

  claim not @list.entries.has(stream) and @same_others(stream, old self)
  claim @held == old @held - ((old @list.entries).get(stream)?.held() else 0)
  claim @list.next_rank == old @list.next_rank
  claim @total_cost() == (old self).total_cost() - cost
  claim every id, _ in @list.entries {
    @cost_ahead_of(id)
      == (old self).cost_ahead_of(id) - if (old self).is_ahead(stream, id) { cost } else { 0 }
  }

  if not @list.entries.has(stream) { return }
  entry = @list.remove(stream)
  if @first_unready == stream { @first_unready = entry.behind }
  if entry.is_ready { @held -= entry.cost }
}

// Makes streams ready, from the front, for as long as the credit covers them.
internal fn Line.share_out(edit self, credit: Amount) {
  proved require @held <= credit
  claim @is_shared_out(credit) and @list.next_rank == old @list.next_rank
  claim every id: Id {
    @keeps_place(id, old self) and @cost_of(id) == (old self).cost_of(id)
  }

  claim every id, _ in @list.entries { @cost_ahead_of(id) == (old self).cost_ahead_of(id) }
  claim @total_cost() == (old self).total_cost()

  while @first_unready is some(stream) {
    invariant every _, was in old @list.entries {
      cost_before(@list.entries, was.rank.value) == cost_before(old @list.entries, was.rank.value)
    }

    invariant @total_cost() == (old self).total_cost()
    invariant @held <= credit
    invariant every id: Id {
      @keeps_place(id, old self) and @cost_of(id) == (old self).cost_of(id)
    }

    invariant are_ready_until(@list.entries, @first_unready)
    invariant @held == held_by(@list.entries)

    edit entry = @list.get(stream) else never
    if entry.cost > credit - @held { return }
    entry.is_ready = true
    @held += entry.cost
    @first_unready = entry.behind
  }
}

internal fn Line.set_aside(self, stream: Id, credit: Amount) -> Amount {
  proved require @is_shared_out(credit)
  claim result == @share_of(stream, credit)

  entry = @list.entries.get(stream) else return 0
  if entry.is_ready { entry.cost } else if @first_unready == stream { credit - @held } else { 0 }
}

// The credit that isn't set aside for any stream.
fn Line.free(self, credit: Amount) -> Amount {
  proved require @is_shared_out(credit)
  claim result == max(credit - @total_cost(), 0)

  if @first_unready is none { credit - @held } else { 0 }
}

// The credit that a stream may spend, whether or not it's in line.
internal fn Line.usable_by(self, stream: Id, credit: Amount) -> Amount {
  proved require @is_shared_out(credit)
  claim result == @share_of(stream, credit) + max(credit - @total_cost(), 0)
  claim result <= credit

  // A stream that has nobody behind it gets just what the others leave, and any other gets no less.
  spec cost = @cost_of(stream) else 0
  spec left = max(credit - (@total_cost() - cost), 0)

  claim result >= left and if cost == 0 or @is_at_back(stream) { result == left }

  // Spending it takes nothing from another stream, since those behind get this one's cost instead.
  claim every id, entry in @list.entries {
    spare = max(credit - @cost_ahead_of(id) - entry.cost, 0)
    id == stream or result <= spare + if @is_ahead(stream, id) { cost } else { 0 }
  }

  @set_aside(stream, credit) + @free(credit)
}

// The front stream, if it's ready.
internal fn Line.next_turn(self) -> Turn<Id>? {
  stream = try @list.front
  entry = @list.entries[stream]
  if entry.is_ready { Turn { stream, cost: entry.cost } } else { none }
}

// How much more credit the first unready stream needs, or none if there's no such stream.
internal fn Line.shortfall(self, credit: Amount) -> Amount? {
  proved require @is_shared_out(credit)
  claim (result is none) == (@total_cost() <= credit)
  claim every id, entry in @list.entries {
    if @is_first_unready(id, credit) { result == @cost_ahead_of(id) + entry.cost - credit }
  }

  @list.entries[try @first_unready].cost - (credit - @held)
}

// The whole line, front first.
internal fn Line.places(self, credit: Amount) -> List<Place<Id>> {
  proved require @is_shared_out(credit)

  claim @is_listed_in_order(result, credit)
  claim every id, _ in @list.entries {
    any place in result { place.stream == id }
  }

  var places = List<Place<Id>>(), next = @list.front
  spec var last_rank = -1
  while next is some(stream) {
    invariant is_first_after(@list.entries, next, last_rank)
    invariant @is_listed_in_order(places, credit)
    invariant every place in places { @list.entries[place.stream].rank.value <= last_rank }
    invariant every id, entry in @list.entries {
      entry.rank.value > last_rank or any place in places { place.stream == id }
    }

    entry = @list.entries[stream]
    places.push(Place { stream, cost: entry.cost, set_aside: @set_aside(stream, credit) })
    next = entry.behind
    spec last_rank = entry.rank.value
  }

  places
}
