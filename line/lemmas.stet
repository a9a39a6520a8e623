// Lemmas that help to prove the line's claims. No claim is written in terms of them.
part of line

proof fn links_close_up<Id: Key + Copy + Owned>(
  before: Map<Id, Entry<Id>>,
  after: Map<Id, Entry<Id>>,
  stream: Id,
) {
  require have_distinct_ranks(before) and is_unlinked(before, after, stream)
  require every _, was in before { is_first_after(before, was.behind, was.rank.value) }
  require every _, was in before { is_last_before(before, was.ahead, was.rank.value) }
  claim every _, entry in after { is_first_after(after, entry.behind, entry.rank.value) }
  claim every _, entry in after { is_last_before(after, entry.ahead, entry.rank.value) }

  left = before[stream]
  prove every id, was in before { (was.behind == stream) == (left.ahead == id) }
  prove every id, was in before { (was.ahead == stream) == (left.behind == id) }
}

// The next stream in line and the free credit are enough to tell whether any stream would lose.
proof fn Line.when_others_lose(self, stream: Id, next: Id, amount: Amount, credit: Amount) {
  require @is_shared_out(credit)
    and @list.entries.has(stream)
    and @list.entries[stream].behind == next
  claim @would_take_from_others(stream, amount, credit)
    == (amount > @free(credit) and @set_aside(next, credit) > 0)

  prove every id, entry in @list.entries { @cost_ahead_of(id) + entry.cost <= @total_cost() }
  prove every id, _ in @list.entries { @share_of(id, credit) == @set_aside(id, credit) }
  prove if @set_aside(next, credit) == 0 {
    every id, _ in @list.entries { not @is_ahead(stream, id) or @share_of(id, credit) == 0 }
  }

  // The last stream that has anything set aside would be the first to lose some.
  spec last = match @first_unready {
    some(id) => if @held < credit { id } else { @list.entries[id].ahead else id }
    none => @list.back else next
  }

  prove if @set_aside(next, credit) > 0 { @is_ahead(stream, last) and @share_of(last, credit) > 0 }
  prove if @first_unready is some(id) {
    @cost_ahead_of(id) == @held
  } else {
    @total_cost() == @held
  }

  spec rank = @list.entries[last].rank.value
  proof cost_up_to(@list.entries, last)
  prove if @set_aside(next, credit) > 0 and @list.entries[last].is_ready {
    every _, entry in @list.entries { entry.held() == entry.cost_before(rank + 1) }
  }

  prove if @set_aside(next, credit) > 0 and @list.entries[last].is_ready {
    cost_before(@list.entries, rank + 1) == @held
  }

  prove if @set_aside(next, credit) > 0 {
    @cost_ahead_of(last) + @share_of(last, credit) == credit - @free(credit)
  }
}

proof fn cost_up_to<Id: Key + Copy + Owned>(entries: Map<Id, Entry<Id>>, stream: Id) {
  require have_distinct_ranks(entries) and entries.has(stream)
  claim cost_before(entries, entries[stream].rank.value + 1)
    == cost_before(entries, entries[stream].rank.value) + entries[stream].cost
}
