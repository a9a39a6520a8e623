// The line's entries, in order. They're doubly linked, so that a stream can leave from anywhere in
// constant time. Which of them are ready is up to line.stet.
part of line

data Entry<Id: Owned> {
  cost: Amount,
  is_ready: Bool,
  ahead: Id?,
  behind: Id?,
  rank: ProofOnly<Rank>,
}

// For the proofs, entries are numbered as they're added, and the list is in order of those numbers.
spec data Rank { value: Int }

type EntryList<Id: Key + Copy + Owned> {
  entries: Map<Id, Entry<Id>>,
  front: Id?,
  back: Id?,
  next_rank: ProofOnly<Rank>,
}
  claim every _, entry in @entries { 0 <= entry.rank.value < @next_rank.value }
  claim @next_rank.value >= 0
  claim have_distinct_ranks(@entries)

  // The links follow the ranks.
  claim is_first_after(@entries, @front, -1)
  claim is_last_before(@entries, @back, @next_rank.value)
  claim every _, entry in @entries { is_first_after(@entries, entry.behind, entry.rank.value) }
  claim every _, entry in @entries { is_last_before(@entries, entry.ahead, entry.rank.value) }

fn EntryList.new() -> EntryList<Id> {
  EntryList { entries: Map(), front: none, back: none, next_rank: proof_only(Rank { value: 0 }) }
}

// Lends an entry, so that its cost and readiness can be changed in place. If another module could
// call this, an importer's proof would have to allow for any links being stored there.
fn EntryList.get(self, stream: Id) -> edit Entry<Id>? { @entries.get(stream) }

// Adds an entry that isn't ready.
fn EntryList.push_back(edit self, stream: Id, cost: Amount) {
  proved require not @entries.has(stream)

  @entries[stream] = Entry { cost, is_ready: false, ahead: @back, behind: none, rank: @next_rank }
  @next_rank = proof_only(Rank { value: @next_rank.value + 1 })
  if @back is some(last) { @entries[last].behind = stream } else { @front = stream }
  @back = stream
}

// Removes a stream's entry, and links its neighbors to each other.
fn EntryList.remove(edit self, stream: Id) -> Entry<Id> {
  proved require @entries.has(stream)
  claim result == (old @entries)[stream] and is_unlinked(old @entries, @entries, stream)
  claim held_by(@entries) == held_by(old @entries) - result.held()
  claim total_cost(@entries) == total_cost(old @entries) - result.cost
  claim every _, was in old @entries {
    rank = was.rank.value
    cost_before(@entries, rank) == cost_before(old @entries, rank) - result.cost_before(rank)
  }

  entry = @entries[stream]
  _ = @entries.swap_remove(stream)
  if entry.ahead is some(ahead) { @entries[ahead].behind = entry.behind }
  if entry.behind is some(behind) { @entries[behind].ahead = entry.ahead }
  proof links_close_up(old @entries, @entries, stream)
  if entry.ahead is none { @front = entry.behind }
  if entry.behind is none { @back = entry.ahead }
  entry
}

// The claims about links are written in terms of these definitions.

spec fn have_distinct_ranks<Id: Key + Copy + Owned>(entries: Map<Id, Entry<Id>>) -> Bool {
  every a, first in entries {
    every b, second in entries { a == b or first.rank.value != second.rank.value }
  }
}

// Whether a link leads to the nearest entry after a rank, or is none as there's no such entry.
spec fn is_first_after<Id: Key + Copy + Owned>(
  entries: Map<Id, Entry<Id>>,
  link: Id?,
  rank: Int,
) -> Bool {
  match link {
    some(id) => entries.get(id) is some(nearest)
      and nearest.rank.value > rank
      and every _, other in entries {
        other.rank.value <= rank or other.rank.value >= nearest.rank.value
      }
    none => every _, other in entries { other.rank.value <= rank }
  }
}

spec fn is_last_before<Id: Key + Copy + Owned>(
  entries: Map<Id, Entry<Id>>,
  link: Id?,
  rank: Int,
) -> Bool {
  match link {
    some(id) => entries.get(id) is some(nearest)
      and nearest.rank.value < rank
      and every _, other in entries {
        other.rank.value >= rank or other.rank.value <= nearest.rank.value
      }
    none => every _, other in entries { other.rank.value >= rank }
  }
}

// Whether the stream's entry has gone, and all else is the same but for the links that led to it.
spec fn is_unlinked<Id: Key + Copy + Owned>(
  before: Map<Id, Entry<Id>>,
  after: Map<Id, Entry<Id>>,
  stream: Id,
) -> Bool {
  left = before.get(stream) else return false
  (every id, _ in before { id == stream or after.has(id) }) and every id, entry in after {
    before.get(id) is some(was)
      and id != stream
      and entry.rank.value == was.rank.value
      and entry.cost == was.cost
      and entry.is_ready == was.is_ready
      and entry.behind == (if left.ahead == id { left.behind } else { was.behind })
      and entry.ahead == (if left.behind == id { left.ahead } else { was.ahead })
  }
}
