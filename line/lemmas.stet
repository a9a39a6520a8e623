// Steps of the line's proofs.
part of line

proof fn links_close_up<Id: Key + Copy + Owned>(
  before: Map<Id, Entry<Id>>,
  after: Map<Id, Entry<Id>>,
  stream: Id,
) {
  require have_distinct_ranks(before) and is_unlinked(before, after, stream)
  require every _, was in before { is_first_after(before, was.behind, was.rank.value) }
  require every _, was in before { is_last_before(before, was.ahead, was.rank.value) }
  claim every _, entry in after { is_first_after(after, entry.behind, entry.rank.value) }
  claim every _, entry in after { is_last_before(after, entry.ahead, entry.rank.value) }

  left = before[stream]
  prove every id, was in before { (was.behind == stream) == (left.ahead == id) }
  prove every id, was in before { (was.ahead == stream) == (left.behind == id) }
}
