// The streams that are taking turns at the shared window, and the credit that's set aside for them.
//
// Credit is set aside from the front, so the ready streams come first. The first unready one has
// all that's left, and those behind it have nothing:
//
//     front             first_unready              back
//       | ready | ready |     part     |  0  |  0  |
//       |---- held -----|
//
// A stream stays ready for as long as it keeps its place, so `first_unready` passes each place just
// once. Costs are only added up once they're covered, so their sum can't overflow.
import ./amount { Amount }

// A stream that's ready, and the cost that it's in line for.
pub data Turn<Id: Owned> { stream: Id, cost: Amount }

// A stream in line, which is ready once all of its cost is set aside.
pub data Place<Id: Owned> { stream: Id, cost: Amount, set_aside: Amount }

// The line is doubly linked, so that a stream can leave from anywhere in it.
internal data Entry<Id: Owned> { cost: Amount, is_ready: Bool, ahead: Id?, behind: Id? }

// Wherever a method takes `credit`, that's all of the sender's unspent shared credit.
internal type Line<Id: Key + Copy + Owned> {
  entries: Map<Id, Entry<Id>>,
  front: Id?,
  back: Id?,
  first_unready: Id?,

  // The ready streams' costs, added up.
  held: Amount,
}

internal fn Line.new() -> Line<Id> {
  Line { entries: Map(), front: none, back: none, first_unready: none, held: 0 }
}

// Has a stream be in line for `cost`, or out of it if that's none, and sets credit aside anew. The
// stream keeps any place that it had unless its cost has gone up.
internal fn Line.update(edit self, stream: Id, cost: Amount?, credit: Amount) {
  match cost {
    none => @leave(stream)
    some(wanted) => if edit @entries.get(stream) is some(entry) and wanted <= entry.cost {
      if entry.is_ready { @held -= entry.cost - wanted }
      entry.cost = wanted
    } else {
      @leave(stream)
      @join(stream, wanted)
    }
  }

  @share_out(credit)
}

fn Line.join(edit self, stream: Id, cost: Amount) {
  @entries[stream] = Entry { cost, is_ready: false, ahead: @back, behind: none }
  if @back is some(last) { @entries[last].behind = stream } else { @front = stream }
  @back = stream
  if @first_unready is none { @first_unready = stream }
}

// Takes a stream out of line, if it's in it. What it held isn't passed on until `share_out`.
internal fn Line.leave(edit self, stream: Id) {
  entry = @entries.swap_remove(stream) else return
  match entry.ahead {
    some(ahead) => @entries[ahead].behind = entry.behind
    none => @front = entry.behind
  }

  match entry.behind {
    some(behind) => @entries[behind].ahead = entry.ahead
    none => @back = entry.ahead
  }

  if entry.is_ready { @held -= entry.cost }
  if @first_unready == stream { @first_unready = entry.behind }
}

// Makes streams ready, from the front, for as long as the credit covers them.
internal fn Line.share_out(edit self, credit: Amount) {
  while @first_unready is some(stream) {
    edit entry = @entries[stream]
    if entry.cost > credit - @held { return }
    entry.is_ready = true
    @held += entry.cost
    @first_unready = entry.behind
  }
}

fn Line.set_aside(self, stream: Id, credit: Amount) -> Amount {
  entry = @entries.get(stream) else return 0
  if entry.is_ready { entry.cost } else if @first_unready == stream { credit - @held } else { 0 }
}

// The credit that isn't set aside for any stream.
fn Line.free(self, credit: Amount) -> Amount {
  if @first_unready is none { credit - @held } else { 0 }
}

// The credit that a stream may spend, whether or not it's in line.
internal fn Line.usable_by(self, stream: Id, credit: Amount) -> Amount {
  @set_aside(stream, credit) + @free(credit)
}

// The front stream, if it's ready.
internal fn Line.next_turn(self) -> Turn<Id>? {
  stream = try @front
  entry = @entries[stream]
  if entry.is_ready { Turn { stream, cost: entry.cost } } else { none }
}

// How much more credit the first unready stream needs, or none if there's no such stream.
internal fn Line.shortfall(self, credit: Amount) -> Amount? {
  @entries[try @first_unready].cost - (credit - @held)
}

// The whole line, front first.
internal fn Line.places(self, credit: Amount) -> List<Place<Id>> {
  var places = List<Place<Id>>(), next = @front
  while next is some(stream) {
    entry = @entries[stream]
    places.push(Place { stream, cost: entry.cost, set_aside: @set_aside(stream, credit) })
    next = entry.behind
  }

  places
}
