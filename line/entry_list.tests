type Name = a | b | c | d
type Step = push_back(Name, Amount) | remove(Name) | change(Name, Amount)

// Follows the links from one end to the other.
fn walk(list: EntryList<Name>, is_forward: Bool) -> List<(Name, Amount)> {
  var found = List<(Name, Amount)>(), next = if is_forward { list.front } else { list.back }
  while next is some(name) {
    entry = list.entries[name]
    found.push((name, entry.cost))
    next = if is_forward { entry.behind } else { entry.ahead }
  }

  found
}

test "the links agree with a plain list, in both directions" (steps: List<Step>) {
  var list = EntryList<Name>.new(), model = List<(Name, Amount)>()
  for step in steps {
    match step {
      :push_back(name, cost) => if not model.any(pair => pair.0 == name) {
        list.push_back(name, cost)
        model.push((name, cost))
      }
      :remove(name) => if model.find_where(pair => pair.0 == name) is some(at) {
        expect list.remove(name).cost == model.remove(at).1
      }
      :change(name, cost) => if model.find_where(pair => pair.0 == name) is some(at) {
        edit entry = list.get(name) else never
        entry.cost = cost
        model[at] = (name, cost)
      }
    }

    expect walk(list, is_forward: true) == model and list.entries.size == model.size
    expect walk(list, is_forward: false) == model.reversed()
  }
}
