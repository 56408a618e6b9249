import ./samples { address, change_address, merge, sign_up, undo, with_id }

test "two addresses are one person from the first time that a chain joins them" {
  events = [
    change_address(1, "a", to: "b"),
    change_address(2, "c", to: "d"),
    change_address(3, "c", to: "b"),
    change_address(4, "d", to: "a"),
  ]
  contacts = Contacts(events)
  expect contacts.key(address("a"), last_moment)
    == contacts.key(address(each("b", "c", "d")), last_moment)
  expect contacts.key(address("e"), last_moment) == address("e")

  unsubscribe = samples.unsubscribe(0, "a", "*")
  expect contacts.had_reached(unsubscribe, sign_up(1, "b", "*"))
  expect not contacts.had_reached(unsubscribe, sign_up(2, "d", "*"))
  expect contacts.had_reached(unsubscribe, sign_up(3, "d", "*"))
}

// The model's four addresses are too few for one new link to replace a whole path of them.
test "an unsubscribe reaches just as far as the earlier moves that weren't undone before it" {
  var rng = random.new(each(0..100))
  names = List.filled_by(16, n => "a{n}")
  moves = List.filled_by(24, on => merge(on, names[rng.below(16)], into: names[rng.below(16)]))
  undone_on = moves.map(_ => 24 + rng.below(12))
  undos = List.filled_by(20, on => with_id("undo of {on}", undo(undone_on[on], moves[on])))
  events = moves + undos.sorted_by(event => (event.at, event.id[..]))
  contacts = Contacts(events)

  for _ in 0..20 {
    (on, before) = (24 + rng.below(13), rng.below(24))
    unsubscribe = samples.unsubscribe(on, names[rng.below(16)], "*")
    var reached = Set.of([unsubscribe.address])
    for _ in names {
      for position, move in moves[..=before] {
        ends: List<Address> = [move.address, move.other_address() else panic("it's a move")]
        is_joining = position >= undos.size or undone_on[position] >= on
        if is_joining and ends.any(end => reached.has(end)) { reached.extend(ends) }
      }
    }

    for name in names {
      expect contacts.had_reached(unsubscribe, sign_up(before, name, "*"))
        == reached.has(address(name))
    }
  }
}
