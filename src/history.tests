import ./samples {
  address, change_address, confirm, day, imported, merge, request, sample_policy, sign_up, undo,
  unsubscribe,
}

fn history(take events: List<Event>) -> History { History(sample_policy(), events) }

test "events are put in order, and a repeated delivery counts once" {
  first = sign_up(1, "ann", "news")
  second = confirm(2, "ann", 1)
  expect history([second, first, second]).events == [first, second]
}

test "events at one instant are in the text order of their ids" {
  ids: List<Text> = ["09", "1", "10", "100", "9", "B", "a"]
  events = ids.map(id => Event { ..sign_up(1, "ann", "news"), id })
  expect history(events.reversed()).events == events
}

test "two different events can't share an id" {
  other = Event { ..sign_up(each(1, 2), "bob", "news"), id: "sign_up 1" }
  expect history([sign_up(1, "ann", "news"), other]) fails InvalidEvent {
    id: "sign_up 1",
    problem: :reused_id,
  }
}

test "an event's topic has to be in the policy" {
  expect history([
    each(sign_up(1, "ann", "News"), unsubscribe(1, "ann", "news/weakly"), request(1, "ann", "new")),
  ]) fails InvalidEvent { problem: :unknown_topic, .. }
}

test "a confirmation has to name a sign-up of the same address" {
  confirmation = each(confirm(2, "ann", 0), confirm(2, "bob", 1), Event {
    ..confirm(2, "ann", 0),
    id: "sign_up 0",
  })

  expect history([sign_up(1, "ann", "news"), confirmation]) fails InvalidEvent {
    problem: :unknown_sign_up,
    ..,
  }
}

test "an import can't vouch for a confirmation that's still to come" {
  expect history([imported(1, "ann", "news", confirmed_on: 1)]).events.size == 1
  expect history([imported(1, "ann", "news", confirmed_on: 2)]) fails InvalidEvent {
    problem: :confirmed_later,
    ..,
  }
}

test "an undo has to name a move of the same address" {
  form = sign_up(1, "ann", "news")
  move = each(change_address(2, "ann", to: "bob"), merge(2, "ann", into: "bob"))
  wrong = each(
    undo(4, merge(0, "ann", into: "bob")),
    undo(4, form),
    undo(4, undo(3, move)),
    undo(4, undo(4, move)),
    Event { ..undo(4, move), address: address("bob") },
  )

  expect history([form, move, undo(3, move), wrong]) fails InvalidEvent {
    id: "undo 4",
    problem: :unknown_move,
  }
}

test "an undo may tie with its move whatever their ids, but can't be earlier" {
  move = each(change_address(2, "ann", to: "bob"), merge(2, "ann", into: "bob"))
  expect history([move, Event { ..undo(2, move), id: each("a", "z") }]).events.size == 2
  expect history([move, Event { ..undo(2, move), at: day(2) - 1us }]) fails InvalidEvent {
    id: "undo 2",
    problem: :moved_later,
  }
}

test "the addresses so far include those that people moved to" {
  events = [
    change_address(1, "zoe", to: "ann"),
    sign_up(2, "zoe", "news"),
    sign_up(3, "bob", "news"),
  ]
  expect history(events).addresses(day(2)) == [address("ann"), address("zoe")]
}
