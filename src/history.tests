import ./samples {
  address, change_address, confirm, day, history_of, imported, merge, request, sign_up, undo,
  unsubscribe, with_id,
}

test "events are put in order, and a repeated delivery counts once" {
  first = sign_up(1, "ann", "news")
  second = confirm(2, "ann", 1)
  expect history_of([second, first, second]).events == [first, second]
}

test "events at one instant are in the text order of their ids" {
  ids: List<Text> = ["09", "1", "10", "100", "9", "B", "a"]
  events = ids.map(id => with_id(id, sign_up(1, "ann", "news")))
  expect history_of(events.reversed()).events == events
}

test "two different events can't share an id" {
  other = with_id("sign_up 1", sign_up(each(1, 2), "bob", "news"))
  expect history_of([sign_up(1, "ann", "news"), other]) fails InvalidEvent {
    id: "sign_up 1",
    problem: :reused_id,
  }
}

test "an event's topic has to be in the policy" {
  expect history_of([
    each(sign_up(1, "ann", "News"), unsubscribe(1, "ann", "news/weakly"), request(1, "ann", "new")),
  ]) fails InvalidEvent { problem: :unknown_topic, .. }
}

test "a confirmation has to name a sign-up of the same address" {
  confirmation =
    each(confirm(2, "ann", 0), confirm(2, "bob", 1), with_id("sign_up 0", confirm(2, "ann", 0)))
  expect history_of([sign_up(1, "ann", "news"), confirmation]) fails InvalidEvent {
    problem: :unknown_sign_up,
    ..,
  }
}

test "an import can't vouch for a confirmation that's still to come" {
  expect history_of([imported(1, "ann", "news", confirmed_on: 1)]).events.size == 1
  expect history_of([imported(1, "ann", "news", confirmed_on: 2)]) fails InvalidEvent {
    problem: :confirmed_later,
    ..,
  }
}

test "an undo has to name a move of the same address" {
  form = sign_up(1, "ann", "news")
  move = each(change_address(2, "ann", to: "bob"), merge(2, "ann", into: "bob"))
  wrong = each(
    undo(4, merge(0, "ann", into: "bob")),
    undo(4, form),
    undo(4, undo(3, move)),
    undo(4, undo(4, move)),
    Event { ..undo(4, move), address: address("bob") },
  )

  expect history_of([form, move, undo(3, move), wrong]) fails InvalidEvent {
    id: "undo 4",
    problem: :unknown_move,
  }
}

test "an undo may tie with its move whatever their ids, but can't be earlier" {
  move = each(change_address(2, "ann", to: "bob"), merge(2, "ann", into: "bob"))
  expect history_of([move, with_id(each("a", "z"), undo(2, move))]).events.size == 2
  expect history_of([move, Event { ..undo(2, move), at: day(2) - 1us }]) fails InvalidEvent {
    id: "undo 2",
    problem: :moved_later,
  }
}

test "the addresses so far include those that people moved to" {
  events = [
    change_address(1, "zoe", to: "ann"),
    sign_up(2, "zoe", "news"),
    sign_up(3, "bob", "news"),
  ]
  expect history_of(events).addresses(day(2)) == [address("ann"), address("zoe")]
}
