import ./samples {
  address, change_address, confirm, day, imported, request, sample_policy, sign_up, unsubscribe,
}

fn history(take events: List<Event>) -> History { History(sample_policy(), events) }

test "events are put in order, and a repeated delivery counts once" {
  first = sign_up(1, "ann", "news")
  second = confirm(2, "ann", 1)
  expect history([second, first, second]).events == [first, second]
}

test "events at one instant are in the text order of their ids" {
  ids: List<Text> = ["09", "1", "10", "100", "9", "B", "a"]
  events = ids.map(id => Event { ..sign_up(1, "ann", "news"), id })
  expect history(events.reversed()).events == events
}

test "two different events can't share an id" {
  other = Event { ..sign_up(each(1, 2), "bob", "news"), id: "sign_up 1" }
  expect history([sign_up(1, "ann", "news"), other]) fails InvalidEvent {
    id: "sign_up 1",
    problem: :reused_id,
  }
}

test "an event's topic has to be in the policy" {
  expect history([
    each(sign_up(1, "ann", "News"), unsubscribe(1, "ann", "news/weakly"), request(1, "ann", "new")),
  ]) fails InvalidEvent { problem: :unknown_topic, .. }
}

test "a confirmation has to name a sign-up of the same address" {
  confirmation = each(confirm(2, "ann", 0), confirm(2, "bob", 1), Event {
    ..confirm(2, "ann", 0),
    id: "sign_up 0",
  })

  expect history([sign_up(1, "ann", "news"), confirmation]) fails InvalidEvent {
    problem: :unknown_sign_up,
    ..,
  }
}

test "an import can't vouch for a confirmation that's still to come" {
  expect history([imported(1, "ann", "news", confirmed_on: 1)]).events.size == 1
  expect history([imported(1, "ann", "news", confirmed_on: 2)]) fails InvalidEvent {
    problem: :confirmed_later,
    ..,
  }
}

test "the addresses so far include those that people moved to" {
  events = [
    change_address(1, "zoe", to: "ann"),
    sign_up(2, "zoe", "news"),
    sign_up(3, "bob", "news"),
  ]
  expect history(events).addresses(day(2)) == [address("ann"), address("zoe")]
}
