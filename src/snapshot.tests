import ./samples { address, confirm, day, sample_policy, sign_up, topic }

fn decide_at(events: [Event], name: Str, path: Str, at: Moment) -> Decision {
  history = History(sample_policy(), events)
  Snapshot(history, at).decide(address(name), topic(path))
}

// Returns the reason, and the id of the event that's cited.
fn answer(events: [Event], name: Str, path: Str, on: Int = 20) -> Text {
  decision = decide_at(events, name, path, day(on))
  if decision.event is some(event) {
    "{decision.reason.name}: {event.id}"
  } else {
    decision.reason.name
  }
}

// A sign-up that's confirmed the next day.
fn opt_in(on: Int, name: Str, path: Str) -> List<Event> {
  [sign_up(on, name, path), confirm(on + 1, name, on)]
}

test "a yes cites the sign-up and its confirmation" {
  decision = decide_at(opt_in(1, "ann", "news"), "ann", "news", day(2))
  expect decision.may_send() and not decision.may_ask()
  expect decision.event == sign_up(1, "ann", "news")
    and decision.confirmation == confirm(2, "ann", 1)
}

test "consent covers what's beneath its topic, and nothing else" {
  events = opt_in(1, "ann", "offers/partners")
  expect answer(events, "ann", "offers/partners/travel") == "consented: sign_up 1"
  expect answer(events, "ann", each("offers", "news", "*")) == "no_consent"
  expect answer(events, "bob", "offers/partners") == "no_consent"
}

test "later events don't count" {
  events = opt_in(1, "ann", "news")
  expect answer(events, "ann", "news", on: 0) == "no_consent"
  expect answer(events, "ann", "news", on: 1) == "awaiting_confirmation: sign_up 1"
}

test "a sign-up lapses unless it's confirmed in time" {
  request = sign_up(1, "ann", "news")
  expect answer([request], "ann", "news", on: 7) == "awaiting_confirmation: sign_up 1"
  expect answer([request], "ann", "news", on: 8) == "unconfirmed: sign_up 1"
  expect answer([request, confirm(each(1, 7), "ann", 1)], "ann", "news") == "consented: sign_up 1"
  expect answer([request, confirm(each(0, 8), "ann", 1)], "ann", "news") == "unconfirmed: sign_up 1"
}

test "consent expires exactly a lifetime after its first confirmation" {
  events = opt_in(1, "ann", "news") + [confirm(5, "ann", 1)]
  expect decide_at(events, "ann", "news", day(102) - 1us).may_send()
  expect answer(events, "ann", "news", on: 102) == "expired: sign_up 1"
  expect decide_at(events, "ann", "news", day(102)).may_ask()
}

test "the shorter of the two topics' lifetimes applies" {
  broad = opt_in(1, "ann", "*")
  expect answer(broad, "ann", "offers", on: 32) == "consented: sign_up 1"
  expect answer(broad, "ann", "offers/partners", on: 32) == "expired: sign_up 1"
  expect answer(broad, "ann", "news/alerts", on: 102) == "expired: sign_up 1"
  expect answer(opt_in(1, "ann", "news/alerts"), "ann", "news/alerts", on: 102)
    == "consented: sign_up 1"
}

test "a new sign-up renews consent only once it's confirmed" {
  events = opt_in(1, "ann", "news") + [sign_up(100, "ann", "news"), confirm(104, "ann", 100)]
  expect answer(events, "ann", "news", on: 101) == "consented: sign_up 1"
  expect answer(events, "ann", "news", on: 103) == "awaiting_confirmation: sign_up 100"
  expect answer(events, "ann", "news", on: 104) == "consented: sign_up 100"
}

expect answer([], "ann", "sport") fails UnknownTopic { .. }
