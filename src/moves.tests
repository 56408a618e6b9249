// Where a change of address takes somebody and their consent.
import ./samples {
  answer, change_address, day, decide, imported, merge, opt_in, request, unsubscribe,
}

test "consent moves with the person, and keeps its age" {
  events =
    opt_in(1, "a", "news") + [change_address(5, "a", to: "b"), change_address(6, "b", to: "c")]
  expect answer(events, "c", "news") == "consented: sign_up 1"
  expect answer(events, "c", "news", on: 102) == "expired: sign_up 1"
  expect answer(events, "a", "news") == "moved: change_address 5"
  expect answer(events, "b", "offers") == "moved: change_address 6"
  expect not decide(events, "b", "offers", day(20)).may_ask()
}

test "a consent that a move carries expires when it would have" {
  events = opt_in(1, "a", "news") + [
    imported(4, "a", "offers", confirmed_on: 3),
    each(change_address(5, "a", to: "b"), merge(5, "a", into: "b")),
  ]
  expect decide(events, "b", "news", day(60)).expires_at == day(102)
  expect decide(events, "b", "offers", day(60)).expires_at == day(103)
}

test "a person can move back, or only change the spelling" {
  events = opt_in(1, "a", "news") + [
    change_address(5, "a", to: "b"),
    change_address(6, "b", to: "a"),
    change_address(7, "a", to: "A"),
  ]
  expect answer(events, "a", "news", on: each(6, 7)) == "consented: sign_up 1"
}

test "an import from an old list follows the move, and never revives the old address" {
  events = [
    change_address(5, "old", to: "new"),
    imported(9, "old", "news", confirmed_on: 1),
    imported(10, "old", "offers", confirmed_on: 8),
  ]
  expect answer(events, "new", "news") == "consented: import 9"
  expect answer(events, "new", "offers") == "no_consent"
  expect answer(events, "old", each("news", "offers")) == "moved: change_address 5"
}

test "a request gives no consent, and puts no old address back in use" {
  events = [change_address(5, "old", to: "new"), request(6, each("old", "new"), "news")]
  expect answer(events, "new", "news") == "no_consent"
  expect answer(events, "old", "news") == "moved: change_address 5"
}

test "an import at an address that has changed hands goes to whoever had it at confirmed_at" {
  (confirmed_on, holder, other) = each((2, "ann", "desk"), (6, "desk", "ann"))
  events = [
    change_address(3, "desk", to: "ann"),
    change_address(5, "bob", to: "desk"),
    imported(9, "desk", "news", confirmed_on),
  ]
  expect answer(events, holder, "news") == "consented: import 9"
  expect answer(events, other, "news") == "no_consent"
}

test "a sign-up at an address that was given up is that address's own" {
  events = opt_in(1, "old", "news")
    + [change_address(5, "old", to: "new"), unsubscribe(6, "new", "offers")]
    + opt_in(7, "old", "offers")
  expect answer(events, "old", "offers") == "consented: sign_up 7"
  expect answer(events, "old", "news") == "no_consent"
  expect answer(events, "new", "offers") == "unsubscribed: unsubscribe 6"
}
