// Events at one instant. A move's id sorts before a sign-up's, unless the test gives it another.
import ./events { Event }
import ./samples {
  answer, change_address, hard_bounce, imported, merge, opt_in, unsubscribe, with_id,
}

// Somebody has moved from a to b. On day 5, a signs up anew, with the id "sign_up 5".
fn reused_address() -> List<Event> {
  opt_in(1, "a", "news") + [change_address(3, "a", to: "b")] + opt_in(5, "a", "offers")
}

test "moves at the same instant go by the text order of their ids" {
  events = opt_in(1, "a", "news") + [
    with_id("9", change_address(5, "a", to: "b")),
    with_id("10", change_address(5, "a", to: "c")),
  ]
  expect answer(events, "c", "news") == "consented: sign_up 1"
  expect answer(events, "b", "news") == "no_consent"
  expect answer(events, "a", "news") == "moved: 9"
}

test "of two events at the same instant, the one whose id is last as text is cited" {
  (event, reason) = each(
    (imported(5, "ann", "news", confirmed_on: 5), "consented"),
    (unsubscribe(5, "ann", "news"), "unsubscribed"),
    (hard_bounce(5, "ann"), "bounced"),
  )
  expect answer([with_id("9", event), with_id("10", event)], "ann", "news") == "{reason}: 9"
}

test "an opt-in that ties with a change of address goes along only if it sorts first" {
  (id, holder, other, reason) =
    each(("a", "old", "new", "unsubscribed: unsubscribe 1"), ("z", "new", "old", "moved: z"))
  events = [unsubscribe(1, "old", "news"), with_id(id, change_address(3, "old", to: "new"))]
    + opt_in(3, "old", "news")
  expect answer(events, holder, "news") == "consented: sign_up 3"
  expect answer(events, other, "news") == reason
}

test "a merge that ties with a sign-up at an old address, and sorts first, moves nothing" {
  events = reused_address() + [with_id("sign_up 40", merge(5, "a", into: "c"))]
  expect answer(events, "a", "offers") == "consented: sign_up 5"
  expect answer(events, "b", "news") == "consented: sign_up 1"
  expect answer(events, "c", "news") == "no_consent"
  expect answer(events, "c", "offers") == "no_consent"
}

test "a merge that ties with a sign-up at an old address, and sorts last, means the new holder" {
  events = reused_address() + [with_id("sign_up 6", merge(5, "a", into: "c"))]
  expect answer(events, "a", "offers") == "moved: sign_up 6"
  expect answer(events, "b", "news") == "consented: sign_up 1"
  expect answer(events, "c", "news") == "no_consent"
  expect answer(events, "c", "offers") == "consented: sign_up 5"
}

test "the ids also decide such a tie if the old address names the survivor" {
  (id, survivor, other) = each(("sign_up 40", "b", "a"), ("sign_up 6", "a", "b"))
  events = reused_address() + opt_in(2, "c", "*") + [with_id(id, merge(5, "c", into: "a"))]
  expect answer(events, survivor, "*") == "consented: sign_up 2"
  expect answer(events, other, "*") == "no_consent"
}

test "a sign-up just after its address is merged doesn't end the survivor's unsubscribe" {
  events = [
    change_address(1, "desk", to: "ann"),
    change_address(2, "bob", to: "desk"),
    unsubscribe(3, "ann", "news"),
    each(merge(5, "desk", into: "ann"), change_address(5, "desk", to: "ann")),
  ] + opt_in(5, "desk", "news")
  expect answer(events, "ann", "news") == "unsubscribed: unsubscribe 3"
  expect answer(events, "desk", "news") == "consented: sign_up 5"
}

test "a sign-up at the instant that an address is handed over is its new holder's" {
  events = [
    with_id("10", change_address(5, "desk", to: "ann")),
    with_id("11", change_address(5, "bob", to: "desk")),
  ] + opt_in(5, "desk", "news")
  expect answer(events, "desk", "news") == "consented: sign_up 5"
  expect answer(events, "ann", "news") == "no_consent"
}

test "I can change address and then come back to a list at one instant, but not the other way" {
  (id, expected) = each(("a", "consented: sign_up 5"), ("z", "unsubscribed: unsubscribe 1"))
  events = [unsubscribe(1, "ann", "news"), with_id(id, change_address(5, "ann", to: "anna"))]
  expect answer(events + opt_in(5, "anna", "news"), "anna", "news") == expected
}

test "an import goes with a move at its confirmed_at, whatever their ids" {
  events = [
    with_id(each("a", "z"), change_address(5, "cy", to: "di")),
    imported(5, "cy", "news", confirmed_on: 5),
  ]
  expect answer(events, "di", "news") == "consented: import 5"
  expect answer(events, "cy", "news").starts_with("moved")
}

test "ids say whether an address was given up yet, for an unsubscribe at the same instant" {
  (id, expected) = each(("a", "consented: sign_up 5"), ("z", "unsubscribed: z"))
  events = opt_in(5, "ann", "news") + [
    change_address(1, "desk", to: "ann"),
    with_id(id, unsubscribe(1, "desk", "news")),
    change_address(3, "bob", to: "desk"),
    merge(9, "ann", into: "desk"),
  ]
  expect answer(events, "desk", "news") == expected
}
