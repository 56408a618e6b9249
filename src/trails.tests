// Whose sign-up ends an unsubscribe, once an address has changed hands.
import ./samples { answer, change_address, imported, merge, opt_in, undo, unsubscribe, with_id }

// Ann has moved from desk, somebody has left there, and she has opted in again on day 5.
fn left_at_desk() -> List<Event> {
  [change_address(1, "desk", to: "ann"), unsubscribe(2, "desk", "news")] + opt_in(5, "ann", "news")
}

test "merging an old address again doesn't end an unsubscribe with an opt-in that was made there" {
  events = [
    change_address(1, "old", to: "new"),
    unsubscribe(2, "new", "news"),
    merge(9, "old", into: "new"),
  ] + opt_in(3, "old", "news")
  expect answer(events, "new", "news", on: each(8, 9)) == "unsubscribed: unsubscribe 2"
  expect answer(events + opt_in(10, "new", "news"), "new", "news") == "consented: sign_up 10"
}

test "a merge doesn't end an unsubscribe just because both contacts once had the same address" {
  events = [
    change_address(1, "desk", to: "ann"),
    change_address(2, "desk", to: "bob"),
    unsubscribe(3, "ann", "news"),
    merge(9, "bob", into: "ann"),
  ] + opt_in(4, "bob", "news")
  expect answer(events, "ann", "news", on: each(8, 9)) == "unsubscribed: unsubscribe 3"
}

test "a link in an old mail may be mine, so the address's next holder can't opt in for me" {
  events = [change_address(1, "old", to: "new"), unsubscribe(4, "old", "news")]
    + opt_in(2, "old", "news")
    + opt_in(5, "old", "news")
    + [merge(9, "old", into: "new")]
  expect answer(events, "old", "news", on: 8) == "consented: sign_up 5"
  expect answer(events, "new", "news", on: each(8, 9)) == "unsubscribed: unsubscribe 4"
  expect answer(events + opt_in(7, "new", "news"), "new", "news") == "consented: sign_up 7"
}

test "merging an old address again doesn't bring back an unsubscribe that only I could make" {
  (on, left_at, back_at, expected) = each(
    (1, "old", "old", "consented: sign_up 2"),
    (4, "new", "new", "consented: sign_up 5"),
    (4, "old", "new", "unsubscribed: unsubscribe 4"),  // It could be the next holder's.
  )
  (duplicate, survivor) = each(("old", "new"), ("new", "old"))
  events = [unsubscribe(on, left_at, "news"), change_address(3, "old", to: "new")]
    + opt_in(on + 1, back_at, "news")
    + opt_in(7, "old", "offers")
    + [merge(9, duplicate, into: survivor)]
  expect answer(events, survivor, "news") == expected
}

test "a merge doesn't override the unsubscribe of somebody who came by an import" {
  events = [
    change_address(1, "desk", to: "ann"),
    imported(3, "desk", "*", confirmed_on: 2),
    with_id("exit", unsubscribe(each(4, 6), "desk", "news")),
    change_address(5, "desk", to: "bob"),
    each(merge(9, "ann", into: "bob"), change_address(9, "ann", to: "bob")),
  ] + opt_in(7, "ann", "news")
  expect answer(events, "bob", "news") == "unsubscribed: exit"
  expect answer(events + opt_in(8, "bob", "news"), "bob", "news") == "consented: sign_up 8"
}

test "whoever has a given-up address next has to end an unsubscribe there themselves" {
  taking = each(opt_in(3, "desk", "offers"), [change_address(3, "bob", to: "desk")])
  joining = each(merge(9, "ann", into: "desk"), change_address(9, "ann", to: "desk"))
  events = left_at_desk() + taking + [joining]
  expect answer(events, "desk", "news") == "unsubscribed: unsubscribe 2"
  expect answer(events + opt_in(7, "desk", "news"), "desk", "news") == "consented: sign_up 7"
}

test "I keep my yes if I leave by an old link, opt in again and move back" {
  events = left_at_desk() + each(
    [change_address(9, "ann", to: "desk")],
    [change_address(8, "ann", to: "anna"), change_address(9, "anna", to: "desk")],
    [merge(8, "other", into: "ann"), change_address(9, "ann", to: "desk")],
    [change_address(8, "other", to: "ann"), change_address(9, "ann", to: "desk")],
  )
  expect answer(events, "desk", "news") == "consented: sign_up 5"
}

test "moving to the address doesn't let me off by another's opt-in, or by one from before we met" {
  moves = each(
    [merge(7, "ann", into: "bob"), change_address(9, "bob", to: "desk")],
    opt_in(3, "bob", "news")
      + [change_address(8, "bob", to: "desk"), merge(9, "ann", into: "desk")],
  )
  expect answer(left_at_desk() + moves, "desk", "news") == "unsubscribed: unsubscribe 2"
}

test "an unsubscribe at a given-up address doesn't bind the holder after the next" {
  events = left_at_desk() + [
    change_address(3, "desk", to: "bob"),
    change_address(4, "desk", to: "cy"),
    merge(9, "ann", into: "cy"),
  ]
  expect answer(events, "cy", "news") == "consented: sign_up 5"
  expect answer(events, "bob", "news") == "unsubscribed: unsubscribe 2"
}

test "if a true move is undone, it has to be recorded again to show who could have left" {
  move = change_address(4, "desk", to: "bob")
  events = [change_address(1, "desk", to: "ann"), unsubscribe(3, "desk", "news"), move]
    + opt_in(2, "desk", "offers")
    + opt_in(5, "ann", "news")
    + [merge(7, "ann", into: "bob"), undo(8, move), change_address(9, "desk", to: "bob")]
  expect answer(events, "bob", "news", on: each(7, 9)) == "unsubscribed: unsubscribe 3"
  expect answer(events, "bob", "news", on: 8) == "consented: sign_up 5"
}
