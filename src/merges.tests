// Which contacts a merge means, and whose consent it moves.
import ./samples { answer, change_address, imported, merge, opt_in }

test "the surviving contact gets the consent of both, and the mail goes out once" {
  events = opt_in(1, "a", "news") + opt_in(2, "b", "offers") + [merge(5, "a", into: "b")]
  expect answer(events, "b", "news") == "consented: sign_up 1"
  expect answer(events, "b", "offers") == "consented: sign_up 2"
  expect answer(events, "a", "news") == "moved: merge 5"
}

test "a merge of one old address into another leaves both contacts where they are" {
  events = opt_in(1, "a", "news")
    + [change_address(3, "a", to: "b"), change_address(4, "c", to: "d"), merge(5, "a", into: "c")]
  expect answer(events, "d", "news") == "no_consent"
  expect answer(events, "b", "news") == "consented: sign_up 1"
  expect answer(events, "c", "news") == "moved: change_address 4"
}

test "a second merge of a placeholder doesn't give my consent to somebody else" {
  events = opt_in(1, "ann", "*") + [merge(6, "none", into: "ann"), merge(7, "none", into: "bob")]
  expect answer(events, "ann", "news") == "consented: sign_up 1"
  expect answer(events, "bob", "news") == "no_consent"
  expect answer(events, "none", "news") == "moved: merge 6"
}

test "an old address may name a merge's survivor, and can be merged once it's in use again" {
  events = [
    imported(2, "duplicate", "news", confirmed_on: 1),
    change_address(3, "old", to: "new"),
    merge(4, "duplicate", into: "old"),
    merge(13, "old", into: "o'brien"),
  ] + opt_in(11, "old", "news")
  expect answer(events, "duplicate", "news") == "moved: merge 4"
  expect answer(events, "new", "news") == "consented: import 2"
  expect answer(events, "o'brien", "news") == "consented: sign_up 11"
  expect answer(events, "old", "news") == "moved: merge 13"
}

test "merging the same two again changes nothing" {
  events = opt_in(1, "a", "news") + [merge(5, "a", into: "b"), merge(6, "b", into: "a")]
  expect answer(events, "b", "news") == "consented: sign_up 1"
}

test "merging an address that's in use again leaves its earlier holder alone" {
  events = opt_in(1, "a", "news")
    + [change_address(3, "a", to: "b"), merge(9, "a", into: "c")]
    + opt_in(5, "a", "offers")
  expect answer(events, "b", "news") == "consented: sign_up 1"
  expect answer(events, "c", "news") == "no_consent"
  expect answer(events, "c", "offers") == "consented: sign_up 5"
}

test "a merge follows the person, and not an address that somebody else has since taken" {
  events = opt_in(1, "duplicate", "news") + [
    change_address(3, "first", to: "second"),
    change_address(4, "second", to: "third"),
    change_address(5, "stranger", to: "second"),
    merge(6, "duplicate", into: "first"),
  ]
  expect answer(events, "third", "news") == "consented: sign_up 1"
  expect answer(events, "second", "news") == "no_consent"
}
