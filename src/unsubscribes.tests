// What an unsubscribe stops, which addresses it reaches, and what ends it.
import ./samples {
  answer, change_address, confirm, day, decide, imported, merge, opt_in, sign_up, unsubscribe,
}

test "leaving a topic leaves everything beneath it, and forbids asking" {
  events = opt_in(1, "ann", each("*", "offers/partners/travel")) + [unsubscribe(3, "ann", "offers")]
  expect answer(events, "ann", each("offers", "offers/partners/travel"))
    == "unsubscribed: unsubscribe 3"
  expect not decide(events, "ann", "offers", day(100_000)).may_ask()
}

test "leaving a topic keeps its parent, its siblings and other people" {
  events =
    opt_in(1, "ann", "news") + opt_in(2, "bob", "news") + [unsubscribe(4, "ann", "news/weekly")]
  expect answer(events, "ann", each("news", "news/alerts")) == "consented: sign_up 1"
  expect answer(events, "bob", "news/weekly") == "consented: sign_up 2"
}

test "a narrow opt-in ends a broad unsubscribe only for its own topic" {
  events = opt_in(1, "ann", "news") + [unsubscribe(3, "ann", "*")] + opt_in(4, "ann", "news/weekly")
  expect answer(events, "ann", "news/weekly") == "consented: sign_up 4"
  expect answer(events, "ann", each("news", "news/alerts", "offers"))
    == "unsubscribed: unsubscribe 3"
}

test "a broad opt-in ends a narrow unsubscribe" {
  events = [unsubscribe(1, "ann", "news/weekly")] + opt_in(2, "ann", "news")
  expect answer(events, "ann", "news/weekly") == "consented: sign_up 2"
}

test "an unsubscribe stands against a tie, an old confirmation link and an unconfirmed sign-up" {
  others = each(
    opt_in(3, "ann", "news"),
    [sign_up(2, "ann", "news"), confirm(4, "ann", 2)],
    [sign_up(19, "ann", "news")],
  )
  expect answer(others + [unsubscribe(3, "ann", "news")], "ann", "news")
    == "unsubscribed: unsubscribe 3"
}

test "opting in again doesn't revive an older consent that would have lasted longer" {
  events = opt_in(1, "ann", "news/alerts") + [unsubscribe(3, "ann", "*")] + opt_in(4, "ann", "news")
  expect answer(events, "ann", "news/alerts", on: 150) == "expired: sign_up 4"
}

test "an import never overrides an unsubscribe, whatever date it gives" {
  events = [
    unsubscribe(3, "ann", "news"),
    imported(9, "ann", each("*", "news/weekly"), confirmed_on: each(1, 8)),
  ]
  expect answer(events, "ann", "news/weekly") == "unsubscribed: unsubscribe 3"
}

test "someone who once left is only mailed on their own sign-up" {
  events = [unsubscribe(1, "ann", "news")]
    + opt_in(2, "ann", "news")
    + [imported(90, "ann", "news", confirmed_on: 90)]
  expect answer(events, "ann", "news", on: 100) == "consented: sign_up 2"
  expect answer(events, "ann", "news", on: 110) == "expired: sign_up 2"
}

test "an unsubscribe reaches a new address, even from a link in an old mail" {
  events = opt_in(1, "new", "news") + [change_address(5, "old", to: "new")]
  expect answer(events + [unsubscribe(4, "old", "*")], "new", "news")
    == "unsubscribed: unsubscribe 4"
  expect answer(events + [unsubscribe(6, "old", "*")], "new", "news")
    == "unsubscribed: unsubscribe 6"
}

test "a new address can opt in again once it's known to be the same person" {
  events = [unsubscribe(1, "old", "news"), change_address(5, "old", to: "new")]
  on = each(5, 6)
  expect answer(events + opt_in(on, "new", "news"), "new", "news") == "consented: sign_up {on}"
  expect answer(events + opt_in(each(3, 4), "new", "news"), "new", "news")
    == "unsubscribed: unsubscribe 1"
}

test "people who shared a placeholder share unsubscribes, and each opts in again for themselves" {
  moves = each(
    [change_address(3, "none", to: "ann"), change_address(4, "none", to: "bob")],
    [merge(3, "none", into: "ann"), merge(4, "none", into: "bob")],
  )
  events =
    opt_in(1, "ann", "news") + moves + [unsubscribe(5, "bob", "news")] + opt_in(7, "ann", "news")
  expect answer(events, "ann", "news", on: 6) == "unsubscribed: unsubscribe 5"
  expect answer(events, "ann", "news") == "consented: sign_up 7"
  expect answer(events + each([], [merge(9, each("none", "ann"), into: "bob")]), "bob", "news")
    == "unsubscribed: unsubscribe 5"
}

test "a merge never overrides an unsubscribe, on either side, even with a newer consent" {
  (left, stayed) = each(("a", "b"), ("b", "a"))
  events =
    [unsubscribe(3, left, "news"), merge(9, "a", into: "b")] + opt_in(each(1, 5), stayed, "news")
  expect answer(events, "b", "news") == "unsubscribed: unsubscribe 3"
  expect answer(events + opt_in(10, "b", "news"), "b", "news") == "consented: sign_up 10"
}

test "a merge doesn't bring back unsubscribes that the person had ended" {
  events = [unsubscribe(1, "a", "news"), unsubscribe(2, "b", "news"), merge(9, "a", into: "b")]
    + opt_in(3, "a", "news")
    + opt_in(5, "b", "news")
  expect answer(events, "b", "news") == "consented: sign_up 5"
}

test "a merge of an address that was given up shares unsubscribes, and no consent" {
  events = [
    unsubscribe(2, "ann", "news"),
    imported(4, "bob", "*", confirmed_on: 3),
    change_address(6, "old", to: "ann"),
    merge(7, "old", into: "bob"),
  ]
  expect answer(events, each("ann", "bob"), "news") == "unsubscribed: unsubscribe 2"
  expect answer(events, "ann", "offers") == "no_consent"
  expect answer(events, "bob", "offers") == "consented: import 4"
  expect answer(events, "old", each("news", "offers")) == "moved: change_address 6"
}

test "each person's broad and narrow choices are resolved on their own" {
  events = opt_in(60, "ann", "*")
    + [unsubscribe(70, "ann", "news/weekly"), unsubscribe(60, "bob", "*")]
    + opt_in(70, "bob", "news/weekly")
    + [sign_up(108, "bob", "offers"), sign_up(107, "cy", "news")]
  expect answer(events, "ann", each("news", "offers"), on: 110) == "consented: sign_up 60"
  expect answer(events, "ann", "news/weekly", on: 110) == "unsubscribed: unsubscribe 70"
  expect answer(events, "bob", each("news", "offers"), on: 110) == "unsubscribed: unsubscribe 60"
  expect answer(events, "bob", "news/weekly", on: 110) == "consented: sign_up 70"
  expect answer(events, "cy", each("news", "news/weekly"), on: 110)
    == "awaiting_confirmation: sign_up 107"
  expect answer(events, "cy", "offers", on: 110) == "no_consent"
}
