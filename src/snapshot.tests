import ./samples {
  answer, change_address, confirm, day, decide, hard_bounce, imported, merge, opt_in, request,
  sign_up, soft_bounce, unsubscribe, with_id,
}

test "a yes cites the sign-up and its confirmation" {
  decision = decide(opt_in(1, "ann", "news"), "ann", "news", day(2))
  expect decision.may_send() and not decision.may_ask()
  expect decision.event == sign_up(1, "ann", "news")
    and decision.confirmation == confirm(2, "ann", 1)
}

test "consent covers what's beneath its topic, and nothing else" {
  events = opt_in(1, "ann", "offers/partners")
  expect answer(events, "ann", "offers/partners/travel") == "consented: sign_up 1"
  expect answer(events, "ann", each("offers", "news", "*")) == "no_consent"
  expect answer(events, "bob", "offers/partners") == "no_consent"
}

test "later events don't count" {
  events = opt_in(1, "ann", "news")
  expect answer(events, "ann", "news", on: 0) == "no_consent"
  expect answer(events, "ann", "news", on: 1) == "awaiting_confirmation: sign_up 1"
}

test "a sign-up lapses unless it's confirmed in time" {
  form = sign_up(1, "ann", "news")
  expect answer([form], "ann", "news", on: 7) == "awaiting_confirmation: sign_up 1"
  expect answer([form], "ann", "news", on: 8) == "unconfirmed: sign_up 1"
  expect answer([form, confirm(each(1, 7), "ann", 1)], "ann", "news") == "consented: sign_up 1"
  expect answer([form, confirm(each(0, 8), "ann", 1)], "ann", "news") == "unconfirmed: sign_up 1"
}

test "consent expires exactly a lifetime after its first confirmation" {
  events = opt_in(1, "ann", "news") + [confirm(5, "ann", 1)]
  expect decide(events, "ann", "news", day(102) - 1us).may_send()
  expect answer(events, "ann", "news", on: 102) == "expired: sign_up 1"
  expect decide(events, "ann", "news", day(102)).may_ask()
}

test "the shorter of the two topics' lifetimes applies" {
  broad = opt_in(1, "ann", "*")
  expect answer(broad, "ann", "offers", on: 32) == "consented: sign_up 1"
  expect answer(broad, "ann", "offers/partners", on: 32) == "expired: sign_up 1"
  expect answer(broad, "ann", "news/alerts", on: 102) == "expired: sign_up 1"
  expect answer(opt_in(1, "ann", "news/alerts"), "ann", "news/alerts", on: 102)
    == "consented: sign_up 1"
}

test "a new sign-up renews consent only once it's confirmed" {
  events = opt_in(1, "ann", "news") + [sign_up(100, "ann", "news"), confirm(104, "ann", 100)]
  expect answer(events, "ann", "news", on: 101) == "consented: sign_up 1"
  expect answer(events, "ann", "news", on: 103) == "awaiting_confirmation: sign_up 100"
  expect answer(events, "ann", "news", on: 104) == "consented: sign_up 100"
}

test "a yes says when it expires, and a no doesn't" {
  events = opt_in(1, "ann", "*")
  expect decide(events, "ann", "news", day(101)).expires_at == day(102)
  expect decide(events, "ann", "offers/partners", day(2)).expires_at == day(32)
  expect decide(events, "ann", "news", day(each(1, 102))).expires_at is none
}

test "a yes lasts as long as any consent that counts, and not just the cited one" {
  (between, expires_on) = each(
    (soft_bounce(25, "ann"), 210),
    (hard_bounce(25, "ann"), 131),
    (unsubscribe(25, "ann", "news/alerts"), 131),
  )
  events = [imported(20, "ann", "news/alerts", confirmed_on: 10), between] + opt_in(30, "ann", "*")
  decision = decide(events, "ann", "news/alerts", day(40))
  expect decision.event == sign_up(30, "ann", "*") and decision.expires_at == day(expires_on)
}

expect answer([], "ann", "sport") fails UnknownTopic { .. }

test "leaving a topic leaves everything beneath it, and forbids asking" {
  events = opt_in(1, "ann", each("*", "offers/partners/travel")) + [unsubscribe(3, "ann", "offers")]
  expect answer(events, "ann", each("offers", "offers/partners/travel"))
    == "unsubscribed: unsubscribe 3"
  expect not decide(events, "ann", "offers", day(100_000)).may_ask()
}

test "leaving a topic keeps its parent, its siblings and other people" {
  events =
    opt_in(1, "ann", "news") + opt_in(2, "bob", "news") + [unsubscribe(4, "ann", "news/weekly")]
  expect answer(events, "ann", each("news", "news/alerts")) == "consented: sign_up 1"
  expect answer(events, "bob", "news/weekly") == "consented: sign_up 2"
}

test "a narrow opt-in ends a broad unsubscribe only for its own topic" {
  events = opt_in(1, "ann", "news") + [unsubscribe(3, "ann", "*")] + opt_in(4, "ann", "news/weekly")
  expect answer(events, "ann", "news/weekly") == "consented: sign_up 4"
  expect answer(events, "ann", each("news", "news/alerts", "offers"))
    == "unsubscribed: unsubscribe 3"
}

test "a broad opt-in ends a narrow unsubscribe" {
  events = [unsubscribe(1, "ann", "news/weekly")] + opt_in(2, "ann", "news")
  expect answer(events, "ann", "news/weekly") == "consented: sign_up 2"
}

test "an unsubscribe stands against a tie, an old confirmation link and an unconfirmed sign-up" {
  others = each(
    opt_in(3, "ann", "news"),
    [sign_up(2, "ann", "news"), confirm(4, "ann", 2)],
    [sign_up(19, "ann", "news")],
  )
  expect answer(others + [unsubscribe(3, "ann", "news")], "ann", "news")
    == "unsubscribed: unsubscribe 3"
}

test "opting in again doesn't revive an older consent that would have lasted longer" {
  events = opt_in(1, "ann", "news/alerts") + [unsubscribe(3, "ann", "*")] + opt_in(4, "ann", "news")
  expect answer(events, "ann", "news/alerts", on: 150) == "expired: sign_up 4"
}

test "an imported consent counts from the import, and ages from its confirmation" {
  events = [imported(10, "ann", "news", confirmed_on: -50)]
  expect answer(events, "ann", "news", on: 9) == "no_consent"
  expect answer(events, "ann", "news", on: 49) == "consented: import 10"
  expect answer(events, "ann", "news", on: 50) == "expired: import 10"
}

test "an import with no confirmation only allows asking" {
  events = [imported(20, "ann", "news", confirmed_on: none)]
  expect answer(events, "ann", "news") == "unconfirmed: import 20"
  expect decide(events, "ann", "news", day(20)).may_ask()
}

test "an import never overrides an unsubscribe, whatever date it gives" {
  events = [
    unsubscribe(3, "ann", "news"),
    imported(9, "ann", each("*", "news/weekly"), confirmed_on: each(1, 8)),
  ]
  expect answer(events, "ann", "news/weekly") == "unsubscribed: unsubscribe 3"
}

test "someone who once left is only mailed on their own sign-up" {
  events = [unsubscribe(1, "ann", "news")]
    + opt_in(2, "ann", "news")
    + [imported(90, "ann", "news", confirmed_on: 90)]
  expect answer(events, "ann", "news", on: 100) == "consented: sign_up 2"
  expect answer(events, "ann", "news", on: 110) == "expired: sign_up 2"
}

test "a hard bounce stops all mail and all asking, and a soft one doesn't" {
  events = opt_in(1, "ann", "news") + [soft_bounce(3, "ann"), hard_bounce(5, "ann")]
  expect answer(events, "ann", "news", on: 4) == "consented: sign_up 1"
  expect answer(events, "ann", each("news", "offers")) == "bounced: hard_bounce 5"
  expect not decide(events, "ann", "offers", day(20)).may_ask()
}

test "only a later sign-up that's confirmed shows that the mailbox works" {
  events = opt_in(1, "ann", "news") + [hard_bounce(5, "ann")]
  too_little = each([sign_up(6, "ann", "news")], opt_in(5, "ann", "news"), [
    imported(7, "ann", "news", confirmed_on: 6),
  ])
  expect answer(events + too_little, "ann", "news") == "bounced: hard_bounce 5"

  recovered = events + opt_in(6, "ann", "offers")
  expect answer(recovered, "ann", "offers") == "consented: sign_up 6"
  expect answer(recovered, "ann", "news") == "no_consent"
  expect answer(recovered + [hard_bounce(8, "ann")], "ann", "news") == "bounced: hard_bounce 8"
}

// A mailbox bounces on day 11, and later opts in to offers alone.
fn new_owner(name: Str) -> List<Event> { [hard_bounce(11, name)] + opt_in(21, name, "offers") }

test "a mailbox's new owner gets neither the last owner's mail, nor an unsubscribe that had ended" {
  events = each([], [unsubscribe(1, "ann", "news")]) + opt_in(2, "ann", "news") + new_owner("ann")
  expect answer(events, "ann", "news", on: 61) == "no_consent"
  expect answer(events, "ann", "offers", on: 61) == "consented: sign_up 21"
}

test "an import has to have been confirmed after the latest bounce, and a tie isn't" {
  (confirmed_on, expected) =
    each((8, "no_consent"), (11, "no_consent"), (12, "consented: import 31"))
  events = new_owner("ann") + [hard_bounce(6, "ann"), imported(31, "ann", "news", confirmed_on)]
  expect answer(events, "ann", "news", on: 61) == expected
}

test "a consent from before a bounce isn't cited even as awaited or lapsed" {
  (consent, expected) = each(
    (sign_up(11, "ann", "news"), "no_consent"),
    (imported(13, "ann", "news", confirmed_on: -200), "no_consent"),
    (imported(11, "ann", "news", confirmed_on: none), "no_consent"),
    (imported(12, "ann", "news", confirmed_on: none), "unconfirmed: import 12"),
  )
  events = [consent, hard_bounce(11, "ann")] + opt_in(13, "ann", "offers")
  expect answer(events, "ann", "news", on: each(14, 61)) == expected
}

test "a sign-up from before a bounce doesn't count, even if it's confirmed afterward" {
  events = [sign_up(10, "ann", "news"), confirm(12, "ann", 10)] + new_owner("ann")
  expect answer(events, "ann", "news", on: 61) == "no_consent"
}

test "a consent that moves is judged by its new address's bounce, and not by its old one's" {
  events = [imported(2, "old", "news", confirmed_on: 1), change_address(31, "old", to: "new")]
  left_behind = each([hard_bounce(11, "old")], new_owner("old"))
  expect answer(events + left_behind, "new", "news", on: 61) == "consented: import 2"
  expect answer(events + left_behind, "old", "news", on: 61) == "moved: change_address 31"
  expect answer(events + new_owner("new"), "new", "news", on: 61) == "no_consent"
}

test "an unsubscribe reaches a new address, even from a link in an old mail" {
  events = opt_in(1, "new", "news") + [change_address(5, "old", to: "new")]
  expect answer(events + [unsubscribe(4, "old", "*")], "new", "news")
    == "unsubscribed: unsubscribe 4"
  expect answer(events + [unsubscribe(6, "old", "*")], "new", "news")
    == "unsubscribed: unsubscribe 6"
}

test "a new address can opt in again once it's known to be the same person" {
  events = [unsubscribe(1, "old", "news"), change_address(5, "old", to: "new")]
  on = each(5, 6)
  expect answer(events + opt_in(on, "new", "news"), "new", "news") == "consented: sign_up {on}"
  expect answer(events + opt_in(each(3, 4), "new", "news"), "new", "news")
    == "unsubscribed: unsubscribe 1"
}

test "consent moves with the person, and keeps its age" {
  events =
    opt_in(1, "a", "news") + [change_address(5, "a", to: "b"), change_address(6, "b", to: "c")]
  expect answer(events, "c", "news") == "consented: sign_up 1"
  expect answer(events, "c", "news", on: 102) == "expired: sign_up 1"
  expect answer(events, "a", "news") == "moved: change_address 5"
  expect answer(events, "b", "offers") == "moved: change_address 6"
  expect not decide(events, "b", "offers", day(20)).may_ask()
}

test "a consent that a move carries expires when it would have" {
  events = opt_in(1, "a", "news") + [
    imported(4, "a", "offers", confirmed_on: 3),
    each(change_address(5, "a", to: "b"), merge(5, "a", into: "b")),
  ]
  expect decide(events, "b", "news", day(60)).expires_at == day(102)
  expect decide(events, "b", "offers", day(60)).expires_at == day(103)
}

test "a person can move back, or only change the spelling" {
  events = opt_in(1, "a", "news") + [
    change_address(5, "a", to: "b"),
    change_address(6, "b", to: "a"),
    change_address(7, "a", to: "A"),
  ]
  expect answer(events, "a", "news", on: each(6, 7)) == "consented: sign_up 1"
}

test "a bounce stays behind" {
  events = opt_in(1, "old", "news") + [hard_bounce(3, "old"), change_address(5, "old", to: "new")]
  expect answer(events, "new", "news") == "consented: sign_up 1"
  expect answer(events + [change_address(6, "new", to: "old")], "old", "news")
    == "bounced: hard_bounce 3"
}

test "an import from an old list follows the move, and never revives the old address" {
  events = [
    change_address(5, "old", to: "new"),
    imported(9, "old", "news", confirmed_on: 1),
    imported(10, "old", "offers", confirmed_on: 8),
  ]
  expect answer(events, "new", "news") == "consented: import 9"
  expect answer(events, "new", "offers") == "no_consent"
  expect answer(events, "old", each("news", "offers")) == "moved: change_address 5"
}

test "a request gives no consent, and puts no old address back in use" {
  events = [change_address(5, "old", to: "new"), request(6, each("old", "new"), "news")]
  expect answer(events, "new", "news") == "no_consent"
  expect answer(events, "old", "news") == "moved: change_address 5"
}

test "an import at an address that has changed hands goes to whoever had it at confirmed_at" {
  (confirmed_on, holder, other) = each((2, "ann", "desk"), (6, "desk", "ann"))
  events = [
    change_address(3, "desk", to: "ann"),
    change_address(5, "bob", to: "desk"),
    imported(9, "desk", "news", confirmed_on),
  ]
  expect answer(events, holder, "news") == "consented: import 9"
  expect answer(events, other, "news") == "no_consent"
}

test "people who shared a placeholder share unsubscribes, and each opts in again for themselves" {
  moves = each(
    [change_address(3, "none", to: "ann"), change_address(4, "none", to: "bob")],
    [merge(3, "none", into: "ann"), merge(4, "none", into: "bob")],
  )
  events =
    opt_in(1, "ann", "news") + moves + [unsubscribe(5, "bob", "news")] + opt_in(7, "ann", "news")
  expect answer(events, "ann", "news", on: 6) == "unsubscribed: unsubscribe 5"
  expect answer(events, "ann", "news") == "consented: sign_up 7"
  expect answer(events + each([], [merge(9, each("none", "ann"), into: "bob")]), "bob", "news")
    == "unsubscribed: unsubscribe 5"
}

test "a sign-up at an address that was given up is that address's own" {
  events = opt_in(1, "old", "news")
    + [change_address(5, "old", to: "new"), unsubscribe(6, "new", "offers")]
    + opt_in(7, "old", "offers")
  expect answer(events, "old", "offers") == "consented: sign_up 7"
  expect answer(events, "old", "news") == "no_consent"
  expect answer(events, "new", "offers") == "unsubscribed: unsubscribe 6"
}

test "the surviving contact gets the consent of both, and the mail goes out once" {
  events = opt_in(1, "a", "news") + opt_in(2, "b", "offers") + [merge(5, "a", into: "b")]
  expect answer(events, "b", "news") == "consented: sign_up 1"
  expect answer(events, "b", "offers") == "consented: sign_up 2"
  expect answer(events, "a", "news") == "moved: merge 5"
}

test "a merge never overrides an unsubscribe, on either side, even with a newer consent" {
  (left, stayed) = each(("a", "b"), ("b", "a"))
  events =
    [unsubscribe(3, left, "news"), merge(9, "a", into: "b")] + opt_in(each(1, 5), stayed, "news")
  expect answer(events, "b", "news") == "unsubscribed: unsubscribe 3"
  expect answer(events + opt_in(10, "b", "news"), "b", "news") == "consented: sign_up 10"
}

test "a merge doesn't bring back unsubscribes that the person had ended" {
  events = [unsubscribe(1, "a", "news"), unsubscribe(2, "b", "news"), merge(9, "a", into: "b")]
    + opt_in(3, "a", "news")
    + opt_in(5, "b", "news")
  expect answer(events, "b", "news") == "consented: sign_up 5"
}

test "a merge of one old address into another leaves both contacts where they are" {
  events = opt_in(1, "a", "news")
    + [change_address(3, "a", to: "b"), change_address(4, "c", to: "d"), merge(5, "a", into: "c")]
  expect answer(events, "d", "news") == "no_consent"
  expect answer(events, "b", "news") == "consented: sign_up 1"
  expect answer(events, "c", "news") == "moved: change_address 4"
}

test "a second merge of a placeholder doesn't give my consent to somebody else" {
  events = opt_in(1, "ann", "*") + [merge(6, "none", into: "ann"), merge(7, "none", into: "bob")]
  expect answer(events, "ann", "news") == "consented: sign_up 1"
  expect answer(events, "bob", "news") == "no_consent"
  expect answer(events, "none", "news") == "moved: merge 6"
}

test "a merge of an address that was given up shares unsubscribes, and no consent" {
  events = [
    unsubscribe(2, "ann", "news"),
    imported(4, "bob", "*", confirmed_on: 3),
    change_address(6, "old", to: "ann"),
    merge(7, "old", into: "bob"),
  ]
  expect answer(events, each("ann", "bob"), "news") == "unsubscribed: unsubscribe 2"
  expect answer(events, "ann", "offers") == "no_consent"
  expect answer(events, "bob", "offers") == "consented: import 4"
  expect answer(events, "old", each("news", "offers")) == "moved: change_address 6"
}

test "an old address may name a merge's survivor, and can be merged once it's in use again" {
  events = [
    imported(2, "duplicate", "news", confirmed_on: 1),
    change_address(3, "old", to: "new"),
    merge(4, "duplicate", into: "old"),
    merge(13, "old", into: "o'brien"),
  ] + opt_in(11, "old", "news")
  expect answer(events, "duplicate", "news") == "moved: merge 4"
  expect answer(events, "new", "news") == "consented: import 2"
  expect answer(events, "o'brien", "news") == "consented: sign_up 11"
  expect answer(events, "old", "news") == "moved: merge 13"
}

test "merging the same two again changes nothing" {
  events = opt_in(1, "a", "news") + [merge(5, "a", into: "b"), merge(6, "b", into: "a")]
  expect answer(events, "b", "news") == "consented: sign_up 1"
}

test "merging an address that's in use again leaves its earlier holder alone" {
  events = opt_in(1, "a", "news")
    + [change_address(3, "a", to: "b"), merge(9, "a", into: "c")]
    + opt_in(5, "a", "offers")
  expect answer(events, "b", "news") == "consented: sign_up 1"
  expect answer(events, "c", "news") == "no_consent"
  expect answer(events, "c", "offers") == "consented: sign_up 5"
}

test "a merge follows the person, and not an address that somebody else has since taken" {
  events = opt_in(1, "duplicate", "news") + [
    change_address(3, "first", to: "second"),
    change_address(4, "second", to: "third"),
    change_address(5, "stranger", to: "second"),
    merge(6, "duplicate", into: "first"),
  ]
  expect answer(events, "third", "news") == "consented: sign_up 1"
  expect answer(events, "second", "news") == "no_consent"
}

test "merging an old address again doesn't end an unsubscribe with an opt-in that was made there" {
  events = [
    change_address(1, "old", to: "new"),
    unsubscribe(2, "new", "news"),
    merge(9, "old", into: "new"),
  ] + opt_in(3, "old", "news")
  expect answer(events, "new", "news", on: each(8, 9)) == "unsubscribed: unsubscribe 2"
  expect answer(events + opt_in(10, "new", "news"), "new", "news") == "consented: sign_up 10"
}

test "a merge doesn't end an unsubscribe just because both contacts once had the same address" {
  events = [
    change_address(1, "desk", to: "ann"),
    change_address(2, "desk", to: "bob"),
    unsubscribe(3, "ann", "news"),
    merge(9, "bob", into: "ann"),
  ] + opt_in(4, "bob", "news")
  expect answer(events, "ann", "news", on: each(8, 9)) == "unsubscribed: unsubscribe 3"
}

test "a link in an old mail may be mine, so the address's next holder can't opt in for me" {
  events = [change_address(1, "old", to: "new"), unsubscribe(4, "old", "news")]
    + opt_in(2, "old", "news")
    + opt_in(5, "old", "news")
    + [merge(9, "old", into: "new")]
  expect answer(events, "old", "news", on: 8) == "consented: sign_up 5"
  expect answer(events, "new", "news", on: each(8, 9)) == "unsubscribed: unsubscribe 4"
  expect answer(events + opt_in(7, "new", "news"), "new", "news") == "consented: sign_up 7"
}

test "merging an old address again doesn't bring back an unsubscribe that only I could make" {
  (on, left_at, back_at, expected) = each(
    (1, "old", "old", "consented: sign_up 2"),
    (4, "new", "new", "consented: sign_up 5"),
    (4, "old", "new", "unsubscribed: unsubscribe 4"),  // It could be the next holder's.
  )
  (duplicate, survivor) = each(("old", "new"), ("new", "old"))
  events = [unsubscribe(on, left_at, "news"), change_address(3, "old", to: "new")]
    + opt_in(on + 1, back_at, "news")
    + opt_in(7, "old", "offers")
    + [merge(9, duplicate, into: survivor)]
  expect answer(events, survivor, "news") == expected
}

test "an opt-in that ties with a change of address goes along only if it sorts first" {
  (id, holder, other, reason) =
    each(("a", "old", "new", "unsubscribed: unsubscribe 1"), ("z", "new", "old", "moved: z"))
  events = [unsubscribe(1, "old", "news"), with_id(id, change_address(3, "old", to: "new"))]
    + opt_in(3, "old", "news")
  expect answer(events, holder, "news") == "consented: sign_up 3"
  expect answer(events, other, "news") == reason
}

test "moves at the same instant go by the text order of their ids" {
  events = opt_in(1, "a", "news") + [
    with_id("9", change_address(5, "a", to: "b")),
    with_id("10", change_address(5, "a", to: "c")),
  ]
  expect answer(events, "c", "news") == "consented: sign_up 1"
  expect answer(events, "b", "news") == "no_consent"
  expect answer(events, "a", "news") == "moved: 9"
}

test "of two events at the same instant, the one whose id is last as text is cited" {
  (event, reason) = each(
    (imported(5, "ann", "news", confirmed_on: 5), "consented"),
    (unsubscribe(5, "ann", "news"), "unsubscribed"),
    (hard_bounce(5, "ann"), "bounced"),
  )
  expect answer([with_id("9", event), with_id("10", event)], "ann", "news") == "{reason}: 9"
}

// Somebody has moved from a to b. On day 5, a signs up anew, with the id "sign_up 5".
fn reused_address() -> List<Event> {
  opt_in(1, "a", "news") + [change_address(3, "a", to: "b")] + opt_in(5, "a", "offers")
}

test "a merge that ties with a sign-up at an old address, and sorts first, moves nothing" {
  events = reused_address() + [with_id("sign_up 40", merge(5, "a", into: "c"))]
  expect answer(events, "a", "offers") == "consented: sign_up 5"
  expect answer(events, "b", "news") == "consented: sign_up 1"
  expect answer(events, "c", "news") == "no_consent"
  expect answer(events, "c", "offers") == "no_consent"
}

test "a merge that ties with a sign-up at an old address, and sorts last, means the new holder" {
  events = reused_address() + [with_id("sign_up 6", merge(5, "a", into: "c"))]
  expect answer(events, "a", "offers") == "moved: sign_up 6"
  expect answer(events, "b", "news") == "consented: sign_up 1"
  expect answer(events, "c", "news") == "no_consent"
  expect answer(events, "c", "offers") == "consented: sign_up 5"
}

test "the ids also decide such a tie if the old address names the survivor" {
  (id, survivor, other) = each(("sign_up 40", "b", "a"), ("sign_up 6", "a", "b"))
  events = reused_address() + opt_in(2, "c", "*") + [with_id(id, merge(5, "c", into: "a"))]
  expect answer(events, survivor, "*") == "consented: sign_up 2"
  expect answer(events, other, "*") == "no_consent"
}

// In these, a move's id sorts before a sign-up's unless the test gives it another.
test "a sign-up just after its address is merged doesn't end the survivor's unsubscribe" {
  events = [
    change_address(1, "desk", to: "ann"),
    change_address(2, "bob", to: "desk"),
    unsubscribe(3, "ann", "news"),
    each(merge(5, "desk", into: "ann"), change_address(5, "desk", to: "ann")),
  ] + opt_in(5, "desk", "news")
  expect answer(events, "ann", "news") == "unsubscribed: unsubscribe 3"
  expect answer(events, "desk", "news") == "consented: sign_up 5"
}

test "a sign-up at the instant that an address is handed over is its new holder's" {
  events = [
    with_id("10", change_address(5, "desk", to: "ann")),
    with_id("11", change_address(5, "bob", to: "desk")),
  ] + opt_in(5, "desk", "news")
  expect answer(events, "desk", "news") == "consented: sign_up 5"
  expect answer(events, "ann", "news") == "no_consent"
}

test "I can change address and then come back to a list at one instant, but not the other way" {
  (id, expected) = each(("a", "consented: sign_up 5"), ("z", "unsubscribed: unsubscribe 1"))
  events = [unsubscribe(1, "ann", "news"), with_id(id, change_address(5, "ann", to: "anna"))]
  expect answer(events + opt_in(5, "anna", "news"), "anna", "news") == expected
}

test "an import goes with a move at its confirmed_at, whatever their ids" {
  events = [
    with_id(each("a", "z"), change_address(5, "cy", to: "di")),
    imported(5, "cy", "news", confirmed_on: 5),
  ]
  expect answer(events, "di", "news") == "consented: import 5"
  expect answer(events, "cy", "news").starts_with("moved")
}

test "a merge doesn't override the unsubscribe of somebody who came by an import" {
  events = [
    change_address(1, "desk", to: "ann"),
    imported(3, "desk", "*", confirmed_on: 2),
    with_id("exit", unsubscribe(each(4, 6), "desk", "news")),
    change_address(5, "desk", to: "bob"),
    each(merge(9, "ann", into: "bob"), change_address(9, "ann", to: "bob")),
  ] + opt_in(7, "ann", "news")
  expect answer(events, "bob", "news") == "unsubscribed: exit"
  expect answer(events + opt_in(8, "bob", "news"), "bob", "news") == "consented: sign_up 8"
}

// Ann has moved from desk, somebody has left there, and she has opted in again on day 5.
fn left_at_desk() -> List<Event> {
  [change_address(1, "desk", to: "ann"), unsubscribe(2, "desk", "news")] + opt_in(5, "ann", "news")
}

test "whoever has a given-up address next has to end an unsubscribe there themselves" {
  taking = each(opt_in(3, "desk", "offers"), [change_address(3, "bob", to: "desk")])
  joining = each(merge(9, "ann", into: "desk"), change_address(9, "ann", to: "desk"))
  events = left_at_desk() + taking + [joining]
  expect answer(events, "desk", "news") == "unsubscribed: unsubscribe 2"
  expect answer(events + opt_in(7, "desk", "news"), "desk", "news") == "consented: sign_up 7"
}

test "I keep my yes if I leave by an old link, opt in again and move back" {
  events = left_at_desk() + each(
    [change_address(9, "ann", to: "desk")],
    [change_address(8, "ann", to: "anna"), change_address(9, "anna", to: "desk")],
    [merge(8, "other", into: "ann"), change_address(9, "ann", to: "desk")],
    [change_address(8, "other", to: "ann"), change_address(9, "ann", to: "desk")],
  )
  expect answer(events, "desk", "news") == "consented: sign_up 5"
}

test "moving to the address doesn't let me off by another's opt-in, or by one from before we met" {
  moves = each(
    [merge(7, "ann", into: "bob"), change_address(9, "bob", to: "desk")],
    opt_in(3, "bob", "news")
      + [change_address(8, "bob", to: "desk"), merge(9, "ann", into: "desk")],
  )
  expect answer(left_at_desk() + moves, "desk", "news") == "unsubscribed: unsubscribe 2"
}

test "an unsubscribe at a given-up address doesn't bind the holder after the next" {
  events = left_at_desk() + [
    change_address(3, "desk", to: "bob"),
    change_address(4, "desk", to: "cy"),
    merge(9, "ann", into: "cy"),
  ]
  expect answer(events, "cy", "news") == "consented: sign_up 5"
}

test "ids say whether an address was given up yet, for an unsubscribe at the same instant" {
  (id, expected) = each(("a", "consented: sign_up 5"), ("z", "unsubscribed: z"))
  events = opt_in(5, "ann", "news") + [
    change_address(1, "desk", to: "ann"),
    with_id(id, unsubscribe(1, "desk", "news")),
    change_address(3, "bob", to: "desk"),
    merge(9, "ann", into: "desk"),
  ]
  expect answer(events, "desk", "news") == expected
}
