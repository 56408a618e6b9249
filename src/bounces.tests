// What a hard bounce stops, and which consents count once it has ended.
import ./samples {
  answer, change_address, confirm, day, decide, hard_bounce, imported, opt_in, sign_up, soft_bounce,
  unsubscribe,
}

// A mailbox bounces on day 11, and later opts in to offers alone.
fn new_owner(name: Str) -> List<Event> { [hard_bounce(11, name)] + opt_in(21, name, "offers") }

test "a hard bounce stops all mail and all asking, and a soft one doesn't" {
  events = opt_in(1, "ann", "news") + [soft_bounce(3, "ann"), hard_bounce(5, "ann")]
  expect answer(events, "ann", "news", on: 4) == "consented: sign_up 1"
  expect answer(events, "ann", each("news", "offers")) == "bounced: hard_bounce 5"
  expect not decide(events, "ann", "offers", day(20)).may_ask()
}

test "only a later sign-up that's confirmed shows that the mailbox works" {
  events = opt_in(1, "ann", "news") + [hard_bounce(5, "ann")]
  too_little = each([sign_up(6, "ann", "news")], opt_in(5, "ann", "news"), [
    imported(7, "ann", "news", confirmed_on: 6),
  ])
  expect answer(events + too_little, "ann", "news") == "bounced: hard_bounce 5"

  recovered = events + opt_in(6, "ann", "offers")
  expect answer(recovered, "ann", "offers") == "consented: sign_up 6"
  expect answer(recovered, "ann", "news") == "no_consent"
  expect answer(recovered + [hard_bounce(8, "ann")], "ann", "news") == "bounced: hard_bounce 8"
}

test "a mailbox's new owner gets neither the last owner's mail, nor an unsubscribe that had ended" {
  events = each([], [unsubscribe(1, "ann", "news")]) + opt_in(2, "ann", "news") + new_owner("ann")
  expect answer(events, "ann", "news", on: 61) == "no_consent"
  expect answer(events, "ann", "offers", on: 61) == "consented: sign_up 21"
}

test "an import has to have been confirmed after the latest bounce, and a tie isn't" {
  (confirmed_on, expected) =
    each((8, "no_consent"), (11, "no_consent"), (12, "consented: import 31"))
  events = new_owner("ann") + [hard_bounce(6, "ann"), imported(31, "ann", "news", confirmed_on)]
  expect answer(events, "ann", "news", on: 61) == expected
}

test "a consent from before a bounce isn't cited even as awaited or lapsed" {
  (consent, expected) = each(
    (sign_up(11, "ann", "news"), "no_consent"),
    (imported(13, "ann", "news", confirmed_on: -200), "no_consent"),
    (imported(11, "ann", "news", confirmed_on: none), "no_consent"),
    (imported(12, "ann", "news", confirmed_on: none), "unconfirmed: import 12"),
  )
  events = [consent, hard_bounce(11, "ann")] + opt_in(13, "ann", "offers")
  expect answer(events, "ann", "news", on: each(14, 61)) == expected
}

test "a sign-up from before a bounce doesn't count, even if it's confirmed afterward" {
  events = [sign_up(10, "ann", "news"), confirm(12, "ann", 10)] + new_owner("ann")
  expect answer(events, "ann", "news", on: 61) == "no_consent"
}

test "a consent that moves is judged by its new address's bounce, and not by its old one's" {
  events = [imported(2, "old", "news", confirmed_on: 1), change_address(31, "old", to: "new")]
  left_behind = each([hard_bounce(11, "old")], new_owner("old"))
  expect answer(events + left_behind, "new", "news", on: 61) == "consented: import 2"
  expect answer(events + left_behind, "old", "news", on: 61) == "moved: change_address 31"
  expect answer(events + new_owner("new"), "new", "news", on: 61) == "no_consent"
}

test "a bounce stays behind" {
  events = opt_in(1, "old", "news") + [hard_bounce(3, "old"), change_address(5, "old", to: "new")]
  expect answer(events, "new", "news") == "consented: sign_up 1"
  expect answer(events + [change_address(6, "new", to: "old")], "old", "news")
    == "bounced: hard_bounce 3"
}
