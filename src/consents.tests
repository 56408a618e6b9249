// What a sign-up or an import covers, when it counts, and how long it lasts.
import ./samples {
  answer, confirm, day, decide, hard_bounce, imported, opt_in, sign_up, soft_bounce, unsubscribe,
  usual_asking,
}

test "consent covers what's beneath its topic, and nothing else" {
  events = opt_in(1, "ann", "offers/partners")
  expect answer(events, "ann", "offers/partners/travel") == "consented: sign_up 1"
  expect answer(events, "ann", each("offers", "news", "*")) == "no_consent"
  expect answer(events, "bob", "offers/partners") == "no_consent"
}

test "a sign-up lapses unless it's confirmed in time" {
  form = sign_up(1, "ann", "news")
  expect answer([form], "ann", "news", on: 7) == "awaiting_confirmation: sign_up 1"
  expect answer([form], "ann", "news", on: 8) == "unconfirmed: sign_up 1"
  expect answer([form, confirm(each(1, 7), "ann", 1)], "ann", "news") == "consented: sign_up 1"
  expect answer([form, confirm(each(0, 8), "ann", 1)], "ann", "news") == "unconfirmed: sign_up 1"
}

test "consent expires exactly a lifetime after its first confirmation" {
  events = opt_in(1, "ann", "news") + [confirm(5, "ann", 1)]
  expect decide(events, "ann", "news", day(102) - 1us).may_send()
  expect answer(events, "ann", "news", on: 102) == "expired: sign_up 1"
  expect decide(events, "ann", "news", day(102)).may_ask()
}

test "the shorter of the two topics' lifetimes applies" {
  broad = opt_in(1, "ann", "*")
  expect answer(broad, "ann", "offers", on: 32) == "consented: sign_up 1"
  expect answer(broad, "ann", "offers/partners", on: 32) == "expired: sign_up 1"
  expect answer(broad, "ann", "news/alerts", on: 102) == "expired: sign_up 1"
  expect answer(opt_in(1, "ann", "news/alerts"), "ann", "news/alerts", on: 102)
    == "consented: sign_up 1"
}

test "a new sign-up renews consent only once it's confirmed" {
  events = opt_in(1, "ann", "news") + [sign_up(100, "ann", "news"), confirm(104, "ann", 100)]
  expect answer(events, "ann", "news", on: 101) == "consented: sign_up 1"
  expect answer(events, "ann", "news", on: 103) == "awaiting_confirmation: sign_up 100"
  expect answer(events, "ann", "news", on: 104) == "consented: sign_up 100"
}

test "a yes says when it expires, and a no doesn't" {
  events = opt_in(1, "ann", "*")
  expect decide(events, "ann", "news", day(101)).expires_at == day(102)
  expect decide(events, "ann", "offers/partners", day(2)).expires_at == day(32)
  expect decide(events, "ann", "news", day(each(1, 102))).expires_at is none
}

test "a yes lasts as long as any consent that counts, and not just the cited one" {
  (between, expires_on) = each(
    (soft_bounce(25, "ann"), 210),
    (hard_bounce(25, "ann"), 131),
    (unsubscribe(25, "ann", "news/alerts"), 131),
  )
  events = [imported(20, "ann", "news/alerts", confirmed_on: 10), between] + opt_in(30, "ann", "*")
  decision = decide(events, "ann", "news/alerts", day(40))
  expect decision.event == sign_up(30, "ann", "*") and decision.expires_at == day(expires_on)
}

test "an imported consent counts from the import, and ages from its confirmation" {
  events = [imported(10, "ann", "news", confirmed_on: -50)]
  expect answer(events, "ann", "news", on: 9) == "no_consent"
  expect answer(events, "ann", "news", on: 49) == "consented: import 10"
  expect answer(events, "ann", "news", on: 50) == "expired: import 10"
}

test "an import with no confirmation only allows asking" {
  events = [imported(20, "ann", "news", confirmed_on: none)]
  expect answer(events, "ann", "news") == "unconfirmed: import 20"
  expect decide(events, "ann", "news", day(20)).may_ask()
}

test "a slow confirmation starts the lifetime, and a later unsubscribe doesn't shorten it yet" {
  events = [sign_up(10, "flo", "news"), confirm(16, "flo", 10), unsubscribe(111, "flo", "news")]
  decision = decide(events, "flo", "news", day(110), usual_asking)
  expect decision.may_send() and decision.may_ask() and decision.expires_at == day(116)
}
