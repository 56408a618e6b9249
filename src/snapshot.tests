import ./samples { answer, confirm, day, decide, opt_in, sign_up }

test "a yes cites the sign-up and its confirmation" {
  decision = decide(opt_in(1, "ann", "news"), "ann", "news", day(2))
  expect decision.may_send() and not decision.may_ask()
  expect decision.event == sign_up(1, "ann", "news")
    and decision.confirmation == confirm(2, "ann", 1)
}

test "later events don't count" {
  events = opt_in(1, "ann", "news")
  expect answer(events, "ann", "news", on: 0) == "no_consent"
  expect answer(events, "ann", "news", on: 1) == "awaiting_confirmation: sign_up 1"
}

expect answer([], "ann", "sport") fails UnknownTopic { .. }
