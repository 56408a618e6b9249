// When a team may ask somebody to sign up, under a policy that has `asking`.
import ./decisions { Decision }
import ./events { Event }
import ./history { History }
import ./policy { Asking }
import ./samples {
  address, day, hard_bounce, imported, opt_in, sample_policy, sign_up, topic, unsubscribe,
}
import ./snapshot { Snapshot }

const usual = Asking { wait_days: 14, max_unanswered: 2, renew_within_days: 30 }

// Decides for Ann.
fn decide(events: [Event], path: Str, at: Moment, asking: Asking? = usual) -> Decision {
  history = History(sample_policy(asking), events)
  Snapshot(history, at).decide(address("ann"), topic(path))
}

test "a yes allows asking from exactly renew_within_days before it expires" {
  events = [imported(130, "ann", "news", confirmed_on: 130)]
  expect not decide(events, "news", day(200) - 1us).may_ask()

  decision = decide(events, "news", each(day(200), day(230) - 1us))
  expect decision.may_send() and decision.may_ask() and decision.expires_at == day(230)
}

test "there are no renewals without asking, or within 0 days" {
  events = [imported(130, "ann", "news", confirmed_on: 130)]
  last_moment = day(230) - 1us
  expect not decide(events, "news", last_moment, none).may_ask()
  expect not decide(events, "news", last_moment, Asking { ..usual, renew_within_days: 0 }).may_ask()
}

test "a renewal waits for a sign-up only if it counts there, and can still be confirmed" {
  (form, may_ask) = each(
    (sign_up(198, "ann", "*"), false),
    (sign_up(193, "ann", "*"), true),
    (sign_up(198, "ann", "news/weekly"), true),
    (sign_up(198, "bob", "news"), true),
  )
  events = [imported(110, "ann", "news", confirmed_on: 110), form]
  expect decide(events, "news", day(200)).may_ask() == may_ask
}

test "a renewal doesn't wait for a sign-up from before an unsubscribe or a bounce" {
  events = [sign_up(195, "ann", "*"), each(unsubscribe(196, "ann", "*"), hard_bounce(196, "ann"))]
  expect decide(events + opt_in(197, "ann", "*"), "offers/partners", day(200)).may_ask()
}

test "a renewal goes by the consent that lasts longest" {
  events = [imported(60, "ann", "news/alerts", confirmed_on: 50)] + opt_in(110, "ann", "*")
  expect not decide(events, "news/alerts", day(200)).may_ask()
  expect decide(events + [unsubscribe(70, "ann", "news")], "news/alerts", day(200)).may_ask()
}
