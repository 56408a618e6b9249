// When a team may ask somebody to sign up, under a policy that has `asking`.
import ./decisions { Decision }
import ./events { Event }
import ./policy { Asking }
import ./samples {
  change_address, confirm, day, decide, hard_bounce, imported, merge, opt_in, request, sign_up,
  unsubscribe, usual_asking, with_id,
}

fn for_ann(events: [Event], path: Str, at: Moment, asking: Asking? = usual_asking) -> Decision {
  decide(events, "ann", path, at, asking)
}

test "a yes allows asking from exactly renew_within_days before it expires" {
  events = [imported(130, "ann", "news", confirmed_on: 130)]
  expect not for_ann(events, "news", day(200) - 1us).may_ask()

  decision = for_ann(events, "news", each(day(200), day(230) - 1us))
  expect decision.may_send() and decision.may_ask() and decision.expires_at == day(230)
}

test "there are no renewals without asking, or within 0 days" {
  events = [imported(130, "ann", "news", confirmed_on: 130)]
  last_moment = day(230) - 1us
  expect not for_ann(events, "news", last_moment, none).may_ask()
  expect not for_ann(events, "news", last_moment, Asking { ..usual_asking, renew_within_days: 0 })
    .may_ask()
}

test "a renewal waits for a sign-up only if it counts there, and can still be confirmed" {
  (form, may_ask) = each(
    (sign_up(198, "ann", "*"), false),
    (sign_up(193, "ann", "*"), true),
    (sign_up(198, "ann", "news/weekly"), true),
    (sign_up(198, "bob", "news"), true),
  )
  events = [imported(110, "ann", "news", confirmed_on: 110), form]
  expect for_ann(events, "news", day(200)).may_ask() == may_ask
}

test "a renewal doesn't wait for a sign-up from before an unsubscribe or a bounce" {
  events = [sign_up(195, "ann", "*"), each(unsubscribe(196, "ann", "*"), hard_bounce(196, "ann"))]
  expect for_ann(events + opt_in(197, "ann", "*"), "offers/partners", day(200)).may_ask()
}

test "a renewal goes by the consent that lasts longest" {
  events = [imported(60, "ann", "news/alerts", confirmed_on: 50)] + opt_in(110, "ann", "*")
  expect not for_ann(events, "news/alerts", day(200)).may_ask()
  expect for_ann(events + [unsubscribe(70, "ann", "news")], "news/alerts", day(200)).may_ask()
}

test "a renewal covers a narrower topic that I had left" {
  events = opt_in(110, "ann", "news") + [unsubscribe(120, "ann", "news/weekly")]
  expect for_ann(events, "news", day(200)).may_ask()
  expect for_ann(events, "news/weekly", day(200)).reason == :unsubscribed
  expect for_ann(events + opt_in(200, "ann", "news"), "news/weekly", day(201)).may_send()
}

// Returns "ask" or "don't ask", or else what holds Ann back and the id of the request behind it.
fn advice(events: [Event], path: Str, asking: Asking? = usual_asking) -> Text {
  decision = for_ann(events, path, day(200), asking)
  if decision.may_ask() { return "ask" }
  held_back = decision.held_back else return "don't ask"
  cited = decision.request else panic("whatever holds somebody back cites a request")
  "{held_back.name}: {cited.id}"
}

test "a request on any topic holds me back for exactly wait_days" {
  events = [request(186, "ann", each("news", "offers")), request(201, "ann", "news")]
  expect advice(events, "news") == "ask"

  decision = for_ann(events, each("news", "news/weekly"), day(200) - 1us)
  expect not decision.may_ask() and decision.held_back == :too_soon
  expect decision.request == events[0] and decision.wait_until == day(200)
}

test "a request holds back a renewal, even once it's answered" {
  events = [request(190, "ann", "offers")] + opt_in(191, "ann", "offers")
  expect advice(events, "offers/partners") == "too_soon: request 190"
}

test "the wait reaches all my addresses, and nobody else's" {
  asked = request(190, "old", "news")
  move = each(change_address(180, "old", to: "ann"), merge(195, "old", into: "ann"))
  expect advice([asked], "news") == "ask"
  expect advice([asked, move], "news") == "too_soon: request 190"
}

test "without asking, requests hold nobody back" {
  expect advice([request(198, "ann", "*"), request(199, "ann", "*")], "news", none) == "ask"
}

test "nobody is said to be held back who couldn't be asked anyway" {
  obstacle = each(
    unsubscribe(196, "ann", "*"),
    hard_bounce(195, "ann"),
    change_address(190, "ann", to: "anna"),
    sign_up(198, "ann", "news"),
    imported(131, "ann", "news", confirmed_on: 131),
  )
  events = [request(194, "ann", each("news", "offers")), request(195, "ann", "news"), obstacle]
  expect advice(events, "news") == "don't ask"
}

// Ann is asked about all mail, on days 10 and 30.
fn asked_twice() -> List<Event> { [request(10, "ann", "*"), request(30, "ann", "*")] }

test "unanswered requests count for their topic and beneath it, and come before the wait" {
  events = [
    request(10, "ann", "*"),
    request(40, "ann", "news/weekly"),
    request(195, "ann", "offers/partners"),
  ]
  expect advice(events, each("news", "offers")) == "too_soon: request 195"
  expect advice(events, "news/weekly") == "too_many: request 40"
  expect for_ann(events, "news/weekly", day(200)).wait_until is none
}

test "unanswered requests never age out" {
  expect for_ann(asked_twice(), "news", day(1_000_000)).held_back == :too_many
}

test "a sign-up answers requests only on the topics that it covers, even once it has expired" {
  events = asked_twice() + opt_in(31, "ann", "news")
  expect advice(events, each("news", "news/weekly")) == "ask"
  expect advice(events, each("offers", "*")) == "too_many: request 30"
}

test "neither an import nor an unconfirmed sign-up answers a request" {
  consent = each(imported(120, "ann", "news", confirmed_on: 110), sign_up(40, "ann", "news"))
  expect advice(asked_twice() + [consent], "news") == "too_many: request 30"
}

test "it's the sign-up that has to follow the request, and a tie doesn't" {
  on = each(9, 10)
  events = [request(10, "ann", "news"), sign_up(on, "ann", "news"), confirm(11, "ann", on)]
  expect advice(events, "news", Asking { ..usual_asking, max_unanswered: 1 })
    == "too_many: request 10"
}

test "a sign-up that a bounce rules out no longer answers anything" {
  events =
    asked_twice() + opt_in(31, "ann", "*") + [hard_bounce(40, "ann")] + opt_in(50, "ann", "offers")
  expect advice(events, "news") == "too_many: request 30"
  expect advice(events, "offers") == "ask"
}

test "requests add up across my addresses, from before and after they were joined" {
  events = [
    request(10, "duplicate", "news"),
    merge(20, "duplicate", into: "old"),
    change_address(30, "old", to: "ann"),
    request(40, "old", "news"),
  ]
  expect advice(events, "news") == "too_many: request 40"
}

test "a sign-up answers requests only at the address that holds it" {
  events = asked_twice() + opt_in(31, "old", "news")
  expect advice(events + [change_address(50, "old", to: "ann")], "news") == "ask"
  expect advice(events + [change_address(5, "old", to: "ann")], "news") == "too_many: request 30"
}

test "of two requests at the same instant, the one whose id is last as text is cited" {
  events = [
    with_id("9", request(195, "ann", each("*", "news"))),
    with_id("10", request(195, "ann", each("*", "news"))),
  ]
  expect advice(events, "news") == "too_many: 9"
  expect advice(events, "news", Asking { ..usual_asking, max_unanswered: 3 }) == "too_soon: 9"
}

test "a request that's supplied twice counts once" {
  expect advice([request(10, "ann", "*"), request(10, "ann", "*")], "news") == "ask"
}
