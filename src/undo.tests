// What the answers are once a merge or a change of address has been undone.
import ./decisions { HeldBack }
import ./events { Event }
import ./policy { Asking }
import ./samples {
  answer, change_address, day, decide, hard_bounce, history_of, imported, merge, opt_in, request,
  summary, undo, unsubscribe, usual_asking, with_id,
}

// Returns each listed address's name and reason, and the id of the event that's cited.
fn answers(events: [Event], path: Str = "news", at: Moment = day(200)) -> List<Text> {
  history_of(events).addresses(at).map(listed => {
    name = "{listed}".replace("@example.com", "")
    "{name} {summary(decide(events, name, path, at))}"
  })
}

fn anns_consent() -> Event { imported(150, "ann", "news", confirmed_on: 150) }

// Runs the test once for each kind of move.
fn ann_to_bob() -> Event {
  each(change_address(160, "ann", to: "bob"), merge(160, "ann", into: "bob"))
}

test "a typo is mended by an undo and the right move, in either order" {
  typo = change_address(160, "ann", to: "anan")
  mending = [typo, undo(each(161, 170), typo), change_address(162, "ann", to: "anna")]
  expect answers(opt_in(150, "ann", "news") + mending)
    == ["ann moved: change_address 162", "anna consented: sign_up 150"]
}

test "two contacts whose merge is undone each have just their own consent" {
  mistake = merge(130, "ann", into: "bob")
  events = opt_in(140, "bob", "offers")
    + [imported(120, "ann", "news", confirmed_on: 120), mistake, undo(150, mistake)]
  expect answers(events, "news") == ["ann consented: import 120", "bob no_consent"]
  expect answers(events, "offers") == ["ann no_consent", "bob consented: sign_up 140"]
}

test "an undo counts from exactly its own time" {
  move = ann_to_bob()
  events = [anns_consent(), move, undo(200, move)]
  expect answers(events, at: day(200) - 1us)
    == ["ann moved: {move.id}", "bob consented: import 150"]
  expect answers(events, at: day(200)) == ["ann consented: import 150"]
}

test "an undo at the same instant as its move undoes it, whatever their ids" {
  move = ann_to_bob()
  events = [anns_consent(), move, with_id(each("a", "z"), undo(160, move))]
  expect answers(events, at: day(each(160, 200))) == ["ann consented: import 150"]
}

test "later moves go ahead without the undone one, however often it's undone" {
  move = ann_to_bob()
  events = [anns_consent(), move, change_address(165, "bob", to: "rob"), undo(170, move)]
  expect answers(events)
    == ["ann consented: import 150", "bob moved: change_address 165", "rob no_consent"]
  expect answers(events + [undo(171, move)]) == answers(events)
}

test "a later merge into an address that's mine again reaches me" {
  move = ann_to_bob()
  events = opt_in(150, "cy", "news") + [move, merge(165, "cy", into: "ann"), undo(170, move)]
  expect answers(events) == ["ann consented: sign_up 150", "cy moved: merge 165"]
}

test "an undone move can be recorded again" {
  move = ann_to_bob()
  expect answers([anns_consent(), move, undo(170, move), merge(180, "ann", into: "bob")])
    == ["ann moved: merge 180", "bob consented: import 150"]
}

test "an undo doesn't keep its own address on the list" {
  move = ann_to_bob()
  expect answers([move, undo(170, move)]).is_empty()
}

test "an unsubscribe stops both, from before the move up to the instant of its undo" {
  move = ann_to_bob()
  events = opt_in(150, "bob", "news") + [anns_consent(), move, undo(170, move)]
  on = each(155, 165, 170)
  expect answers(events + [with_id(each("a", "z"), unsubscribe(on, each("ann", "bob"), "*"))])
    .all(answer => answer.contains(" unsubscribed: "))
}

test "an unsubscribe after the first undo stays with whoever made it" {
  move = ann_to_bob()
  events = opt_in(150, "bob", "news") + [anns_consent(), move, undo(170, move), undo(180, move)]
  on = each(171, 175, 185)
  expect answers(events + [unsubscribe(on, "ann", "*")])
    == ["ann unsubscribed: unsubscribe {on}", "bob consented: sign_up 150"]
  expect answers(events + [unsubscribe(on, "bob", "*")])
    == ["ann consented: import 150", "bob unsubscribed: unsubscribe {on}"]
}

test "an unsubscribe is still shared if another move joins the two" {
  on = each(165, 175)
  move = ann_to_bob()
  events = [anns_consent(), move, unsubscribe(on, "bob", "*"), undo(170, move)]
  expect answers(events + [merge(each(155, 168, 180), "bob", into: "ann")])[0]
    == "ann unsubscribed: unsubscribe {on}"
}

test "a stranger's unsubscribe follows me on, until I opt in after the move that brought it" {
  move = ann_to_bob()
  events = [
    unsubscribe(140, "bob", "*"),
    move,
    undo(170, move),
    change_address(180, "ann", to: "anna"),
  ]
  expect answers(events + opt_in(155, "ann", "news"))[1] == "anna unsubscribed: unsubscribe 140"

  (on, name) = each((165, "ann"), (175, "ann"), (185, "anna"))
  expect answers(events + opt_in(on, name, "news"))[1..]
    == ["anna consented: sign_up {on}", "bob unsubscribed: unsubscribe 140"]
}

test "my unsubscribe stands again if only the other's opt-in ended it" {
  move = ann_to_bob()
  events = [anns_consent(), unsubscribe(155, "ann", "news"), move, undo(170, move)]
  expect answers(opt_in(165, "bob", "news") + events)
    == ["ann unsubscribed: unsubscribe 155", "bob consented: sign_up 165"]
}

test "a typo that bounced stays on the list, with its bounce" {
  move = ann_to_bob()
  expect answers([anns_consent(), move, hard_bounce(165, "bob"), undo(170, move)])
    == ["ann consented: import 150", "bob bounced: hard_bounce 165"]
}

test "a request after the undo holds back just the one who was asked" {
  move = ann_to_bob()
  events = [move, request(171, "bob", "news"), undo(170, move)]
  expect decide(events, "ann", "news", day(171), usual_asking).may_ask()
  expect decide(events, "bob", "news", day(171), usual_asking).held_back == :too_soon
}

test "an undo doesn't mail me if I left at my new address" {
  move = ann_to_bob()
  events = opt_in(150, "ann", "news") + [move, unsubscribe(165, "bob", "news"), undo(170, move)]
  expect answers(events)
    == ["ann unsubscribed: unsubscribe 165", "bob unsubscribed: unsubscribe 165"]
}

test "undoing a typo in a chain doesn't mail me on an old import at its end" {
  typo = change_address(160, "ann", to: "anan")
  events = [
    unsubscribe(150, "ann", "news"),
    typo,
    change_address(161, "anan", to: "anna"),
    imported(165, "anna", "news", confirmed_on: 140),
    undo(170, typo),
  ]
  expect answers(events)[2] == "anna unsubscribed: unsubscribe 150"
}

test "an undo doesn't let me be asked the day after a request to my new address" {
  move = ann_to_bob()
  events = [move, request(165, "bob", "news"), undo(166, move)]
  decision = decide(events, "ann", "news", day(166), usual_asking)
  expect decision.held_back == :too_soon and decision.wait_until == day(179)
}

test "requests from before an undo count as unanswered at both, until each signs up" {
  move = ann_to_bob()
  asking = Asking { ..usual_asking, renew_within_days: 200 }
  (name, is_held_back) = each(("ann", true), ("bob", false))
  events = [request(150, "ann", "*"), move, undo(170, move), request(175, "bob", "news")]
    + opt_in(165, name, "news")
  expect decide(events, "ann", "news", day(200), asking).may_ask()
  expect decide(events, "bob", "news", day(200), asking).may_ask() != is_held_back
}

// Ann is merged into Bob, and he into Cy. Her merge is undone on day 180, and his on day 190.
fn undone_chain() -> List<Event> {
  (first, second) = (merge(170, "ann", into: "bob"), merge(171, "bob", into: "cy"))
  [first, second, undo(180, first), undo(190, second)]
}

test "an unsubscribe goes back along a chain only as far as it hadn't been undone" {
  events = undone_chain() + [
    imported(160, "ann", "*", confirmed_on: 160),
    imported(161, "bob", "*", confirmed_on: 160),
    unsubscribe(175, "cy", "news"),
    unsubscribe(185, "cy", "offers"),
  ]
  expect answer(events, each("ann", "bob", "cy"), "news", on: 200)
    == "unsubscribed: unsubscribe 175"
  expect answer(events, each("bob", "cy"), "offers", on: 200) == "unsubscribed: unsubscribe 185"
  expect answer(events, "ann", "offers", on: 200) == "consented: import 160"
}

test "requests along a chain add up as far as it hadn't been undone" {
  events = undone_chain()
    + [request(175, "cy", "*"), request(188, "cy", "news"), request(195, "cy", "offers")]
  (name, path, held_back, cited) = each(
    ("bob", "news", HeldBack.too_many, "request 188"),
    ("bob", "offers", HeldBack.too_soon, "request 188"),
    ("cy", "news", HeldBack.too_many, "request 188"),
    ("cy", "offers", HeldBack.too_many, "request 195"),
  )
  decision = decide(events, name, path, day(200), usual_asking)
  expect decision.held_back == held_back and decision.request?.id == cited
  expect decide(events, "ann", path, day(200), usual_asking).may_ask()
}
