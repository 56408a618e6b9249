// Rules that have to hold on any history, tried on random ones. None of these uses the model, so
// they can't share its mistakes.
import random
import ./decisions { Decision }
import ./events { Event }
import ./history { History }
import ./logs {
  Entry, Name, Subject, any_log, crowded_log, gaps, pick, random_asking, random_log, to_event,
}
import ./policy { Asking }
import ./samples {
  address, change_address, day, decide, history_of, imported, merge, request, same_day_opt_in,
  topic, unsubscribe, usual_asking,
}
import ./snapshot { Snapshot }

// Returns the two histories' decisions side by side, for every name and subject.
fn paired_decisions(one: History, other: History, at: Moment) -> List<(Decision, Decision)> {
  (first, second) = (Snapshot(one, at), Snapshot(other, at))
  var pairs = List<(Decision, Decision)>()
  for name in Name.all {
    for subject in Subject.all {
      (recipient, asked) = (address(name.name), topic(subject.path))
      pairs.push((first.decide(recipient, asked), second.decide(recipient, asked)))
    }
  }

  pairs
}

test "whatever came before, no move or import undoes my unsubscribe, and my own opt-in does" {
  var rng = random.new(each(0..1500))
  log = random_log(edit rng)
  start = log.last()?.on else 0
  subject = pick(edit rng, Subject.all)
  first = pick(edit rng, Name.all)
  mine = pick(edit rng, Name.all)
  theirs = pick(edit rng, Name.all.filter(name => name != mine))

  // I may have moved, and may leave by a link in an old mail. Somebody else then opts in.
  var events = log.map(to_event) + same_day_opt_in(start + 1, first.name, subject.path)
  events.push(change_address(start + 2, first.name, to: mine.name))
  if rng.below(2) == 0 {
    events += same_day_opt_in(start + 3, theirs.name, subject.path)
  }

  events.push(unsubscribe(start + 4, pick(edit rng, [first, mine]).name, subject.path))
  events += same_day_opt_in(start + 5, theirs.name, subject.path)
  events.push(imported(start + 6, mine.name, subject.path, confirmed_on: start + 6))

  (source, target) = pick(edit rng, [(mine, theirs), (theirs, mine)])
  events.push(pick(edit rng, [
    merge(start + 7, source.name, into: target.name),
    change_address(start + 7, source.name, to: target.name),
  ]))

  events += same_day_opt_in(start + 8, target.name, subject.path)
  for name in [mine, theirs] {
    decision = decide(events, name.name, subject.path, day(start + 7))
    expect not decision.may_send() and not decision.may_ask()
  }

  expect decide(events, target.name, subject.path, day(start + 8)).may_send()
}

// Somebody gives up an address, and I leave there before any record shows it's mine.
test "however I come by an address, only my own opt-in ends the unsubscribe that I made there" {
  var rng = random.new(each(0..1500))
  log = any_log(edit rng)
  start = log.last()?.on else 0
  subject = pick(edit rng, Subject.all)
  var names = Name.all.map(name => name)
  rng.shuffle(edit names)
  (desk, theirs, other) = (names[0], names[1], names[2])

  var events = log.map(to_event) + [
    change_address(start + 1, desk.name, to: theirs.name),
    unsubscribe(start + 2, desk.name, subject.path),
  ]

  arrivals: List<(List<Event>, Name)> = [
    (same_day_opt_in(start + 4, desk.name, "offers/partners/travel"), desk),
    ([change_address(start + 4, other.name, to: desk.name)], desk),
    ([change_address(start + 4, desk.name, to: other.name)], other),
  ]

  (arrival, mine) = pick(edit rng, arrivals)
  events += arrival + same_day_opt_in(start + pick(edit rng, [3, 6]), theirs.name, subject.path)
  has_opted_in = rng.below(2) == 0
  if has_opted_in {
    events += same_day_opt_in(start + 7, mine.name, subject.path)
  }

  (source, target) = pick(edit rng, [(mine, theirs), (theirs, mine)])
  events.push(pick(edit rng, [
    merge(start + 8, source.name, into: target.name),
    change_address(start + 8, source.name, to: target.name),
  ]))

  // A bounce from the drawn history would hide what the unsubscribe does.
  events.retain(event => event.action is not :hard_bounce)
  decision = decide(events, target.name, subject.path, day(start + 8))
  expect decision.reason == if has_opted_in { :consented } else { :unsubscribed }
}

// Puts a sign-up or a move at midnight, or as many gaps after it as its id, and all else at noon.
fn spaced(entry: Entry, gap: Duration) -> Event {
  is_early = entry.fact is :sign_up(_) | :change_address(_) | :merge(_)
  Event { ..to_event(entry), at: day(entry.on) + if is_early { gap * entry.id } else { 12h } }
}

test "sign-ups and moves at one instant are treated as if they were a moment apart" {
  var rng = random.new(each(0..1500))
  log = any_log(edit rng)
  at = day(log.last()?.on else 0) + 18h
  asking = random_asking(edit rng)
  tied = history_of(log.map(entry => spaced(entry, 0s)), asking)
  apart = history_of(log.map(entry => spaced(entry, 1us)), asking)
  for (one, other) in paired_decisions(tied, apart, at) {
    expect one.reason == other.reason and one.event?.id == other.event?.id
    expect one.expires_at == other.expires_at and one.may_ask() == other.may_ask()
  }
}

// Returns whether this one event, with the moves and undos, stops the address being asked.
fn is_stopped_by(event: Event, moves: [Event], name: Name, at: Moment) -> Bool? {
  asking = Asking { wait_days: 9999, max_unanswered: 1, renew_within_days: 0 }
  decision = decide(moves + [event], name.name, "news", at, asking)
  if decision.reason is :moved { none } else { not decision.may_ask() }
}

test "an unsubscribe or a request that reached me before any undos still does afterward" {
  var rng = random.new(each(0..1500))
  log = crowded_log(edit rng)
  last_day = log.last()?.on else 0
  moves = log.filter(entry => entry.fact is :change_address(_) | :merge(_) | :undo(_)).map(to_event)
  (on, origin) = (rng.below(last_day + 1), pick(edit rng, Name.all).name)
  event = pick(edit rng, [unsubscribe(on, origin, "*"), request(on, origin, "*")])
  for name in Name.all {
    var has_reached = false
    for today in on..=last_day {
      is_stopped = is_stopped_by(event, moves, name, day(today)) else continue
      expect is_stopped or not has_reached
      has_reached = is_stopped
    }
  }
}

test "a move that was undone before any unsubscribe or request is as if never recorded" {
  var rng = random.new(each(0..1500))
  log = any_log(edit rng)
  undo = log.last_where(entry => entry.fact is :undo(_)) else return
  :undo(move) = undo.fact else panic("it's an undo")
  mended =
    log.filter(entry => entry.on > undo.on or entry.fact is not :unsubscribe(_) | :request(_))
  clean = mended.filter(entry => entry.id != move and entry.fact != undo.fact)
  asking = random_asking(edit rng)
  at = day(log.last()?.on else 0)
  with_move = history_of(mended.map(to_event), asking)
  without_move = history_of(clean.map(to_event), asking)
  for (one, other) in paired_decisions(with_move, without_move, at) { expect one == other }
}

test "no request or setting for asking changes whether I get mail, or why" {
  var rng = random.new(each(0..1500))
  log = random_log(edit rng)
  at = day((log.last()?.on else 0) + pick(edit rng, gaps))
  events = log.map(to_event)
  asked = history_of(events, random_asking(edit rng))
  unasked = history_of(events.filter(event => event.action is not :request(_)))
  for (one, other) in paired_decisions(asked, unasked, at) {
    expect one.may_send() == other.may_send() and one.reason == other.reason
    expect one.event == other.event and one.confirmation == other.confirmation
    expect one.expires_at == other.expires_at
  }
}

test "a team that asks whenever it may leaves a gap each time, and soon stops if I never answer" {
  var rng = random.new(each(0..300))
  log = random_log(edit rng)
  start = log.last()?.on else 0
  (name, path) = (pick(edit rng, Name.all).name, pick(edit rng, Subject.all).path)
  asking = Asking { ..usual_asking, max_unanswered: 3 }

  var events = log.map(to_event), asked_on = List<Int>()
  for on in start..start + 300 by 5 {
    if not decide(events, name, path, day(on), asking).may_ask() { continue }
    expect asked_on.size < 3 and asked_on.all(earlier => on - earlier >= 14)
    events.push(request(on, name, path))
    asked_on.push(on)
  }
}
