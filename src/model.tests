// Compares the library with a slow model, on histories of a few addresses. The model counts in
// whole days, searches the whole log for each question, and calls nothing of the library's.
import random
import ./events { Action, Choice, Confirmation, Event, Import, NewAddress, Survivor, Undo }
import ./history { History }
import ./policy { Asking }
import ./samples {
  address, change_address, confirm, day, imported, merge, request, sample_policy, sign_up, topic,
  unsubscribe,
}
import ./snapshot { Snapshot }

type Name = a | b | c | d

// These are some of the sample policy's topics. `within` has the topic and those above it.
table Subject | path: Str         | days: Int | within: Str {
  everything  | "*"               | 100       | "everything"
  news        | "news"            | 100       | "everything news"
  alerts      | "news/alerts"     | 200       | "everything news alerts"
  partners    | "offers/partners" | 30        | "everything partners"
}

const days_to_confirm = 7

type Fact =
  | sign_up(Subject)
  | confirm(sign_up: Int)
  | imported(Subject, confirmed_on: Int?)
  | unsubscribe(Subject)
  | hard_bounce
  | soft_bounce
  | change_address(Name)
  | merge(Name)
  | request(Subject)
  | undo(move: Int)

// A log is in order of time, and an entry's id is its position.
data Entry { id: Int, on: Int, name: Name, fact: Fact }

data Verdict { reason: Text, event: Int? = none, confirmation: Int? = none }

data Advice {
  may_ask: Bool = false,
  held_back: Text? = none,
  request: Int? = none,
  until: Int? = none,
}

fn includes(broad: Subject, narrow: Subject) -> Bool { narrow.within.words().has(broad.name) }

fn subject_of(entry: Entry) -> Subject? {
  if entry.fact is :sign_up(subject) | :imported(subject, _) { subject } else { none }
}

fn given_on(consent: Entry) -> Int {
  if consent.fact is :imported(_, some(on)) { on } else { consent.on }
}

// Returns the day on which a consent was confirmed, and the id of the entry that says so.
fn confirmed(log: [Entry], consent: Entry) -> (Int, Int)? {
  if consent.fact is :imported(_, on) { return (try on, consent.id) }
  reply = try log.first_where(entry => {
    entry.fact == :confirm(consent.id) and consent.on <= entry.on < consent.on + days_to_confirm
  })

  (reply.on, reply.id)
}

fn opts_in(log: [Entry], entry: Entry) -> Bool {
  entry.fact is :sign_up(_) and confirmed(log, entry) is not none
}

fn opts_in_after(log: [Entry], entry: Entry, on: Int) -> Bool {
  entry.on > on and opts_in(log, entry)
}

fn is_undone(log: [Entry], move: Entry) -> Bool { log.any(entry => entry.fact == :undo(move.id)) }

fn is_listed(log: [Entry], name: Name) -> Bool {
  log.any(entry => match entry.fact {
    :undo(_) => false
    :change_address(to) | :merge(to) => [entry.name, to].has(name) and not is_undone(log, entry)
    else => entry.name == name
  })
}

// Returns whether an unsubscribe or a request reaches the name, by the moves whose ids are less
// than `before`. One that's undone still counts, unless that was on an earlier day than the
// record's.
fn reaches(log: [Entry], record: Entry, name: Name, before: Int) -> Bool {
  var names = Set.of([record.name])
  for _ in Name.all {
    for entry in log {
      if entry.id < before
          and entry.fact is :change_address(to) | :merge(to)
          and not log.any(undo => undo.fact == :undo(entry.id) and undo.on < record.on)
          and (names.has(entry.name) or names.has(to)) {
        names.extend([entry.name, to])
      }
    }
  }

  names.has(name)
}

// Who holds each entry's consent, and for each address that was given up, how, and where its last
// holder is now. Each unsubscribe's id is in `bound` with whoever could have made it, until they
// opt in to the subject. Each of those opt-ins is in `own` with whoever made it, until they're
// merged.
data Whereabouts {
  holders: List<Name>,
  gone: Map<Name, (Entry, Name)> = Map(),
  bound: List<(Int, Name)>,
  own: List<(Int, Name)> = [],
}

fn Whereabouts.now_at(self, name: Name) -> Name {
  if @gone.get(name) is some((_, next)) { next } else { name }
}

// Whoever takes an address could make any unsubscribe there from that day on, and could have made
// any since it was given up. They're let off one that they had ended before they came.
fn Whereabouts.occupy(edit self, log: [Entry], name: Name, on: Int, brought: [Entry] = []) {
  for exit in log {
    if exit.fact is not :unsubscribe(_) or exit.name != name { continue }
    was_unused = @gone.get(name) is some((left, _)) and left.id < exit.id
    if (exit.on >= on or was_unused) and not brought.any(entry => ends(log, entry, exit)) {
      @bound.push((exit.id, name))
    }
  }

  _ = @gone.swap_remove(name)
}

fn ends(log: [Entry], entry: Entry, exit: Entry) -> Bool {
  opts_in_after(log, entry, exit.on) and reaches(log, exit, entry.name, entry.id)
}

fn whereabouts(log: [Entry], subject: Subject) -> Whereabouts {
  exits = log.filter(entry => entry.fact is :unsubscribe(_))
  var state = Whereabouts {
    holders: log.map(entry => entry.name),
    bound: exits.map(exit => (exit.id, exit.name)),
  }

  for entry in log {
    if opts_in(log, entry) {
      state.occupy(log, entry.name, entry.on)
      if subject_of(entry) is some(chosen) and includes(chosen, subject) {
        state.bound.retain(((id, name)) => name != entry.name or entry.on <= log[id].on)
        state.own.push((entry.id, entry.name))
      }
    }

    (source, target) = match entry.fact {
      :change_address(to) => (entry.name, to)
      :merge(into) if not state.gone.has(entry.name) => (entry.name, state.now_at(into))
      else => continue
    }

    if source == target or is_undone(log, entry) { continue }
    state.occupy(log, source, entry.on)
    state.occupy(log, target, entry.on, log.filter(form => state.own.has((form.id, source))))
    state.gone[source] = (entry, target)
    if entry.fact is :merge(_) { state.own.retain(((_, name)) => name != source) }
    state.own = state.own.map(((id, name)) => (id, if name == source { target } else { name }))
    state.bound = state.bound.map(((id, name)) => (id, if name == source { target } else { name }))
    for name in Name.all {
      if edit state.gone.get(name) is some(record) and record.1 == source { record.1 = target }
    }

    for consent in log {
      is_given = if consent.fact is :sign_up(_) {
        consent.id < entry.id
      } else {
        given_on(consent) <= entry.on
      }

      if is_given and state.holders[consent.id] == source { state.holders[consent.id] = target }
    }
  }

  state
}

// The consents, unsubscribes and hard bounces that bear on one address and subject.
data Evidence { held: List<Entry>, exits: List<Entry>, bounces: List<Entry> }

fn evidence(log: [Entry], state: Whereabouts, name: Name, subject: Subject) -> Evidence {
  held = log.filter(entry => {
    state.holders[entry.id] == name
      and subject_of(entry) is some(chosen)
      and includes(chosen, subject)
  })

  exits = log.filter(entry => {
    entry.fact is :unsubscribe(left)
      and includes(left, subject)
      and reaches(log, entry, name, log.size)
  })

  bounces = log.filter(entry => entry.fact is :hard_bounce and entry.name == name)
  Evidence { held, exits, bounces }
}

// Returns the consents that no unsubscribe or bounce rules out.
fn Evidence.counting(self) -> List<Entry> {
  @held
    .filter(entry => @exits.all(exit => entry.fact is :sign_up(_) and entry.on > exit.on))
    .filter(entry => @bounces.all(bounce => given_on(entry) > bounce.on))
}

fn model(log: [Entry], name: Name, subject: Subject, today: Int) -> Verdict {
  state = whereabouts(log, subject)
  if state.gone.get(name) is some((left, _)) { return Verdict { reason: "moved", event: left.id } }

  found = evidence(log, state, name, subject)
  for exit in reverse found.exits {
    came_back = found.held.any(entry => ends(log, entry, exit))
    if not came_back or state.bound.has((exit.id, name)) {
      return Verdict { reason: "unsubscribed", event: exit.id }
    }
  }

  for bounce in reverse found.bounces {
    if not log.any(entry => entry.name == name and opts_in_after(log, entry, bounce.on)) {
      return Verdict { reason: "bounced", event: bounce.id }
    }
  }

  verdicts = found.counting().map(entry => judge(log, entry, subject, today))
  for reason in ["consented", "awaiting_confirmation", "expired", "unconfirmed"] {
    if verdicts.last_where(verdict => verdict.reason == reason) is some(verdict) { return verdict }
  }

  Verdict { reason: "no_consent" }
}

fn judge(log: [Entry], consent: Entry, subject: Subject, today: Int) -> Verdict {
  (on, by) = confirmed(log, consent) else {
    is_open = consent.fact is :sign_up(_) and today < consent.on + days_to_confirm
    return Verdict {
      reason: if is_open { "awaiting_confirmation" } else { "unconfirmed" },
      event: consent.id,
    }
  }

  chosen = subject_of(consent) else panic("a consent has a subject")
  is_fresh = today < on + subject.days and today < on + chosen.days
  Verdict {
    reason: if is_fresh { "consented" } else { "expired" },
    event: consent.id,
    confirmation: by,
  }
}

// Returns the first day on which there's no yes, if nothing more happens.
fn first_no(log: [Entry], name: Name, subject: Subject, today: Int) -> Int {
  days = List.filled_by(subject.days + 1, ahead => today + ahead)
  days[days.partition_point(on => model(log, name, subject, on).reason == "consented")]
}

fn advise(log: [Entry], name: Name, subject: Subject, today: Int, asking: Asking?) -> Advice {
  reason = model(log, name, subject, today).reason
  has_lapsed = reason is "expired" | "unconfirmed" | "no_consent"
  limits = asking else return Advice { may_ask: has_lapsed }

  consents = evidence(log, whereabouts(log, subject), name, subject).counting()
  is_renewal = reason == "consented"
    and model(log, name, subject, today + limits.renew_within_days).reason != "consented"
    and consents.all(entry => judge(log, entry, subject, today).reason != "awaiting_confirmation")
  if not has_lapsed and not is_renewal { return Advice {} }

  requests = log.filter(entry => {
    entry.fact is :request(_) and reaches(log, entry, name, log.size)
  })

  unanswered = requests.filter(sent => {
    sent.fact is :request(asked)
      and includes(asked, subject)
      and not consents.any(entry => opts_in_after(log, entry, sent.on))
  })

  if unanswered.size >= limits.max_unanswered {
    return Advice { held_back: "too_many", request: unanswered.last()?.id }
  }

  if requests.last() is some(last) and today < last.on + limits.wait_days {
    return Advice { held_back: "too_soon", request: last.id, until: last.on + limits.wait_days }
  }

  Advice { may_ask: true }
}

// The gaps often make ties, and often land on the edge of the window or of a lifetime.
const gaps = [0, 0, 0, 1, 1, 1, 1, 6, 7, 23, 30, 70]

fn pick<T: Copy + Owned>(edit rng: random.Rng, choices: [T]) -> T {
  choices[rng.below(choices.size)]
}

fn random_log(edit rng: random.Rng) -> List<Entry> {
  var log = List<Entry>(), on = 0
  for _ in 0..rng.below(25) {
    on += pick(edit rng, gaps)
    if rng.below(3) == 0 {
      asked = pick(edit rng, Subject.all)
      log.push(Entry { id: log.size, on, name: pick(edit rng, Name.all), fact: :request(asked) })
    }

    moves = log.filter(entry => entry.fact is :change_address(_) | :merge(_))
    if not moves.is_empty() and rng.below(10) == 0 {
      move = pick(edit rng, moves)
      log.push(Entry { id: log.size, on, name: move.name, fact: :undo(move.id) })
    }

    id = log.size
    sign_ups = log.filter(entry => entry.fact is :sign_up(_)).last_items(2).map(entry => entry)
    if not sign_ups.is_empty() and rng.below(3) == 0 {
      form = pick(edit rng, sign_ups)
      log.push(Entry { id, on, name: form.name, fact: :confirm(form.id) })
      continue
    }

    subject = pick(edit rng, Subject.all)
    fact: Fact = match rng.below(14) {
      0..=4 => :sign_up(subject)
      5 | 6 => :unsubscribe(subject)
      7 | 8 => :imported(subject, on - pick(edit rng, gaps))
      9 => :imported(subject, none)
      10 => if rng.below(2) == 0 { :hard_bounce } else { :soft_bounce }
      11 => :change_address(pick(edit rng, Name.all))
      else => :merge(pick(edit rng, Name.all))
    }

    log.push(Entry { id, on, name: pick(edit rng, Name.all), fact })
  }

  log
}

// Addresses change hands every few events, every sign-up is confirmed, and no consent gets old.
fn crowded_log(edit rng: random.Rng) -> List<Entry> {
  var log = List<Entry>(), on = 0
  for _ in 0..rng.below(20) {
    on += pick(edit rng, [0, 1, 1])
    id = log.size
    moves = log.filter(entry => entry.fact is :change_address(_) | :merge(_))
    if not moves.is_empty() and rng.below(8) == 0 {
      move = pick(edit rng, moves)
      log.push(Entry { id, on, name: move.name, fact: :undo(move.id) })
      continue
    }

    name = pick(edit rng, Name.all)
    subject = pick(edit rng, Subject.all)
    fact: Fact = match rng.below(14) {
      0..=3 => :sign_up(subject)
      4 | 5 => :unsubscribe(subject)
      6 => :imported(subject, on - rng.below(3))
      7 => :request(subject)
      8..=11 => :change_address(pick(edit rng, Name.all))
      else => :merge(pick(edit rng, Name.all))
    }

    log.push(Entry { id, on, name, fact })
    if fact is :sign_up(_) { log.push(Entry { id: id + 1, on, name, fact: :confirm(id) }) }
  }

  log
}

// Runs the test once for each kind of log.
fn any_log(edit rng: random.Rng) -> List<Entry> {
  if each(false, true) { crowded_log(edit rng) } else { random_log(edit rng) }
}

fn random_asking(edit rng: random.Rng) -> Asking? {
  if rng.below(5) == 0 { return none }
  Asking {
    wait_days: pick(edit rng, [1, 7, 30]),
    max_unanswered: pick(edit rng, [1, 2, 3]),
    renew_within_days: pick(edit rng, [0, 7, 30, 99, 200]),
  }
}

// Each entry's id as an event. They're in text order, and not in order of value or of length.
const event_ids: List<Text> = List.filled_by(72, n => "{n * n}").sorted()

fn to_event(entry: Entry) -> Event {
  action: Action = match entry.fact {
    :sign_up(subject) => :sign_up(Choice { topic: topic(subject.path) })
    :confirm(id) => :confirm(Confirmation { sign_up: event_ids[id] })
    :imported(subject, on) =>
      :imported(Import { topic: topic(subject.path), confirmed_at: on.map(n => day(n)) })
    :unsubscribe(subject) => :unsubscribe(Choice { topic: topic(subject.path) })
    :hard_bounce => :hard_bounce
    :soft_bounce => :soft_bounce
    :change_address(to) => :change_address(NewAddress { to: address(to.name) })
    :merge(into) => :merge(Survivor { into: address(into.name) })
    :request(subject) => :request(Choice { topic: topic(subject.path) })
    :undo(id) => :undo(Undo { move: event_ids[id] })
  }

  Event { id: event_ids[entry.id], at: day(entry.on), address: address(entry.name.name), action }
}

// The library gets every event, shuffled. The model gets only those up to the day asked about.
test "the library agrees with the model" {
  var rng = random.new(each(0..1500))
  log = any_log(edit rng)
  var events = log.map(to_event)
  rng.shuffle(edit events)
  asking = random_asking(edit rng)
  history = History(sample_policy(asking), events)

  last_day = log.last()?.on else 0
  for today in [rng.below(last_day + 1), last_day + pick(edit rng, gaps)] {
    snapshot = Snapshot(history, day(today))
    past = log.filter(entry => entry.on <= today)
    listed = Name.all.filter(name => is_listed(past, name))
    expect history.addresses(day(today)) == listed.map(name => address(name.name))

    for name in Name.all {
      for subject in Subject.all {
        decision = snapshot.decide(address(name.name), topic(subject.path))
        verdict = model(past, name, subject, today)
        expect decision.reason.name == verdict.reason
        expect decision.event == verdict.event.map(id => to_event(log[id]))
        expect decision.confirmation == verdict.confirmation.map(id => to_event(log[id]))

        is_yes = verdict.reason == "consented"
        expires_on = if is_yes { first_no(past, name, subject, today) } else { none }
        expect decision.expires_at == expires_on.map(on => day(on))

        advice = advise(past, name, subject, today, asking)
        expect decision.may_ask() == advice.may_ask
        expect decision.held_back.map(why => "{why.name}") == advice.held_back
        expect decision.request == advice.request.map(id => to_event(log[id]))
        expect decision.wait_until == advice.until.map(on => day(on))
      }
    }
  }
}

fn opt_in(on: Int, name: Name, subject: Subject) -> List<Event> {
  [sign_up(on, name.name, subject.path), confirm(on, name.name, on)]
}

// This doesn't use the model, so it can't share a mistake in the rules.
test "whatever came before, no move or import undoes my unsubscribe, and my own opt-in does" {
  var rng = random.new(each(0..1500))
  log = random_log(edit rng)
  start = log.last()?.on else 0
  subject = pick(edit rng, Subject.all)
  first = pick(edit rng, Name.all)
  mine = pick(edit rng, Name.all)
  theirs = pick(edit rng, Name.all.filter(name => name != mine))

  // I may have moved, and may leave by a link in an old mail. Somebody else then opts in.
  var events = log.map(to_event) + opt_in(start + 1, first, subject)
  events.push(change_address(start + 2, first.name, to: mine.name))
  if rng.below(2) == 0 { events += opt_in(start + 3, theirs, subject) }
  events.push(unsubscribe(start + 4, pick(edit rng, [first, mine]).name, subject.path))
  events += opt_in(start + 5, theirs, subject)
  events.push(imported(start + 6, mine.name, subject.path, confirmed_on: start + 6))

  (source, target) = pick(edit rng, [(mine, theirs), (theirs, mine)])
  events.push(pick(edit rng, [
    merge(start + 7, source.name, into: target.name),
    change_address(start + 7, source.name, to: target.name),
  ]))

  history = History(sample_policy(), events + opt_in(start + 8, target, subject))
  for name in [mine, theirs] {
    decision = Snapshot(history, day(start + 7)).decide(address(name.name), topic(subject.path))
    expect not decision.may_send() and not decision.may_ask()
  }

  expect Snapshot(history, day(start + 8))
    .decide(address(target.name), topic(subject.path))
    .may_send()
}

// Nor does this. Somebody gives up an address, and I leave there before any record shows it's mine.
test "however I come by an address, only my own opt-in ends the unsubscribe that I made there" {
  var rng = random.new(each(0..1500))
  log = any_log(edit rng)
  start = log.last()?.on else 0
  subject = pick(edit rng, Subject.all)
  var names = Name.all.map(name => name)
  rng.shuffle(edit names)
  (desk, theirs, other) = (names[0], names[1], names[2])

  var events = log.map(to_event) + [
    change_address(start + 1, desk.name, to: theirs.name),
    unsubscribe(start + 2, desk.name, subject.path),
  ]

  arrivals: List<(List<Event>, Name)> = [
    (samples.opt_in(start + 4, desk.name, "offers/partners/travel"), desk),
    ([change_address(start + 4, other.name, to: desk.name)], desk),
    ([change_address(start + 4, desk.name, to: other.name)], other),
  ]

  (arrival, mine) = pick(edit rng, arrivals)
  events += arrival + opt_in(start + pick(edit rng, [3, 6]), theirs, subject)
  has_come_back = rng.below(2) == 0
  if has_come_back { events += opt_in(start + 7, mine, subject) }

  (source, target) = pick(edit rng, [(mine, theirs), (theirs, mine)])
  events.push(pick(edit rng, [
    merge(start + 8, source.name, into: target.name),
    change_address(start + 8, source.name, to: target.name),
  ]))

  // A bounce from the drawn history would hide what the unsubscribe does.
  history = History(sample_policy(), events.filter(event => event.action is not :hard_bounce))
  decision = Snapshot(history, day(start + 8)).decide(address(target.name), topic(subject.path))
  expect decision.reason == if has_come_back { :consented } else { :unsubscribed }
}

// Puts a sign-up or a move at midnight, or as many gaps after it as its id, and all else at noon.
fn spaced(entry: Entry, gap: Duration) -> Event {
  is_early = entry.fact is :sign_up(_) | :change_address(_) | :merge(_)
  Event { ..to_event(entry), at: day(entry.on) + if is_early { gap * entry.id } else { 12h } }
}

test "sign-ups and moves at one instant are treated as if they were a moment apart" {
  var rng = random.new(each(0..1500))
  log = any_log(edit rng)
  at = day(log.last()?.on else 0) + 18h
  policy = sample_policy(random_asking(edit rng))
  tied = History(policy, log.map(entry => spaced(entry, 0s)))
  apart = History(policy, log.map(entry => spaced(entry, 1us)))
  (with_ties, without_ties) = (Snapshot(tied, at), Snapshot(apart, at))
  for name in Name.all {
    for subject in Subject.all {
      one = with_ties.decide(address(name.name), topic(subject.path))
      other = without_ties.decide(address(name.name), topic(subject.path))
      expect one.reason == other.reason and one.event?.id == other.event?.id
      expect one.expires_at == other.expires_at and one.may_ask() == other.may_ask()
    }
  }
}

// Returns whether this one event, with the moves and undos, stops the address being asked.
fn is_stopped_by(record: Event, moves: [Event], name: Name, at: Moment) -> Bool? {
  asking = Asking { wait_days: 9999, max_unanswered: 1, renew_within_days: 0 }
  history = History(sample_policy(asking), moves + [record])
  decision = Snapshot(history, at).decide(address(name.name), topic("news"))
  if decision.reason is :moved { none } else { not decision.may_ask() }
}

test "an unsubscribe or a request that reached me before any undos still does afterward" {
  var rng = random.new(each(0..1500))
  log = crowded_log(edit rng)
  last_day = log.last()?.on else 0
  moves = log.filter(entry => entry.fact is :change_address(_) | :merge(_) | :undo(_)).map(to_event)
  (on, origin) = (rng.below(last_day + 1), pick(edit rng, Name.all).name)
  record = pick(edit rng, [unsubscribe(on, origin, "*"), request(on, origin, "*")])
  for name in Name.all {
    var has_reached = false
    for today in on..=last_day {
      is_stopped = is_stopped_by(record, moves, name, day(today)) else continue
      expect is_stopped or not has_reached
      has_reached = is_stopped
    }
  }
}

test "a move that was undone before any unsubscribe or request is as if never recorded" {
  var rng = random.new(each(0..1500))
  log = any_log(edit rng)
  undo = log.last_where(entry => entry.fact is :undo(_)) else return
  :undo(move) = undo.fact else panic("it's an undo")
  mended =
    log.filter(entry => entry.on > undo.on or entry.fact is not :unsubscribe(_) | :request(_))
  clean = mended.filter(entry => entry.id != move and entry.fact != undo.fact)
  policy = sample_policy(random_asking(edit rng))
  at = day(log.last()?.on else 0)
  (one, other) = (History(policy, mended.map(to_event)), History(policy, clean.map(to_event)))
  (with_move, without_move) = (Snapshot(one, at), Snapshot(other, at))
  for name in Name.all {
    for subject in Subject.all {
      expect with_move.decide(address(name.name), topic(subject.path))
        == without_move.decide(address(name.name), topic(subject.path))
    }
  }
}

test "no request or setting for asking changes whether I get mail, or why" {
  var rng = random.new(each(0..1500))
  log = random_log(edit rng)
  at = day((log.last()?.on else 0) + pick(edit rng, gaps))
  events = log.map(to_event)
  asked = History(sample_policy(random_asking(edit rng)), events)
  unasked = History(sample_policy(), events.filter(event => event.action is not :request(_)))
  (with_requests, without_requests) = (Snapshot(asked, at), Snapshot(unasked, at))
  for name in Name.all {
    for subject in Subject.all {
      one = with_requests.decide(address(name.name), topic(subject.path))
      other = without_requests.decide(address(name.name), topic(subject.path))
      expect one.may_send() == other.may_send() and one.reason == other.reason
      expect one.event == other.event and one.confirmation == other.confirmation
      expect one.expires_at == other.expires_at
    }
  }
}

// This doesn't use the model either.
test "a team that asks whenever it may leaves a gap each time, and soon stops if I never answer" {
  var rng = random.new(each(0..300))
  log = random_log(edit rng)
  start = log.last()?.on else 0
  (name, path) = (pick(edit rng, Name.all).name, pick(edit rng, Subject.all).path)
  policy = sample_policy(Asking { wait_days: 14, max_unanswered: 3, renew_within_days: 30 })

  var events = log.map(to_event), asked_on = List<Int>()
  for on in start..start + 300 by 5 {
    history = History(policy, events)
    if not Snapshot(history, day(on)).decide(address(name), topic(path)).may_ask() { continue }
    expect asked_on.size < 3 and asked_on.all(earlier => on - earlier >= 14)
    events.push(request(on, name, path))
    asked_on.push(on)
  }
}
