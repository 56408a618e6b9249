// Compares the library with a slow model, on histories of a few addresses. The model counts in
// whole days, searches the whole log for each question, and calls nothing of the library's.
import random
import ./logs { Entry, Name, Subject, any_log, gaps, pick, random_asking, to_event }
import ./policy { Asking }
import ./samples { address, day, history_of, topic }
import ./snapshot { Snapshot }

const days_to_confirm = 7

data Verdict { reason: Text, event: Int? = none, confirmation: Int? = none }

data Advice {
  may_ask: Bool = false,
  held_back: Text? = none,
  request: Int? = none,
  until: Int? = none,
}

fn includes(broad: Subject, narrow: Subject) -> Bool { narrow.within.words().has(broad.name) }

fn subject_of(entry: Entry) -> Subject? {
  if entry.fact is :sign_up(subject) | :imported(subject, _) { subject } else { none }
}

fn given_on(consent: Entry) -> Int {
  if consent.fact is :imported(_, some(on)) { on } else { consent.on }
}

// Returns the day on which a consent was confirmed, and the id of the entry that says so.
fn confirmed(log: [Entry], consent: Entry) -> (Int, Int)? {
  if consent.fact is :imported(_, on) { return (try on, consent.id) }
  reply = try log.first_where(entry => {
    entry.fact == :confirm(consent.id) and consent.on <= entry.on < consent.on + days_to_confirm
  })

  (reply.on, reply.id)
}

fn opts_in(log: [Entry], entry: Entry) -> Bool {
  entry.fact is :sign_up(_) and confirmed(log, entry) is not none
}

fn opts_in_after(log: [Entry], entry: Entry, on: Int) -> Bool {
  entry.on > on and opts_in(log, entry)
}

fn is_undone(log: [Entry], move: Entry) -> Bool { log.any(entry => entry.fact == :undo(move.id)) }

fn is_listed(log: [Entry], name: Name) -> Bool {
  log.any(entry => match entry.fact {
    :undo(_) => false
    :change_address(to) | :merge(to) => [entry.name, to].has(name) and not is_undone(log, entry)
    else => entry.name == name
  })
}

// Returns whether an unsubscribe or a request reaches the name, by the moves whose ids are less
// than `before`. One that's undone still counts, unless that was on an earlier day than the event.
fn reaches(log: [Entry], event: Entry, name: Name, before: Int) -> Bool {
  var names = Set.of([event.name])
  for _ in Name.all {
    for entry in log {
      if entry.id < before
          and entry.fact is :change_address(to) | :merge(to)
          and not log.any(undo => undo.fact == :undo(entry.id) and undo.on < event.on)
          and (names.has(entry.name) or names.has(to)) {
        names.extend([entry.name, to])
      }
    }
  }

  names.has(name)
}

// Who holds each entry's consent, and for each address that was given up, how, and where its last
// holder is now. Each unsubscribe's id is in `bound` with whoever could have made it, until they
// opt in to the subject. Each of those opt-ins is in `own` with whoever made it, until they're
// merged.
data Whereabouts {
  holders: List<Name>,
  gone: Map<Name, (Entry, Name)> = Map(),
  bound: List<(Int, Name)>,
  own: List<(Int, Name)> = [],
}

fn Whereabouts.now_at(self, name: Name) -> Name {
  if @gone.get(name) is some((_, next)) { next } else { name }
}

// Whoever takes an address could make any unsubscribe there from that day on, and could have made
// any since it was given up. They're let off one that they had ended before they came.
fn Whereabouts.occupy(edit self, log: [Entry], name: Name, on: Int, brought: [Entry] = []) {
  for unsubscribe in log {
    if unsubscribe.fact is not :unsubscribe(_) or unsubscribe.name != name { continue }
    was_unused = @gone.get(name) is some((left, _)) and left.id < unsubscribe.id
    if (unsubscribe.on >= on or was_unused)
        and not brought.any(entry => ends(log, entry, unsubscribe)) {
      @bound.push((unsubscribe.id, name))
    }
  }

  _ = @gone.swap_remove(name)
}

fn ends(log: [Entry], entry: Entry, unsubscribe: Entry) -> Bool {
  opts_in_after(log, entry, unsubscribe.on) and reaches(log, unsubscribe, entry.name, entry.id)
}

fn whereabouts(log: [Entry], subject: Subject) -> Whereabouts {
  unsubscribes = log.filter(entry => entry.fact is :unsubscribe(_))
  var state = Whereabouts {
    holders: log.map(entry => entry.name),
    bound: unsubscribes.map(unsubscribe => (unsubscribe.id, unsubscribe.name)),
  }

  for entry in log {
    if opts_in(log, entry) {
      state.occupy(log, entry.name, entry.on)
      if subject_of(entry) is some(chosen) and includes(chosen, subject) {
        state.bound.retain(((id, name)) => name != entry.name or entry.on <= log[id].on)
        state.own.push((entry.id, entry.name))
      }
    }

    (source, target) = match entry.fact {
      :change_address(to) => (entry.name, to)
      :merge(into) if not state.gone.has(entry.name) => (entry.name, state.now_at(into))
      else => continue
    }

    if source == target or is_undone(log, entry) { continue }
    state.occupy(log, source, entry.on)
    state.occupy(log, target, entry.on, log.filter(form => state.own.has((form.id, source))))
    state.gone[source] = (entry, target)
    if entry.fact is :merge(_) { state.own.retain(((_, name)) => name != source) }
    state.own = state.own.map(((id, name)) => (id, if name == source { target } else { name }))
    state.bound = state.bound.map(((id, name)) => (id, if name == source { target } else { name }))
    for name in Name.all {
      if edit state.gone.get(name) is some(gone) and gone.1 == source { gone.1 = target }
    }

    for consent in log {
      is_given = if consent.fact is :sign_up(_) {
        consent.id < entry.id
      } else {
        given_on(consent) <= entry.on
      }

      if is_given and state.holders[consent.id] == source { state.holders[consent.id] = target }
    }
  }

  state
}

// The consents, unsubscribes and hard bounces that bear on one address and subject.
data Evidence { held: List<Entry>, unsubscribes: List<Entry>, bounces: List<Entry> }

fn evidence(log: [Entry], state: Whereabouts, name: Name, subject: Subject) -> Evidence {
  held = log.filter(entry => {
    state.holders[entry.id] == name
      and subject_of(entry) is some(chosen)
      and includes(chosen, subject)
  })

  unsubscribes = log.filter(entry => {
    entry.fact is :unsubscribe(left)
      and includes(left, subject)
      and reaches(log, entry, name, log.size)
  })

  bounces = log.filter(entry => entry.fact is :hard_bounce and entry.name == name)
  Evidence { held, unsubscribes, bounces }
}

// Returns the consents that no unsubscribe or bounce rules out.
fn Evidence.counting(self) -> List<Entry> {
  @held
    .filter(
      entry => @unsubscribes.all(
        unsubscribe => entry.fact is :sign_up(_) and entry.on > unsubscribe.on
      )
    )
    .filter(entry => @bounces.all(bounce => given_on(entry) > bounce.on))
}

fn model(log: [Entry], name: Name, subject: Subject, today: Int) -> Verdict {
  state = whereabouts(log, subject)
  if state.gone.get(name) is some((left, _)) { return Verdict { reason: "moved", event: left.id } }

  found = evidence(log, state, name, subject)
  for unsubscribe in reverse found.unsubscribes {
    holds_opt_in = found.held.any(entry => ends(log, entry, unsubscribe))
    if not holds_opt_in or state.bound.has((unsubscribe.id, name)) {
      return Verdict { reason: "unsubscribed", event: unsubscribe.id }
    }
  }

  for bounce in reverse found.bounces {
    if not log.any(entry => entry.name == name and opts_in_after(log, entry, bounce.on)) {
      return Verdict { reason: "bounced", event: bounce.id }
    }
  }

  verdicts = found.counting().map(entry => judge(log, entry, subject, today))
  for reason in ["consented", "awaiting_confirmation", "expired", "unconfirmed"] {
    if verdicts.last_where(verdict => verdict.reason == reason) is some(verdict) { return verdict }
  }

  Verdict { reason: "no_consent" }
}

fn judge(log: [Entry], consent: Entry, subject: Subject, today: Int) -> Verdict {
  (on, by) = confirmed(log, consent) else {
    is_open = consent.fact is :sign_up(_) and today < consent.on + days_to_confirm
    return Verdict {
      reason: if is_open { "awaiting_confirmation" } else { "unconfirmed" },
      event: consent.id,
    }
  }

  chosen = subject_of(consent) else panic("a consent has a subject")
  is_fresh = today < on + subject.days and today < on + chosen.days
  Verdict {
    reason: if is_fresh { "consented" } else { "expired" },
    event: consent.id,
    confirmation: by,
  }
}

// Returns the first day on which there's no yes, if nothing more happens.
fn first_no(log: [Entry], name: Name, subject: Subject, today: Int) -> Int {
  days = List.filled_by(subject.days + 1, ahead => today + ahead)
  days[days.partition_point(on => model(log, name, subject, on).reason == "consented")]
}

fn advise(log: [Entry], name: Name, subject: Subject, today: Int, asking: Asking?) -> Advice {
  reason = model(log, name, subject, today).reason
  has_lapsed = reason is "expired" | "unconfirmed" | "no_consent"
  limits = asking else return Advice { may_ask: has_lapsed }

  consents = evidence(log, whereabouts(log, subject), name, subject).counting()
  is_renewal = reason == "consented"
    and model(log, name, subject, today + limits.renew_within_days).reason != "consented"
    and consents.all(entry => judge(log, entry, subject, today).reason != "awaiting_confirmation")
  if not has_lapsed and not is_renewal { return Advice {} }

  requests = log.filter(entry => {
    entry.fact is :request(_) and reaches(log, entry, name, log.size)
  })

  unanswered = requests.filter(sent => {
    sent.fact is :request(asked)
      and includes(asked, subject)
      and not consents.any(entry => opts_in_after(log, entry, sent.on))
  })

  if unanswered.size >= limits.max_unanswered {
    return Advice { held_back: "too_many", request: unanswered.last()?.id }
  }

  if requests.last() is some(last) and today < last.on + limits.wait_days {
    return Advice { held_back: "too_soon", request: last.id, until: last.on + limits.wait_days }
  }

  Advice { may_ask: true }
}

// The library gets every event, shuffled. The model gets only those up to the day asked about.
test "the library agrees with the model" {
  var rng = random.new(each(0..1500))
  log = any_log(edit rng)
  var events = log.map(to_event)
  rng.shuffle(edit events)
  asking = random_asking(edit rng)
  history = history_of(events, asking)

  last_day = log.last()?.on else 0
  for today in [rng.below(last_day + 1), last_day + pick(edit rng, gaps)] {
    snapshot = Snapshot(history, day(today))
    past = log.filter(entry => entry.on <= today)
    listed = Name.all.filter(name => is_listed(past, name))
    expect history.addresses(day(today)) == listed.map(name => address(name.name))

    for name in Name.all {
      for subject in Subject.all {
        decision = snapshot.decide(address(name.name), topic(subject.path))
        verdict = model(past, name, subject, today)
        expect decision.reason.name == verdict.reason
        expect decision.event == verdict.event.map(id => to_event(log[id]))
        expect decision.confirmation == verdict.confirmation.map(id => to_event(log[id]))

        is_yes = verdict.reason == "consented"
        expires_on = if is_yes { first_no(past, name, subject, today) } else { none }
        expect decision.expires_at == expires_on.map(on => day(on))

        advice = advise(past, name, subject, today, asking)
        expect decision.may_ask() == advice.may_ask
        expect decision.held_back.map(why => "{why.name}") == advice.held_back
        expect decision.request == advice.request.map(id => to_event(log[id]))
        expect decision.wait_until == advice.until.map(on => day(on))
      }
    }
  }
}
