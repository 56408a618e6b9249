// How each contact came to its address: the moves that made it, and the opt-ins between them.
// It tells a person's own opt-in from one that a move brought them from another contact, and so
// says which unsubscribes bind them. unsubscribes.stet has the whole rule.
part proofs/trails

import ./addresses { Address }
import ./contacts { Contacts }
import ./events { Event }
import ./history { is_in_order }
import ./moments { first_moment }
import ./moves { Effect }
import ./rules/people
import ./rules/promises
import ./rules/whereabouts { Replay, count_through }
import ./topics { Topic }

// A step is a move or an opt-in. It's known by its position among the events.
pub type Trails {
  steps: Map<Size, Step> = Map(),
  latest: Map<Address, Mark> = Map(),
  unclaimed: Map<Address, List<read Event>> = Map(),  // the unsubscribes since it was given up
}

data Step {
  event: read Event,
  earlier: Mark,                // how things stood at the address that opted in or was moved to
  origin: Place?,               // for a move, the same of the address that it gave up
  inherited: List<read Event>,  // the unsubscribes that were unclaimed at those addresses
}

fn Step.is_for(self, topic: Topic) -> Bool {
  @event.topic() is some(wanted) and wanted.covers(topic)
}

// An address's last step, and a short cut back to its contact's own opt-ins: the last of them, or a
// later change of address that joined two contacts who each had some.
data Mark { step: Size? = none, own: Size? = none }

data Place { address: Address, mark: Mark }

// These are just the steps of the first `count` events.
pub spec fn Trails.agrees_with(self, replay: Replay, count: Int) -> Bool {
  (every address: Address { @mark(address).agrees_with(replay, address, count) })
    and (every address: Address, unsubscribe: Event {
      @keeps(address, unsubscribe)
        == (unsubscribe.address == address and replay.is_unclaimed(unsubscribe, count))
    })
    and every position in 0..count {
      if replay.is_step(position) {
        @steps.get(position) is some(step) and step.agrees_with(replay, position)
      }
    }
}

// `effects` has what each event did, as moves.fold found it.
pub fn Trails.new(events: [read Event], effects: [Effect], replay: ProofOnly<Replay>) -> Trails {
  from events
  proved require replay.events == events, is_in_order(events), effects.size == events.size
  proved require every position, effect in effects { effect.agrees_with(replay, position) }
  claim result.agrees_with(replay, events.size)

  var trails = Trails {}
  for position, event in events {
    invariant trails.agrees_with(replay, position)

    spec before = trails
    match effects[position] {
      :opted_in => trails.add_opt_in(position, event, replay)
      :moved_to(target) => trails.add_move(position, event, target, replay)
      :unclaimed => trails.add_unclaimed(event)
      :nothing => {}
    }

    prove if not replay.is_step(position) { trails.agrees_with(replay, position + 1) } by {
      trails.agreement_is_kept(before, replay, position)
    }
  }

  trails
}

fn Trails.mark(self, address: Address) -> Mark { @latest.get(address) else Mark {} }

// Keeps an unsubscribe at an address that's given up, for whoever has it next.
fn Trails.add_unclaimed(edit self, unsubscribe: read Event) {
  from unsubscribe
  claim identical(@steps, old @steps) and identical(@latest, old @latest)
  claim every address: Address, event: Event {
    @keeps(address, event)
      == ((old self).keeps(address, event)
        or (event == unsubscribe and address == unsubscribe.address))
  }

  @unclaimed.get_or_insert(unsubscribe.address, []).push(unsubscribe)
}

fn Trails.inherit(edit self, address: Address) -> List<read Event> {
  from self
  claim identical(@steps, old @steps) and identical(@latest, old @latest)
  claim every unsubscribe: Event {
    result.has(unsubscribe) == (old self).keeps(address, unsubscribe)
  }

  claim every other: Address, unsubscribe: Event {
    @keeps(other, unsubscribe) == (other != address and (old self).keeps(other, unsubscribe))
  }

  @unclaimed.swap_remove(address) else []
}

fn Trails.add_opt_in(edit self, position: Size, event: read Event, replay: ProofOnly<Replay>) {
  from event
  proved require is_in_order(replay.events), @agrees_with(replay, position)
  proved require replay.events.get(position) == event,
    replay.is_step(position),
    replay.route(position) is none
  claim @agrees_with(replay, position + 1)

  inherited = @inherit(event.address)
  @steps[position] = Step { event, earlier: @mark(event.address), origin: none, inherited }
  @latest[event.address] = Mark { step: position, own: position }
}

fn Trails.add_move(
  edit self,
  position: Size,
  event: read Event,
  target: Address,
  replay: ProofOnly<Replay>,
) {
  from event
  proved require is_in_order(replay.events), @agrees_with(replay, position)
  proved require replay.events.get(position) == event
  proved require replay.route(position) is some(route) and route.target == target
  claim @agrees_with(replay, position + 1)

  proof replay.unclaimed_after(position)
  source = event.address
  earlier = @mark(target)
  origin = Place { address: source, mark: @mark(source) }

  // A change of address brings the person's own opt-ins along. A merged duplicate's aren't the
  // survivor's own.
  brought = if event.action is :merge(_) { none } else { origin.mark.own }

  // `own` has to lead to the opt-ins on both sides. If only one side has any, it goes straight
  // there, so that a search skips a long chain of moves. If both do, it's this step, which leads to
  // each of them.
  own = if brought is none { earlier.own } else if earlier.own is none { brought } else { position }

  inherited = @inherit(source) + @inherit(target)
  @steps[position] = Step { event, earlier, origin, inherited }
  @latest[source] = Mark { step: position }
  @latest[target] = Mark { step: position, own }
}

// Returns whether the unsubscribe is ended by one of the opt-ins that a Mark's `own` leads to. That
// lets off somebody who leaves by an old link, opts in again and moves back.
fn Trails.own_opt_in_ends(
  self,
  unsubscribe: Event,
  own: Size,
  topic: Topic,
  contacts: Contacts,
  replay: ProofOnly<Replay>,
) -> Bool {
  proved require is_in_order(replay.events), @agrees_with(replay, replay.events.size)
  proved require contacts.agrees_with(replay.recorded, replay.recorded.size),
    replay.is_own_step(own)
  claim result == replay.own_opt_in_ends_at(unsubscribe, topic, own)

  var pending: List<Size> = [own]
  while pending.pop() is some(position) {
    invariant every later in pending { replay.is_own_step(later) }
    invariant replay.own_opt_in_ends_at(unsubscribe, topic, own)
      == any later in pending { replay.own_opt_in_ends_at(unsubscribe, topic, later) }

    step = @steps[position]
    proof one_own_step_back(replay, position, step, unsubscribe, topic)
    if step.event.at <= unsubscribe.at { continue }
    if step.earlier.own is some(earlier) { pending.push(earlier) }
    if step.origin is some(origin) {
      if origin.mark.own is some(brought) { pending.push(brought) }
    } else if step.is_for(topic) and contacts.had_reached(unsubscribe, step.event) {
      return true
    }
  }

  false
}

// For each address that a contact has had, the time from which an unsubscribe there binds it, and
// the earlier ones that it's bound by as the address's next holder.
pub type Bonds { since: Map<Address, Moment> = Map(), inherited: Set<Event> = Set() }

pub fn Bonds.has(self, unsubscribe: Event) -> Bool {
  (@since.get(unsubscribe.address) is some(since) and since <= unsubscribe.at)
    or @inherited.has(unsubscribe)
}

fn Bonds.add(edit self, address: Address, since: Moment) {
  claim every unsubscribe: Event {
    @has(unsubscribe)
      == ((old self).has(unsubscribe)
        or (unsubscribe.address == address and since <= unsubscribe.at))
  }

  @since[address] = min(since, @since.get(address) else since)
}

// A place on the way back, and the newest opt-in to the topic between there and now. If there was
// none, the first Moment stands for it, since no unsubscribe is earlier.
data Visit { place: Place, opted_in_at: Moment }

// Returns which unsubscribes bind whoever has this address. A trail can be too long to recurse on.
pub fn Trails.bonds(
  self,
  address: Address,
  topic: Topic,
  contacts: Contacts,
  replay: ProofOnly<Replay>,
) -> Bonds {
  proved require is_in_order(replay.events), @agrees_with(replay, replay.events.size)
  proved require contacts.agrees_with(replay.recorded, replay.recorded.size)
  claim every unsubscribe: Event {
    result.has(unsubscribe) == replay.is_bound_by(unsubscribe, address, topic, replay.events.size)
  }

  proof replay.only_steps_change_bonds(address, topic, replay.events.size)
  var bonds = Bonds {}
  var pending: List<Visit> = [
    Visit { place: Place { address, mark: @mark(address) }, opted_in_at: first_moment },
  ]

  while pending.pop() is some(visit) {
    invariant every later in pending { later.place.is_on_trail(replay) }
    invariant every unsubscribe: Event {
      replay.is_bound_by(unsubscribe, address, topic, replay.events.size)
        == (bonds.has(unsubscribe)
          or any later in pending { later.binds(unsubscribe, topic, replay) })
    }

    here = visit.place.address
    var opted_in_at = visit.opted_in_at
    position = visit.place.mark.step else {
      bonds.add(here, opted_in_at)  // The trail began here.
      continue
    }

    step = @steps[position]
    proof one_step_back(replay, visit.place, position, step, topic)
    if step.origin is some(origin) {
      if origin.address == here { continue }  // Whoever was here before has gone elsewhere.
      bonds.add(origin.address, max(opted_in_at, step.event.at))
      pending.push(Visit { place: origin, opted_in_at })
    } else if step.is_for(topic) {
      opted_in_at = max(opted_in_at, step.event.at)
    }

    bonds.add(here, max(opted_in_at, step.event.at))
    @add_inherited(edit bonds, position, opted_in_at, topic, contacts, replay)
    pending.push(Visit { place: Place { address: here, mark: step.earlier }, opted_in_at })
  }

  bonds
}

// Adds the unsubscribes that this step took over, but for any that the contact has opted in since.
fn Trails.add_inherited(
  self,
  edit bonds: Bonds,
  position: Size,
  opted_in_at: Moment,
  topic: Topic,
  contacts: Contacts,
  replay: ProofOnly<Replay>,
) {
  proved require is_in_order(replay.events), @agrees_with(replay, replay.events.size)
  proved require contacts.agrees_with(replay.recorded, replay.recorded.size),
    replay.is_step(position)
  claim every unsubscribe: Event {
    bonds.has(unsubscribe)
      == ((old bonds).has(unsubscribe)
        or (opted_in_at <= unsubscribe.at and replay.inherits(unsubscribe, topic, position)))
  }

  step = @steps[position]
  brought = step.origin?.mark.own
  proof what_a_step_inherits(replay, position, step, brought, topic)
  spec before = bonds
  for done, unsubscribe in step.inherited {
    invariant every other: Event {
      bonds.inherited.has(other)
        == (before.inherited.has(other)
          or (step.inherited[..done].has(other)
            and opted_in_at <= other.at
            and replay.inherits(other, topic, position)))
    }

    if unsubscribe.at < opted_in_at or not unsubscribe.leaves(topic) { continue }
    if brought is some(own) and @own_opt_in_ends(unsubscribe, own, topic, contacts, replay) {
      continue
    }

    bonds.inherited.add(unsubscribe)
  }
}
