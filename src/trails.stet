// How each contact came to its address: the moves that made it, and the opt-ins between them.
// It tells a person's own opt-in from one that a move brought them from another contact.
part proofs/trails

import ./addresses { Address }
import ./events { Event }
import ./history { is_in_order }
import ./promises
import ./topics { Topic }
import ./whereabouts { Replay }

// A step is a move or an opt-in. It's numbered by its event, counting from 1, and 0 is the start.
pub type Trails { steps: Map<Size, Step> = Map(), latest: Map<Address, Size> = Map() }

data Step {
  event: read Event,
  earlier: Size,   // the step before, at the address that opted in or was moved to
  origin: Place?,  // for a move, the address that it gave up, and the step before there
}

data Place { address: Address, step: Size }

// These are just the steps of the first `count` events.
pub spec fn Trails.agrees_with(self, replay: Replay, count: Int) -> Bool {
  (every address: Address { @last_step(address) == replay.last_step(address, count) })
    and every number in 1..=count {
      if replay.is_step(number) {
        @steps.get(number) is some(step) and step.agrees_with(replay, number)
      }
    }
}

pub fn Trails.new() -> Trails { Trails {} }

fn Trails.last_step(self, address: Address) -> Size { @latest.get(address) else 0 }

pub fn Trails.add_opt_in(edit self, number: Size, event: read Event) {
  from event

  @steps[number] = Step { event, earlier: @last_step(event.address), origin: none }
  @latest[event.address] = number
}

pub fn Trails.add_move(
  edit self,
  number: Size,
  event: read Event,
  source: Address,
  target: Address,
) {
  from event

  origin = Place { address: source, step: @last_step(source) }
  @steps[number] = Step { event, earlier: @last_step(target), origin }
  @latest[source] = number
  @latest[target] = number
}

// For each address that a contact has had, the time from which an unsubscribe there binds it.
pub type Bonds { since: Map<Address, Moment> = Map() }

pub fn Bonds.has(self, exit: Event) -> Bool {
  @since.get(exit.address) is some(since) and since <= exit.at
}

fn Bonds.add(edit self, address: Address, since: Moment) {
  claim every exit: Event {
    @has(exit) == ((old self).has(exit) or (exit.address == address and since <= exit.at))
  }

  @since[address] = min(since, @since.get(address) else since)
}

const earliest = Moment.checked_from_micros(-(1 << 59)) else panic("that's the first Moment")

// A place on the way back, and the newest opt-in to the topic between there and now.
data Visit { place: Place, opted_in_at: Moment }

// Returns which unsubscribes bind whoever has this address. A trail can be too long to recurse on.
pub fn Trails.bonds(self, address: Address, topic: Topic, replay: ProofOnly<Replay>) -> Bonds {
  proved require is_in_order(replay.events), @agrees_with(replay, replay.events.size)
  claim every exit: Event {
    result.has(exit) == replay.is_bound_by(exit, address, topic, replay.events.size)
  }

  proof replay.only_steps_change_bonds(address, topic, replay.events.size)
  var bonds = Bonds {}
  var pending: List<Visit> = [
    Visit { place: Place { address, step: @last_step(address) }, opted_in_at: earliest },
  ]

  while pending.pop() is some(visit) {
    invariant every later in pending { later.place.is_on_trail(replay) }
    invariant every exit: Event {
      replay.is_bound_by(exit, address, topic, replay.events.size)
        == (bonds.has(exit) or any later in pending { later.binds(exit, topic, replay) })
    }

    here = visit.place.address
    var opted_in_at = visit.opted_in_at
    if visit.place.step == 0 {
      bonds.add(here, opted_in_at)
      continue
    }

    step = @steps[visit.place.step]
    proof one_step_back(replay, visit.place, step, topic)
    if step.origin is some(origin) {
      if origin.address == here { continue }  // Whoever was here before has gone elsewhere.
      pending.push(Visit { place: origin, opted_in_at })
    } else if step.event.topic() is some(wanted) and wanted.covers(topic) {
      opted_in_at = max(opted_in_at, step.event.at)
    }

    bonds.add(here, max(opted_in_at, step.event.at))
    pending.push(Visit { place: Place { address: here, step: step.earlier }, opted_in_at })
  }

  bonds
}
