// Where each address's mail has gone. An address that was given up may be used again, even by
// somebody else, so a move joins one period of an address's use to a period of another's.
part proofs/moves

import ./addresses { Address }
import ./consents { Consent, are_all_of }
import ./events { Event }
import ./history { have_distinct_ids, is_in_order, precedes }
import ./rules/promises { is_given_before, opts_in }
import ./rules/whereabouts { Replay }

pub type Moves {
  periods: List<Period> = [],
  by_address: Map<Address, List<PeriodId>> = Map(),  // oldest first; only the last may be open
  homes: ProofOnly<List<Address>> = proof_only([]),  // the address that each period leads to
}
  claim @is_well_linked()
  claim @is_well_listed()

type PeriodId = index of Moves.periods

// `next` is a later period of the same person's. Following it always leads to an open one.
data Period { address: read Address, ended_by: read Event? = none, next: PeriodId? = none }

pub spec fn Moves.given_up_by(self, address: Address) -> Event? {
  last = @by_address.get(address)?.last() else return none
  @periods.get(Int(last))?.ended_by
}

pub spec fn Moves.holder(self, consent: Event) -> Address {
  ids = @by_address.get(consent.address) else return consent.address
  position = ids.find_where(id => not @ended_before(id, consent)) else return consent.address
  @homes.get(Int(ids[position])) else consent.address
}

// Addresses were given up, and consents were carried, just as the first `count` events say.
pub spec fn Moves.agrees_with(self, replay: Replay, count: Int) -> Bool {
  (every address: Address { @given_up_by(address) == replay.given_up_by(address, count) })
    and (every address: Address { @now_at(address) == replay.now_at(address, count) })
    and every consent: Event { @holder(consent) == replay.holder(consent, count) }
}

// What an event did, given those before it. Trails is built from these.
pub type Effect =
  | opted_in
  | moved_to(read Address)  // for a merge, that's the survivor's address at the time
  | unclaimed               // it's an unsubscribe at an address that was given up
  | nothing

pub spec fn Effect.agrees_with(self, replay: Replay, position: Int) -> Bool {
  event = replay.events.get(position) else return false
  is_unclaimed =
    event.action is :unsubscribe(_) and replay.given_up_by(event.address, position) is not none
  match self {
    :opted_in => opts_in(event, replay.events, replay.confirm_within)
    :moved_to(target) => replay.route(position) is some(route) and route.target == target
    :unclaimed => is_unclaimed
    :nothing => not is_unclaimed and not replay.is_step(position)
  }
}

// Applies the events in order. Returns where they leave each address and consent, and the effect of
// each event. `replay` is only for the proof.
pub fn fold(
  events: [read Event],
  consents: [Consent],
  replay: ProofOnly<Replay>,
) -> (Moves, List<Effect>) {
  from events
  proved require replay.events == events, is_in_order(events), have_distinct_ids(events)
  proved require are_all_of(consents, events, replay.confirm_within)
  claim result.0.agrees_with(replay, events.size) and result.1.size == events.size
  claim every position, effect in result.1 { effect.agrees_with(replay, position) }

  confirmed = confirmed_ids(consents)
  var moves = Moves {}, effects = List<Effect>()
  effects.reserve(events.size)
  for done, event in events {
    invariant moves.agrees_with(replay, done) and effects.size == done
    invariant every later in events[done..] { moves.is_no_later_than(later) }

    is_opt_in = event.action is :sign_up(_) and confirmed.has(event.id)
    effects.push(moves.apply(event, is_opt_in, proof_only(done), replay))
  }

  for at in 0..moves.periods.size { _ = moves.shorten_path(PeriodId.at(moves.periods, at)) }
  (moves, effects)
}

fn Moves.apply(
  edit self,
  take event: read Event,
  is_opt_in: Bool,
  position: ProofOnly<Int>,
  replay: ProofOnly<Replay>,
) -> Effect {
  from self, event
  proved require replay.events.get(position) == event
  proved require is_opt_in == opts_in(event, replay.events, replay.confirm_within)
  proved require @agrees_with(replay, position), @is_no_later_than(event)
  claim @agrees_with(replay, position + 1) and @is_no_later_than(event)
  claim result.agrees_with(replay, position)

  match event.action {
    // An address is in use again once somebody opts in with it, or moves to it.
    :sign_up(_) if is_opt_in => {
      if @vacated_by(event.address) is not none { _ = @open_period(event.address) }
      :opted_in
    }
    :unsubscribe(_) if @vacated_by(event.address) is not none => :unclaimed
    :change_address(change) if change.to != event.address => {
      target = @open_period(change.to)
      @move_to(target, event)
    }

    // A merge never revives an old address. One may name the survivor, but not the duplicate,
    // since its last holder may be somebody else, as with a placeholder.
    :merge(survivor) if @vacated_by(event.address) is none => {
      target = @contact_period(survivor.into)
      @move_to(target, event)
    }
    else => :nothing
  }
}

// Moves whoever has the event's address to this open period, unless they're there already.
fn Moves.move_to(edit self, target: PeriodId, take event: read Event) -> Effect {
  from self, event
  proved require @is_open(target), @is_no_later_than(event)

  source = @open_period(event.address)
  if source == target { return :nothing }
  @close(source, target, event)
  :moved_to(@periods[target].address)
}

fn confirmed_ids(consents: [Consent]) -> Set<Str> {
  from consents
  claim every consent in consents {
    if consent.confirmed is not none { result.has(consent.event.id) }
  }

  claim every id in result {
    any consent in consents { consent.confirmed is not none and consent.event.id == id }
  }

  var confirmed = Set<Str>()
  for consent in consents {
    if consent.confirmed is not none { confirmed.add(consent.event.id) }
  }

  confirmed
}

// Returns the address's open period, and begins one if it has none.
fn Moves.open_period(edit self, address: read Address) -> PeriodId {
  from address
  claim @is_open(result) and @periods[result].address == address
  claim @periods.size >= old @periods.size and @periods[..old @periods.size] == old @periods
  claim every event: Event {
    if (old self).is_no_later_than(event) { @is_no_later_than(event) }
  }

  claim every other: Address {
    @given_up_by(other) == if other == address { none } else { (old self).given_up_by(other) }
  }

  claim every other: Address {
    @now_at(other) == if other == address { address } else { (old self).now_at(other) }
  }

  claim every consent: Event { @holder(consent) == (old self).holder(consent) }

  if @last_period(address) is some(id) and @periods[id].next is none { return id }
  @periods.push(Period { address })
  @homes = proof_only(@homes + [address])
  id = PeriodId.at(@periods, @periods.size - 1)
  @by_address.get_or_insert(address, []).push(id)
  id
}

// Returns the open period of whoever last had this address.
fn Moves.contact_period(edit self, address: read Address) -> PeriodId {
  from address
  claim @is_open(result) and @periods[result].address == (old self).now_at(address)
  claim @keeps_open_periods(old self) and @answers_as(old self)
  claim every event: Event {
    if (old self).is_no_later_than(event) { @is_no_later_than(event) }
  }

  if @last_period(address) is some(id) { @shorten_path(id) } else { @open_period(address) }
}

fn Moves.close(edit self, id: PeriodId, next: PeriodId, event: read Event) {
  from event
  proved require id != next, @is_open(id), @is_open(next), @is_no_later_than(event)
  spec source = old @periods[id].address
  spec target = old @periods[next].address
  claim @is_no_later_than(event)
  claim every address: Address {
    @given_up_by(address) == if address == source { event } else { (old self).given_up_by(address) }
  }

  claim every address: Address {
    before = (old self).now_at(address)
    @now_at(address) == if before == source { target } else { before }
  }

  claim every consent: Event {
    before = (old self).holder(consent)
    @holder(consent)
      == if before == source and is_given_before(consent, event) { target } else { before }
  }

  @homes = proof_only(@homes.map(home => if home == source { target } else { home }))
  @periods[id].ended_by = event
  @periods[id].next = next
}

// Returns the open period that this one leads to, and points each period on the way straight at it.
fn Moves.shorten_path(edit self, start: PeriodId) -> PeriodId {
  claim @is_open(result) and @periods[result].address == @homes[Int(start)]
  claim @is_same_as(old self)
  claim @answers_as(old self)

  open = @destination(start)
  var id = start
  while @periods[id].next is some(next) {
    @periods[id].next = open
    id = next
  }

  open
}

fn Moves.destination(self, start: PeriodId) -> PeriodId {
  claim @is_open(result) and @periods[result].address == @homes[Int(start)]

  var id = start
  while @periods[id].next is some(next) { id = next }
  id
}

fn Moves.last_period(self, address: Address) -> PeriodId? { @by_address.get(address)?.last() }

// Returns the address of whoever had the consent's address when it was given.
pub fn Moves.follow(self, consent: Consent) -> Address {
  claim result == @holder(consent.event)

  address = consent.event.address
  ids = @by_address.get(address) else return address
  earlier = ids.partition_point(
    id => @periods[id].ended_by is some(end) and not consent.is_given_before(end)
  )
  if ids.get(earlier) is some(id) { @periods[@destination(id)].address } else { address }
}

// Returns the event by which this address was given up, or none if it's in use.
pub fn Moves.vacated_by(self, address: Address) -> read Event? {
  claim result == @given_up_by(address)

  @periods[try @last_period(address)].ended_by
}
