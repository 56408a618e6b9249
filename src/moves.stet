// Where each address's mail has gone. An address that was given up may be used again, even by
// somebody else, so a move joins one period of an address's use to a period of another's.
import ./addresses { Address }
import ./consents { Consent }
import ./events { Event }

pub type Moves {
  periods: List<Period> = [],
  by_address: Map<Address, List<PeriodId>> = Map(),  // oldest first; only the last may be open
}

type PeriodId = index of Moves.periods

// `next` is a later period of the same person's. Following it always leads to an open one.
data Period { address: Address, ended_by: read Event? = none, next: PeriodId? = none }

// The events have to be in order of time.
pub fn Moves.new(events: [Event], consents: [Consent]) -> Moves {
  from events

  var confirmed = Set<Str>()
  for consent in consents {
    if consent.confirmed is not none { confirmed.add(consent.event.id) }
  }

  var moves = Moves {}
  for event in events {
    match event.action {
      // An address is in use again once somebody opts in with it, or moves to it.
      :sign_up(_) => if confirmed.has(event.id)
          and moves.vacated_by(event.address) is some(left)
          and event.at > left.at {
        _ = moves.open_period(event.address)
      }
      :change_address(change) => if change.to != event.address {
        source = moves.open_period(event.address)
        target = moves.open_period(change.to)
        moves.close(source, target, event)
      }

      // A merge names each contact by any address that it has had, and never revives an old one.
      :merge(survivor) => {
        source = moves.contact_period(event.address)
        target = moves.contact_period(survivor.into)
        if source != target { moves.close(source, target, event) }
      }
      else => {}
    }
  }

  for at in 0..moves.periods.size { _ = moves.shorten_path(PeriodId.at(moves.periods, at)) }
  moves
}

// Returns the address's open period, and begins one if it has none.
fn Moves.open_period(edit self, address: Address) -> PeriodId {
  if @last_period(address) is some(id) and @periods[id].next is none { return id }
  @periods.push(Period { address })
  id = PeriodId.at(@periods, @periods.size - 1)
  @by_address.get_or_insert(address, []).push(id)
  id
}

// Returns the open period of whoever last had this address.
fn Moves.contact_period(edit self, address: Address) -> PeriodId {
  if @last_period(address) is some(id) { @shorten_path(id) } else { @open_period(address) }
}

fn Moves.close(edit self, id: PeriodId, next: PeriodId, event: read Event) {
  from event

  @periods[id].ended_by = event
  @periods[id].next = next
}

// Returns the open period that this one leads to, and points each period on the way straight at it.
fn Moves.shorten_path(edit self, start: PeriodId) -> PeriodId {
  open = @destination(start)
  var id = start
  while @periods[id].next is some(next) {
    @periods[id].next = open
    id = next
  }

  open
}

fn Moves.destination(self, start: PeriodId) -> PeriodId {
  var id = start
  while @periods[id].next is some(next) { id = next }
  id
}

fn Moves.last_period(self, address: Address) -> PeriodId? { @by_address.get(address)?.last() }

// Returns the address of whoever had this one at that time.
pub fn Moves.follow(self, address: Address, since: Moment) -> Address {
  ids = @by_address.get(address) else return address
  earlier = ids.partition_point(id => @periods[id].ended_by is some(end) and end.at < since)
  if ids.get(earlier) is some(id) { @periods[@destination(id)].address } else { address }
}

// Returns the event by which this address was given up, or none if it's in use.
pub fn Moves.vacated_by(self, address: Address) -> read Event? {
  @periods[try @last_period(address)].ended_by
}
