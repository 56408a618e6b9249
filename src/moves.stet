// Where each address's mail has gone.
import ./addresses { Address }
import ./consents { Consent }
import ./events { Event }

pub type Moves {
  vacated: Map<Address, Move>,                // the addresses that are out of use
  departures: Map<Address, List<Departure>>,  // newest first
}

data Move { event: read Event, source: Address, target: Address }

// What left an address at this time is now at `destination`, perhaps after more moves.
data Departure { at: Moment, destination: Address }

// The events have to be in order of time.
pub fn Moves.new(events: [Event], consents: [Consent]) -> Moves {
  from events

  var confirmed = Set<Str>()
  for consent in consents {
    if consent.confirmed is not none { confirmed.add(consent.event.id) }
  }

  var moves = List<Move>(), vacated = Map<Address, Move>()
  for event in events {
    // An address is in use again once somebody opts in with it, or moves to it.
    if event.action is :sign_up(_)
        and confirmed.has(event.id)
        and vacated.get(event.address) is some(left)
        and event.at > left.event.at {
      _ = vacated.swap_remove(event.address)
    }

    move = move_for(event, vacated) else continue
    if move.source == move.target { continue }
    _ = vacated.swap_remove(move.target)
    vacated[move.source] = move
    moves.push(move)
  }

  Moves { vacated, departures: departures(moves) }
}

// A change of address names two mailboxes. A merge names two contacts, each by any address that it
// has had, so it never brings an old address back into use.
fn move_for(event: Event, vacated: Map<Address, Move>) -> Move? {
  from event

  match event.action {
    :change_address(change) => Move { event, source: event.address, target: change.to }
    :merge(survivor) => Move {
      event,
      source: current(event.address, vacated),
      target: current(survivor.into, vacated),
    }
    else => none
  }
}

// This ends, because a move's target is always put in use, and so the moves can't form a loop.
fn current(address: Address, vacated: Map<Address, Move>) -> Address {
  var latest = address
  while vacated.get(latest) is some(move) { latest = move.target }
  latest
}

// Works backward, so that each move's destination follows from that of the next one.
fn departures(moves: [Move]) -> Map<Address, List<Departure>> {
  var found = Map<Address, List<Departure>>()
  for move in reverse moves {
    destination = copy (found.get(move.target)?.last()?.destination else move.target)
    found.get_or_insert(move.source, []).push(Departure { at: move.event.at, destination })
  }

  found
}

// Returns the address of whoever had this one at that time. Earlier moves don't count, since an
// address that was given up may be used again, even by somebody else.
pub fn Moves.follow(self, address: Address, since: Moment) -> Address {
  next = @departures.get(address)?.last_where(departure => departure.at >= since)
  next?.destination else address
}

// Returns the event by which this address was given up, or none if it's in use.
pub fn Moves.vacated_by(self, address: Address) -> read Event? { @vacated.get(address)?.event }
