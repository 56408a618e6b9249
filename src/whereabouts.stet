// Where people and their consents are, as the claims see it. This replays the recorded events one
// at a time, and is kept apart from the periods and links in moves.stet that it judges.
import ./addresses { Address }
import ./events { Event }
import ./promises { opts_in_after }

// The events are in order. Each question is about the state after the first `count` of them.
pub spec data Replay { events: [Event], confirm_within: Duration }

pub spec data Route { source: Address, target: Address }

// Returns where the event at this position takes somebody, if it does.
pub spec fn Replay.route(self, position: Int) -> Route? {
  decreases (max(position, 0), 2)

  event = @events.get(position) else return none
  route = match event.action {
    :change_address(change) => Route { source: event.address, target: change.to }
    :merge(survivor) => Route {
      source: @now_at(event.address, position),
      target: @now_at(survivor.into, position),
    }
    else => return none
  }

  if route.source == route.target { none } else { route }
}

// Returns the move by which this address was given up, or none if it's in use.
pub spec fn Replay.given_up_by(self, address: Address, count: Int) -> Event? {
  decreases (max(count, 0), 0)

  last = @events.get(count - 1) else return none
  if @route(count - 1) is some(route) {
    if address == route.source { return last }
    if address == route.target { return none }
  }

  left = @given_up_by(address, count - 1) else return none
  is_back = last.address == address and opts_in_after(last, left, @events, @confirm_within)
  if is_back { none } else { left }
}

// Returns the present address of whoever last had this one.
pub spec fn Replay.now_at(self, address: Address, count: Int) -> Address {
  decreases (max(count, 0), 1)

  if count <= 0 or @given_up_by(address, count) is none { return address }
  before = @now_at(address, count - 1)
  route = @route(count - 1) else return before
  if route.source == address or route.source == before { route.target } else { before }
}

// Returns the address that holds a consent which was given at this one. Each move from then on
// carries it along.
pub spec fn Replay.holder(self, address: Address, given_at: Moment, count: Int) -> Address {
  decreases max(count, 0)

  last = @events.get(count - 1) else return address
  before = @holder(address, given_at, count - 1)
  route = @route(count - 1) else return before
  if route.source == before and given_at <= last.at { route.target } else { before }
}
