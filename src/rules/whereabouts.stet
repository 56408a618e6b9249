// Where people and their consents are, as the claims see it. This replays the recorded events one
// at a time, and is kept apart from the periods and links in moves.stet that it judges.
part proofs/whereabouts

import ../addresses { Address }
import ../events { Event }
import ../history { precedes }
import ../topics { Topic }
import ./people { are_one_person, had_reached, joined_address }
import ./promises { is_given_before, opts_in, opts_in_after, wants }

// The events are in order. Each question is about the state after the first `count` of them.
// `recorded` also has the undos and undone moves, which only say how far an unsubscribe reaches.
pub spec data Replay { events: [Event], recorded: [Event], confirm_within: Duration }

pub spec data Route { source: Address, target: Address }

// Returns where the event at this position takes somebody, if it does.
pub spec fn Replay.route(self, position: Int) -> Route? {
  decreases (max(position, 0), 2)

  event = @events.get(position) else return none
  target = match event.action {
    :change_address(change) => change.to
    :merge(survivor) if @given_up_by(event.address, position) is none =>
      @now_at(survivor.into, position)
    else => return none
  }

  if target == event.address { none } else { Route { source: event.address, target } }
}

// Returns the move by which this address was given up, or none if it's in use.
pub spec fn Replay.given_up_by(self, address: Address, count: Int) -> Event? {
  decreases (max(count, 0), 0)

  last = @events.get(count - 1) else return none
  if @route(count - 1) is some(route) {
    if address == route.source { return last }
    if address == route.target { return none }
  }

  is_back = last.address == address and opts_in(last, @events, @confirm_within)
  if is_back { none } else { @given_up_by(address, count - 1) }
}

// Returns the present address of whoever last had this one.
pub spec fn Replay.now_at(self, address: Address, count: Int) -> Address {
  decreases (max(count, 0), 1)

  if count <= 0 or @given_up_by(address, count) is none { return address }
  before = @now_at(address, count - 1)
  route = @route(count - 1) else return before
  if route.source == address or route.source == before { route.target } else { before }
}

// Returns the address that holds this consent. Each move since it was given carries it along.
pub spec fn Replay.holder(self, consent: Event, count: Int) -> Address {
  decreases max(count, 0)

  last = @events.get(count - 1) else return consent.address
  before = @holder(consent, count - 1)
  route = @route(count - 1) else return before
  if route.source == before and is_given_before(consent, last) { route.target } else { before }
}

// The event is an unsubscribe at an address that was given up, and that nobody has had since.
pub spec fn Replay.is_unclaimed(self, unsubscribe: Event, count: Int) -> Bool {
  unsubscribe.action is :unsubscribe(_)
    and @events.first_items(count).has(unsubscribe)
    and @given_up_by(unsubscribe.address, count) is some(left)
    and precedes(left, unsubscribe)
}

// Whoever has this address has made an opt-in that ends the unsubscribe. It's still their own after
// a change of address, but not once they're merged into somebody else.
pub spec fn Replay.own_opt_in_ends(
  self,
  unsubscribe: Event,
  address: Address,
  topic: Topic,
  count: Int,
) -> Bool {
  decreases max(count, 0)

  last = @events.get(count - 1) else return false
  before = @own_opt_in_ends(unsubscribe, address, topic, count - 1)
  if @route(count - 1) is some(route) {
    if address == route.source { return false }
    is_arriving = address == route.target and last.action is :change_address(_)
    return before or (is_arriving and @own_opt_in_ends(unsubscribe, route.source, topic, count - 1))
  }

  before
    or (last.address == address
      and opts_in_after(last, unsubscribe, @events, @confirm_within)
      and wants(last, topic)
      and had_reached(@recorded, unsubscribe, last))
}

// The event at this position is a move from or to the address, or an opt-in there.
pub spec fn Replay.is_used(self, address: Address, position: Int) -> Bool {
  event = @events.get(position) else return false
  match @route(position) {
    some(route) => address == route.source or address == route.target
    none => address == event.address and opts_in(event, @events, @confirm_within)
  }
}

// The event at this position shows who has an unclaimed unsubscribe's address next, and they hadn't
// ended it before they came.
pub spec fn Replay.inherits(self, unsubscribe: Event, topic: Topic, position: Int) -> Bool {
  unsubscribe.action is :unsubscribe(choice)
    and topic.lies_within(choice.topic)
    and @is_unclaimed(unsubscribe, position)
    and @is_used(unsubscribe.address, position)
    and not (@route(position) is some(route)
      and @own_opt_in_ends(unsubscribe, route.source, topic, position))
}

// Whoever has this address could have made that unsubscribe, since they had its address then,
// earlier or next, and they haven't opted in to the topic since. A move carries this along, and
// unlike an opt-in, it ends nothing: if either of its two contacts was bound, the one that's left
// is.
pub spec fn Replay.is_bound_by(
  self,
  unsubscribe: Event,
  address: Address,
  topic: Topic,
  count: Int,
) -> Bool {
  decreases max(count, 0)

  last = @events.get(count - 1) else return address == unsubscribe.address
  before = @is_bound_by(unsubscribe, address, topic, count - 1)
  is_new = (@is_used(unsubscribe.address, count - 1) and last.at <= unsubscribe.at)
    or @inherits(unsubscribe, topic, count - 1)
  if @route(count - 1) is some(route) {
    if address == route.source { return false }
    if address != route.target { return before }
    return before or is_new or @is_bound_by(unsubscribe, route.source, topic, count - 1)
  }

  if address != last.address { return before }
  (before or is_new)
    and not (opts_in_after(last, unsubscribe, @events, @confirm_within) and wants(last, topic))
}

// A consent is never carried to a stranger.
pub proof fn consent_stays_with_its_person(replay: Replay, consent: Event) {
  claim are_one_person(replay.events, consent.address, replay.holder(consent, replay.events.size))

  holder_is_same_person(replay, consent, replay.events.size)
}

// Once I change my address, the old one stays given up until somebody signs up with it or changes
// to it. No import or merge revives it.
pub proof fn old_address_stays_given_up(replay: Replay, position: Int, count: Int) {
  require 0 <= position < count <= replay.events.size

  spec old_address = replay.events[position].address

  require replay.events[position].action is :change_address(change) and change.to != old_address
  require every later in replay.events[position + 1..count] {
    not (later.action is :sign_up(_) and later.address == old_address)
      and not (later.action is :change_address(back) and back.to == old_address)
  }

  decreases count

  claim replay.given_up_by(old_address, count) is not none

  if count > position + 1 {
    old_address_stays_given_up(replay, position, count - 1)
    if joined_address(replay.events[count - 1]) is some(into) {
      present_address_is_in_use(replay, into, count - 1)
    }
  }
}

// No event takes my address, or a consent that it holds, unless it's that event's own `address`.
pub proof fn event_takes_only_from_its_own_address(replay: Replay, position: Int, mine: Address) {
  require 0 <= position < replay.events.size, replay.events[position].address != mine
  claim if replay.given_up_by(mine, position) is none {
    replay.given_up_by(mine, position + 1) is none
  }

  claim every consent: Event {
    if replay.holder(consent, position) == mine { replay.holder(consent, position + 1) == mine }
  }
}

// A merge of an address that's given up leaves every address and every consent as it was.
pub proof fn merge_of_old_address_moves_nothing(replay: Replay, position: Int) {
  require 0 <= position < replay.events.size, replay.events[position].action is :merge(_)
  require replay.given_up_by(replay.events[position].address, position) is not none
  claim every address: Address {
    replay.given_up_by(address, position + 1) == replay.given_up_by(address, position)
  }

  claim every consent: Event {
    replay.holder(consent, position + 1) == replay.holder(consent, position)
  }
}

// A request puts no old address back in use, and leaves every other address and consent as it was.
pub proof fn request_moves_nothing(replay: Replay, position: Int) {
  require 0 <= position < replay.events.size, replay.events[position].action is :request(_)
  claim every address: Address {
    replay.given_up_by(address, position + 1) == replay.given_up_by(address, position)
  }

  claim every consent: Event {
    replay.holder(consent, position + 1) == replay.holder(consent, position)
  }
}

// If no move names my address, other people's moves never take it or its consents away.
pub proof fn unmoved_address_is_left_alone(replay: Replay, address: Address, count: Int) {
  require every event in replay.events {
    if joined_address(event) is some(joined) { event.address != address and joined != address }
  }

  decreases max(count, 0)
  claim replay.given_up_by(address, count) is none
  claim every consent: Event {
    if consent.address == address { replay.holder(consent, count) == address }
  }

  claim every other: Address {
    (replay.now_at(other, count) == address) == (other == address)
  }

  if count > 0 { unmoved_address_is_left_alone(replay, address, count - 1) }
}
