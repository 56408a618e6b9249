part of whereabouts

// The event at this position is a move or an opt-in.
pub spec fn Replay.is_step(self, position: Int) -> Bool {
  @events.get(position) is some(event)
    and (@route(position) is not none or opts_in(event, @events, @confirm_within))
}

// Returns how many events had happened once this step was made. With no step, that's the start.
pub spec fn count_through(step: Int?) -> Int {
  if step is some(position) { position + 1 } else { 0 }
}

// Returns the position of the address's last step among the first `count` events.
pub spec fn Replay.last_step(self, address: Address, count: Int) -> Int? {
  decreases max(count, 0)
  claim if result is some(position) { 0 <= position < count and @is_used(address, position) }

  if count <= 0 { return none }
  if @is_used(address, count - 1) { count - 1 } else { @last_step(address, count - 1) }
}

// Returns the position of the last step that added to the own opt-ins of whoever has the address,
// leaving aside a move that only passed them on.
pub spec fn Replay.own_step(self, address: Address, count: Int) -> Int? {
  decreases max(count, 0)
  claim if result is some(position) { @is_own_step(position) and position < count }

  if count <= 0 { return none }
  last = count - 1
  before = @own_step(address, last)
  if not @is_used(address, last) { return before }
  route = @route(last) else return last
  if address == route.source { return none }
  brought = if @events[last].action is :merge(_) { none } else { @own_step(route.source, last) }
  if brought is none { before } else if before is none { brought } else { last }
}

pub spec fn Replay.is_own_step(self, position: Int) -> Bool {
  @is_step(position) and @events[position].action is not :merge(_)
}

// There's such a step, and the contact that made it had ended the unsubscribe by then.
pub spec fn Replay.own_opt_in_ends_at(self, unsubscribe: Event, topic: Topic, step: Int?) -> Bool {
  position = step else return false
  event = @events.get(position) else return false
  @own_opt_in_ends(unsubscribe, @route(position)?.target else event.address, topic, position + 1)
}

pub proof fn Replay.only_own_steps_end(self, address: Address, topic: Topic, count: Int) {
  require 0 <= count <= @events.size
  decreases count
  claim every unsubscribe: Event {
    @own_opt_in_ends(unsubscribe, address, topic, count)
      == @own_opt_in_ends_at(unsubscribe, topic, @own_step(address, count))
  }

  if count > 0 {
    @only_own_steps_end(address, topic, count - 1)
    if @route(count - 1) is some(route) { @only_own_steps_end(route.source, topic, count - 1) }
  }
}

pub proof fn Replay.only_later_events_end(self, unsubscribe: Event, topic: Topic, count: Int) {
  require history.is_in_order(@events),
    0 < count <= @events.size,
    @events[count - 1].at <= unsubscribe.at
  decreases count
  claim every address: Address { not @own_opt_in_ends(unsubscribe, address, topic, count) }

  if count > 1 { @only_later_events_end(unsubscribe, topic, count - 1) }
}

// An unsubscribe is unclaimed from when it's made at a given-up address, until that's used.
pub proof fn Replay.unclaimed_after(self, position: Int) {
  require history.is_in_order(@events), 0 <= position < @events.size

  spec event = @events[position]

  claim every unsubscribe: Event {
    is_new = unsubscribe == event
      and event.action is :unsubscribe(_)
      and @given_up_by(event.address, position) is not none
    @is_unclaimed(unsubscribe, position + 1)
      == (is_new
        or (@is_unclaimed(unsubscribe, position) and not @is_used(unsubscribe.address, position)))
  }

  @given_up_by_an_earlier_event(event.address, position)
}

proof fn Replay.given_up_by_an_earlier_event(self, address: Address, count: Int) {
  require 0 <= count <= @events.size
  decreases count
  claim if @given_up_by(address, count) is some(left) { @events[..count].has(left) }

  if count > 0 { @given_up_by_an_earlier_event(address, count - 1) }
}

// Between an address's steps, the same unsubscribes bind it.
pub proof fn Replay.only_steps_change_bonds(self, address: Address, topic: Topic, count: Int) {
  require history.is_in_order(@events), 0 <= count <= @events.size
  decreases count
  claim every unsubscribe: Event {
    @is_bound_by(unsubscribe, address, topic, count)
      == @is_bound_by(unsubscribe, address, topic, count_through(@last_step(address, count)))
  }

  if count > 0 and not @is_used(address, count - 1) {
    @only_steps_change_bonds(address, topic, count - 1)
  }
}

pub proof fn present_address_is_in_use(replay: Replay, address: Address, count: Int) {
  require count <= replay.events.size
  decreases max(count, 0)
  claim replay.given_up_by(replay.now_at(address, count), count) is none

  if count > 0 { present_address_is_in_use(replay, address, count - 1) }
}

// Both ends of a route are the person's whose address the move names.
proof fn route_is_same_person(replay: Replay, position: Int) {
  require 0 <= position < replay.events.size
  decreases (position, 1)
  claim if replay.route(position) is some(route) {
    are_one_person(replay.events, route.source, route.target)
  }

  move = replay.events[position]
  if joined_address(move) is some(joined) {
    people.every_move_joins(replay.events, move)

    // A merge's route ends at the survivor's present address.
    present_address_is_same_person(replay, joined, position)
    people.one_person_is_an_equivalence(replay.events)
  }
}

proof fn present_address_is_same_person(replay: Replay, address: Address, count: Int) {
  require 0 <= count <= replay.events.size
  decreases (count, 0)
  claim are_one_person(replay.events, address, replay.now_at(address, count))

  if count > 0 {
    present_address_is_same_person(replay, address, count - 1)
    route_is_same_person(replay, count - 1)
    people.one_person_is_an_equivalence(replay.events)
  }
}

proof fn holder_is_same_person(replay: Replay, consent: Event, count: Int) {
  require 0 <= count <= replay.events.size
  decreases count
  claim are_one_person(replay.events, consent.address, replay.holder(consent, count))

  if count > 0 {
    holder_is_same_person(replay, consent, count - 1)
    route_is_same_person(replay, count - 1)
    people.one_person_is_an_equivalence(replay.events)
  }
}
