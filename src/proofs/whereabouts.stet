part of whereabouts

proof fn present_address_is_in_use(replay: Replay, address: Address, count: Int) {
  require count <= replay.events.size
  decreases max(count, 0)
  claim replay.given_up_by(replay.now_at(address, count), count) is none

  if count > 0 { present_address_is_in_use(replay, address, count - 1) }
}

// Both ends of a route are the person's whose address the move names.
proof fn route_is_same_person(replay: Replay, position: Int) {
  require 0 <= position < replay.events.size
  decreases (position, 1)
  claim if replay.route(position) is some(route) {
    are_one_person(replay.events, route.source, route.target)
  }

  move = replay.events[position]
  if joined_address(move) is some(joined) {
    people.every_move_joins(replay.events, move)

    // A merge's route runs between the present addresses of the two that it names.
    present_address_is_same_person(replay, move.address, position)
    present_address_is_same_person(replay, joined, position)
    people.one_person_is_an_equivalence(replay.events)
  }
}

proof fn present_address_is_same_person(replay: Replay, address: Address, count: Int) {
  require 0 <= count <= replay.events.size
  decreases (count, 0)
  claim are_one_person(replay.events, address, replay.now_at(address, count))

  if count > 0 {
    present_address_is_same_person(replay, address, count - 1)
    route_is_same_person(replay, count - 1)
    people.one_person_is_an_equivalence(replay.events)
  }
}

proof fn holder_is_same_person(replay: Replay, address: Address, given_at: Moment, count: Int) {
  require 0 <= count <= replay.events.size
  decreases count
  claim are_one_person(replay.events, address, replay.holder(address, given_at, count))

  if count > 0 {
    holder_is_same_person(replay, address, given_at, count - 1)
    route_is_same_person(replay, count - 1)
    people.one_person_is_an_equivalence(replay.events)
  }
}
