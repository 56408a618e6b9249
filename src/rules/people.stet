// Which addresses are one person's, as the claims see it. This speaks only of recorded events, and
// is kept apart from the union-find in contacts.stet that it judges.
import ../addresses { Address }
import ../events { Event }
import ../history { is_undo_of, precedes }

// Returns the address that a change of address or a merge joins to its own.
pub spec fn joined_address(event: Event) -> Address? {
  match event.action {
    :change_address(change) => change.to
    :merge(survivor) => survivor.into
    else => none
  }
}

// A chain of these events' merges and changes of address, in either direction, links the two.
pub spec fn are_one_person(events: [Event], one: Address, other: Address) -> Bool {
  claim if one == other { result }

  last = events.last() else return one == other
  earlier = events[..events.size - 1]
  if are_one_person(earlier, one, other) { return true }

  joined = joined_address(last) else return false
  (are_one_person(earlier, one, last.address) and are_one_person(earlier, joined, other))
    or (are_one_person(earlier, one, joined) and are_one_person(earlier, last.address, other))
}

pub spec fn were_one_person(events: [Event], one: Address, other: Address, before: Event) -> Bool {
  are_one_person(events.filter(event => precedes(event, before)), one, other)
}

// An undone move still joins its addresses for what's dated at or before its first undo.
pub spec fn still_joins(move: Event, events: [Event], date: Moment) -> Bool {
  not any undo in events { is_undo_of(undo, move) and undo.at < date }
}

pub spec fn joins_for(events: [Event], date: Moment) -> [Event] {
  events.filter(event => still_joins(event, events, date))
}

// The unsubscribe or request counts at this address.
pub spec fn reaches(events: [Event], event: Event, address: Address) -> Bool {
  are_one_person(joins_for(events, event.at), event.address, address)
}

// The moves before the sign-up had already brought the unsubscribe to its address.
pub spec fn had_reached(events: [Event], unsubscribe: Event, sign_up: Event) -> Bool {
  were_one_person(joins_for(events, unsubscribe.at), unsubscribe.address, sign_up.address, sign_up)
}

// No merge or change of address is overlooked.
pub proof fn every_move_joins(events: [Event], move: Event) {
  require events.has(move)
  claim if joined_address(move) is some(joined) { are_one_person(events, move.address, joined) }

  earlier = events[..events.size - 1]
  if earlier.has(move) { every_move_joins(earlier, move) }
}

// If no move leads into or out of a group of addresses, nobody outside is taken for one of them.
pub proof fn only_moves_join(events: [Event], group: [Address], one: Address, other: Address) {
  require every move in events {
    if joined_address(move) is some(joined) { group.has(move.address) == group.has(joined) }
  }

  claim if are_one_person(events, one, other) { group.has(one) == group.has(other) }
}

// More moves never part two addresses.
pub proof fn more_moves_join_more(fewer: [Event], more: [Event]) {
  require every move in fewer { joined_address(move) is none or more.has(move) }
  claim every one: Address, other: Address {
    if are_one_person(fewer, one, other) { are_one_person(more, one, other) }
  }

  one_person_is_an_equivalence(more)
  if fewer.last() is some(last) {
    more_moves_join_more(fewer[..fewer.size - 1], more)
    if joined_address(last) is not none { every_move_joins(more, last) }
  }
}

// An unsubscribe or a request still reaches an address after more events that are no earlier than
// itself, even if they're undos.
pub proof fn later_events_part_nobody(
  before: [Event],
  after: [Event],
  event: Event,
  address: Address,
) {
  require every other in before { after.has(other) }
  require every other in after { other.at >= event.at or before.has(other) }
  claim if reaches(before, event, address) { reaches(after, event, address) }

  prove every move in before {
    if still_joins(move, before, event.at) { still_joins(move, after, event.at) }
  }

  more_moves_join_more(joins_for(before, event.at), joins_for(after, event.at))
}

pub proof fn one_person_is_an_equivalence(events: [Event]) {
  claim every a: Address, b: Address {
    are_one_person(events, a, b) == are_one_person(events, b, a)
  }

  claim every a: Address, b: Address, c: Address {
    if are_one_person(events, a, b) and are_one_person(events, b, c) {
      are_one_person(events, a, c)
    }
  }

  if events.size > 0 { one_person_is_an_equivalence(events[..events.size - 1]) }
}
