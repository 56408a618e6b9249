part of contacts

spec fn Contacts.steps_left(self, address: Address) -> Int {
  if @parents.get(address) is some(parent) { @parents.size - parent.order } else { 0 }
}

// Putting one root beneath another changes the root of just that tree's addresses.
proof fn roots_after_link(
  before: Contacts,
  after: Contacts,
  child: Address,
  top: Address,
  address: Address,
) {
  require child != top, not before.parents.has(child), not before.parents.has(top)
  require after.parents.get(child) is some(parent) and parent.address == top
  require every other: Address {
    other == child or after.parents.get(other) == before.parents.get(other)
  }

  decreases before.steps_left(address)
  claim after.root(address)
    == if before.root(address) == child { top } else { before.root(address) }

  if before.parents.get(address) is some(parent) {
    roots_after_link(before, after, child, top, parent.address)
  }
}

spec fn Contacts.is_no_later_than(self, at: Event) -> Bool {
  every _, parent in @parents { not precedes(at, parent.since) }
}

// These two addresses' people have become one, and nobody else is affected.
spec fn Contacts.joins_just(self, before: Contacts, one: Address, other: Address) -> Bool {
  every a: Address, b: Address {
    (@root(a) == @root(b))
      == (before.root(a) == before.root(b)
        or (before.root(a) == before.root(one) and before.root(other) == before.root(b))
        or (before.root(a) == before.root(other) and before.root(one) == before.root(b)))
  }
}

spec fn Contacts.has_same_past(self, before: Contacts, at: Event) -> Bool {
  every address: Address, past: Event {
    if not precedes(at, past) {
      @root_before(address, past) == before.root_before(address, past)
    }
  }
}

// A new link changes nothing about the times up to its own.
proof fn past_after_link(
  before: Contacts,
  after: Contacts,
  child: Address,
  address: Address,
  past: Event,
) {
  require not before.parents.has(child)
  require after.parents.get(child) is some(parent) and not precedes(parent.since, past)
  require every other: Address {
    other == child or after.parents.get(other) == before.parents.get(other)
  }

  decreases before.steps_left(address)
  claim after.root_before(address, past) == before.root_before(address, past)

  if before.parents.get(address) is some(parent) {
    past_after_link(before, after, child, parent.address, past)
  }
}

proof fn roots_after_last_link(contacts: Contacts, last: Event, address: Address, at: Event) {
  require contacts.is_no_later_than(last), precedes(last, at)
  decreases contacts.steps_left(address)
  claim contacts.root_before(address, at) == contacts.root(address)

  if contacts.parents.get(address) is some(parent) {
    roots_after_last_link(contacts, last, parent.address, at)
  }
}

proof fn agreement_is_kept(before: Contacts, after: Contacts, earlier: [Event], event: Event) {
  require before.agrees_with(earlier), every other in earlier { precedes(other, event) }
  require after.is_no_later_than(event), after.has_same_past(before, event)
  require match people.joined_address(event) {
    some(other) => after.joins_just(before, event.address, other)
    none => identical(after, before)
  }

  claim after.agrees_with(earlier + [event])

  events = earlier + [event]
  prove events[..events.size - 1] == earlier

  prove every one: Address, other: Address, at: Event {
    (after.root_before(one, at) == after.root_before(other, at))
      == were_one_person(events, one, other, at)
  } by {
    if precedes(event, at) {
      // After the event, both addresses already had their present keys.
      roots_after_last_link(after, event, one, at)
      roots_after_last_link(after, event, other, at)
      prove events.filter(each => precedes(each, at)) == events
    }
  }
}

// An address's earlier key has the same later key as the address, so one person never becomes two.
pub proof fn Contacts.keys_catch_up(self, address: Address, earlier: Event, later: Event) {
  require not precedes(later, earlier)
  decreases @steps_left(address)
  claim @root_before(@root_before(address, earlier), later) == @root_before(address, later)

  if @parents.get(address) is some(parent) { @keys_catch_up(parent.address, earlier, later) }
}
