part of contacts

spec fn Contacts.steps_left(self, address: Address) -> Int {
  if @parents.get(address) is some(parent) { @parents.size - parent.order } else { 0 }
}

// Putting one root beneath another changes the root of just that tree's addresses.
proof fn roots_after_link(
  before: Contacts,
  after: Contacts,
  child: Address,
  top: Address,
  address: Address,
) {
  require child != top, not before.parents.has(child), not before.parents.has(top)
  require after.parents.get(child) is some(parent) and parent.address == top
  require every other: Address {
    other == child or after.parents.get(other) == before.parents.get(other)
  }

  decreases before.steps_left(address)
  claim after.root(address)
    == if before.root(address) == child { top } else { before.root(address) }

  if before.parents.get(address) is some(parent) {
    roots_after_link(before, after, child, top, parent.address)
  }
}
