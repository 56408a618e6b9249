// Which addresses belong to one person, and since when that has been known.
part proofs/contacts

import ./addresses { Address }
import ./events { Event }

// A union-find whose paths are never shortened, so that it can also answer for an earlier time.
// The smaller tree always goes beneath the larger, which keeps the paths logarithmic.
pub type Contacts { parents: Map<Address, Parent> = Map(), sizes: Map<Address, Int> = Map() }
  // A parent always got its own parent later, so a path can't loop.
  claim every _, parent in @parents {
    parent.order < @parents.size
      and (if @parents.get(parent.address) is some(above) { parent.order < above.order })
  }

data Parent { address: Address, since: Moment, order: Size }

// Both addresses of each merge and each change of address have one key.
pub spec fn Contacts.joins_all(self, events: [Event]) -> Bool {
  every event in events {
    match event.action {
      :change_address(change) => @root(event.address) == @root(change.to)
      :merge(survivor) => @root(event.address) == @root(survivor.into)
      else => true
    }
  }
}

pub spec fn Contacts.root(self, address: Address) -> Address {
  decreases @steps_left(address)
  claim not @parents.has(result)

  if @parents.get(address) is some(parent) { @root(parent.address) } else { address }
}

// The events have to be in order of time.
pub fn Contacts.new(events: [Event]) -> Contacts {
  claim result.joins_all(events)

  var contacts = Contacts {}
  for event in events {
    if event.other_address() is some(other) { contacts.join(event.address, other, event.at) }
  }

  contacts
}

fn Contacts.join(edit self, one: Address, other: Address, at: Moment) {
  claim @root(one) == @root(other)
  claim every a: Address, b: Address {
    if (old self).root(a) == (old self).root(b) { @root(a) == @root(b) }
  }

  var smaller = @key(one), larger = @key(other)
  if smaller == larger { return }
  if @size(smaller) > @size(larger) { swap(edit smaller, edit larger) }

  spec child = smaller
  spec top = larger
  @sizes[larger] = @size(smaller) + @size(larger)
  @parents[smaller] = Parent { address: larger, since: at, order: @parents.size }
  prove every address: Address {
    @root(address) == if (old self).root(address) == child { top } else { (old self).root(address) }
  } by {
    roots_after_link(old self, self, child, top, address)
  }
}

fn Contacts.size(self, key: Address) -> Int { @sizes.get(key) else 1 }

// Returns the one address that stands for all of this person's addresses.
pub fn Contacts.key(self, address: Address) -> Address {
  claim result == @root(address)

  if @parents.get(address) is some(parent) { @key(parent.address) } else { address }
}

// Returns every key that this address has had, starting with itself.
pub fn Contacts.keys(self, address: Address) -> List<Address> {
  if @parents.get(address) is some(parent) { [address] + @keys(parent.address) } else { [address] }
}

// Returns whether the events before this moment already showed the two to be one person.
pub fn Contacts.were_one_before(self, one: Address, other: Address, at: Moment) -> Bool {
  @key_before(one, at) == @key_before(other, at)
}

// Returns the key that this address had just before this moment.
pub fn Contacts.key_before(self, address: Address, at: Moment) -> Address {
  if @parents.get(address) is some(parent) and parent.since < at {
    @key_before(parent.address, at)
  } else {
    address
  }
}
