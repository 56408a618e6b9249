// Which addresses belong to one person, and since when that has been known.
import ./addresses { Address }
import ./events { Event }

// A union-find whose paths are never shortened, so that it can also answer for an earlier time.
// The smaller tree always goes beneath the larger, which keeps the paths logarithmic.
pub type Contacts { parents: Map<Address, Parent> = Map(), sizes: Map<Address, Int> = Map() }

data Parent { address: Address, since: Moment }

// The events have to be in order of time.
pub fn Contacts.new(events: [Event]) -> Contacts {
  var contacts = Contacts {}
  for event in events {
    if event.other_address() is some(other) { contacts.join(event.address, other, event.at) }
  }

  contacts
}

fn Contacts.join(edit self, one: Address, other: Address, at: Moment) {
  var smaller = @key(one), larger = @key(other)
  if smaller == larger { return }
  if @size(smaller) > @size(larger) { swap(edit smaller, edit larger) }
  @sizes[larger] = @size(smaller) + @size(larger)
  @parents[smaller] = Parent { address: larger, since: at }
}

fn Contacts.size(self, key: Address) -> Int { @sizes.get(key) else 1 }

// Returns the one address that stands for all of this person's addresses.
pub fn Contacts.key(self, address: Address) -> Address {
  if @parents.get(address) is some(parent) { @key(parent.address) } else { address }
}

// Returns whether the events before this moment already showed the two to be one person.
pub fn Contacts.were_one_before(self, one: Address, other: Address, at: Moment) -> Bool {
  @key_before(one, at) == @key_before(other, at)
}

fn Contacts.key_before(self, address: Address, at: Moment) -> Address {
  if @parents.get(address) is some(parent) and parent.since < at {
    @key_before(parent.address, at)
  } else {
    address
  }
}
