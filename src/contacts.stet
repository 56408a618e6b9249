// Which addresses belong to one person, and since when that has been known.
part proofs/contacts

import ./addresses { Address }
import ./events { Event }
import ./history { is_in_order, precedes }
import ./people { are_one_person, were_one_person }

// A union-find whose paths are never shortened, so that it can also answer for an earlier event.
// The smaller tree always goes beneath the larger, which keeps the paths logarithmic.
pub type Contacts { parents: Map<Address, Parent> = Map(), sizes: Map<Address, Int> = Map() }
  // A parent always got its own parent later, so a path can't loop.
  claim every _, parent in @parents {
    parent.order < @parents.size
      and (if @parents.get(parent.address) is some(above) { parent.order < above.order })
  }

data Parent { address: Address, since: read Event, order: Size }

// Two addresses have one key just if these events join them, both now and before each event.
pub spec fn Contacts.agrees_with(self, events: [Event]) -> Bool {
  (every one: Address, other: Address {
    (@root(one) == @root(other)) == are_one_person(events, one, other)
  })
    and every one: Address, other: Address, at: Event {
      (@root_before(one, at) == @root_before(other, at)) == were_one_person(events, one, other, at)
    }
}

pub spec fn Contacts.root(self, address: Address) -> Address {
  decreases @steps_left(address)
  claim not @parents.has(result)

  if @parents.get(address) is some(parent) { @root(parent.address) } else { address }
}

pub spec fn Contacts.root_before(self, address: Address, at: Event) -> Address {
  decreases @steps_left(address)

  if @parents.get(address) is some(parent) and precedes(parent.since, at) {
    @root_before(parent.address, at)
  } else {
    address
  }
}

pub fn Contacts.new(events: [read Event]) -> Contacts {
  proved require is_in_order(events)
  claim result.agrees_with(events)

  var contacts = Contacts {}
  for done, event in events {
    // The keys are right for the events so far, and no link is later than an event to come.
    invariant contacts.agrees_with(events[..done])
    invariant every later in events[done..] { contacts.is_no_later_than(later) }

    spec before = contacts
    if event.other_address() is some(other) { contacts.join(event.address, other, event) }
    proof agreement_is_kept(before, contacts, events[..done], event)
  }

  contacts
}

fn Contacts.join(edit self, one: Address, other: Address, at: read Event) {
  from at
  proved require @is_no_later_than(at)
  claim @is_no_later_than(at)
  claim @joins_just(old self, one, other)
  claim @has_same_past(old self, at)

  var smaller = @key(one), larger = @key(other)
  if smaller == larger { return }
  if @size(smaller) > @size(larger) { swap(edit smaller, edit larger) }

  spec child = smaller
  spec top = larger
  @sizes[larger] = @size(smaller) + @size(larger)
  @parents[smaller] = Parent { address: larger, since: at, order: @parents.size }
  prove every address: Address {
    @root(address) == if (old self).root(address) == child { top } else { (old self).root(address) }
  } by {
    roots_after_link(old self, self, child, top, address)
  }

  prove every address: Address, past: Event {
    if not precedes(at, past) {
      @root_before(address, past) == (old self).root_before(address, past)
    }
  } by {
    past_after_link(old self, self, child, address, past)
  }
}

fn Contacts.size(self, key: Address) -> Int { @sizes.get(key) else 1 }

// Returns the one address that stands for all of this person's addresses.
pub fn Contacts.key(self, address: Address) -> Address {
  claim result == @root(address)

  if @parents.get(address) is some(parent) { @key(parent.address) } else { address }
}

// Returns every key that this address has had, starting with itself.
pub fn Contacts.keys(self, address: Address) -> List<Address> {
  claim every at: Event { result.has(@root_before(address, at)) }

  if @parents.get(address) is some(parent) { [address] + @keys(parent.address) } else { [address] }
}

// Returns whether the events before this one already showed the two to be one person.
pub fn Contacts.were_one_before(self, one: Address, other: Address, at: Event) -> Bool {
  claim result == (@root_before(one, at) == @root_before(other, at))

  @key_before(one, at) == @key_before(other, at)
}

// Returns the key that this address had just before this event.
pub fn Contacts.key_before(self, address: Address, at: Event) -> Address {
  claim result == @root_before(address, at)

  if @parents.get(address) is some(parent) and parent.since.is_before(at) {
    @key_before(parent.address, at)
  } else {
    address
  }
}
