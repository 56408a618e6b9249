// Which addresses share an unsubscribe or a request, and since when that has been known. That
// depends on the event's date, since an undone move only joins its addresses up to its first undo.
part proofs/contacts

import random
import ./addresses { Address }
import ./events { Event }
import ./history { first_undos, is_in_order, precedes }
import ./moments { last_moment }
import ./rules/people { are_one_person, joined_address, were_one_person }

// A union-find for every date at once: for a given date, a path only follows the links that last
// until then. An address goes by its newest link, and keeps the others to answer for earlier
// events. Links go up in rank, and the ranks are shuffled, which keeps the paths short.
pub type Contacts { ranks: Map<Address, Size>, links: Map<Address, List<Link>> = Map() }
  claim are_distinct(@ranks)
  claim @is_well_linked()

// A link lasts until its move was first undone, or else until the last Moment.
data Link { parent: Address, since: read Event, until: Moment }

// For each date, two addresses have one key just if the first `count` events join them, both now
// and before each event.
pub spec fn Contacts.agrees_with(self, events: [Event], count: Int) -> Bool {
  (every one: Address, other: Address, date: Moment {
    (@root(one, date) == @root(other, date))
      == are_one_person(joins_among(events, count, date), one, other)
  })
    and every one: Address, other: Address, date: Moment, event: Event {
      (@root_before(one, date, event) == @root_before(other, date, event))
        == were_one_person(joins_among(events, count, date), one, other, event)
    }
}

pub spec fn Contacts.root(self, address: Address, date: Moment) -> Address {
  decreases @steps_left(address)
  claim if @link(result) is some(link) { link.until < date }
  claim result == address or 0 < @steps_left(result) < @steps_left(address)

  if @link(address) is some(link) and date <= link.until {
    @root(link.parent, date)
  } else {
    address
  }
}

pub spec fn Contacts.root_before(self, address: Address, date: Moment, event: Event) -> Address {
  decreases @steps_left(address)

  if @link_before(address, event) is some(link) and date <= link.until {
    @root_before(link.parent, date, event)
  } else {
    address
  }
}

// The unsubscribe or request reaches this address.
pub spec fn Contacts.shares(self, event: Event, address: Address) -> Bool {
  @root(event.address, event.at) == @root(address, event.at)
}

// The unsubscribes and requests that are filed under one key, and dated no later than `until`.
pub data Filing { key: read Address, until: Moment }

// An event is filed under the key that its address has for the event's own date.
pub spec fn Contacts.is_in(self, event: Event, filing: Filing) -> Bool {
  @root(event.address, event.at) == filing.key and event.at <= filing.until
}

// Whatever is in one of these filings is later than all that's in those before it.
pub spec fn Contacts.are_oldest_first(self, filings: [Filing]) -> Bool {
  every j in 0..filings.size {
    every i in 0..j {
      every event: Event {
        if @is_in(event, filings[j]) { event.at > filings[i].until }
      }
    }
  }
}

// The events include the undos, and the moves that they name.
pub fn Contacts.new(events: [Event]) -> Contacts {
  from events
  proved require is_in_order(events)
  claim result.agrees_with(events, events.size)

  undone = first_undos(events)
  var contacts = Contacts { ranks: shuffled_ranks(events) }
  spec ranks = contacts.ranks
  for done, event in events {
    // The keys are right for the events so far, and no link is later than an event to come.
    invariant contacts.agrees_with(events, done) and identical(contacts.ranks, ranks)
    invariant every later in events[done..] { contacts.is_no_later_than(later) }

    spec before = contacts
    if event.other_address() is some(other) {
      until = undone.get(event.id) else last_moment
      prove every date: Moment { people.still_joins(event, events, date) == (date <= until) }
      contacts.join(event.address, other, event, until)
    }

    proof agreement_is_kept(before, contacts, events, done)
  }

  contacts
}

// Numbers the addresses that the moves name. No answer depends on their order.
fn shuffled_ranks(events: [Event]) -> Map<Address, Size> {
  claim are_distinct(result)
  claim every event in events {
    if joined_address(event) is some(other) { result.has(event.address) and result.has(other) }
  }

  var named = List<read Address>()
  for done, event in events {
    invariant every earlier in events[..done] {
      if joined_address(earlier) is some(other) { named.has(earlier.address) and named.has(other) }
    }

    other = event.other_address() else continue
    named.push(event.address)
    named.push(other)
  }

  var rng = random.new(0), ranks = Map<Address, Size>()
  rng.shuffle(edit named)
  for done, address in named {
    invariant every earlier in named[..done] { ranks.has(earlier) }

    if not ranks.has(address) { ranks[address] = ranks.size }
  }

  ranks
}

fn Contacts.join(edit self, one: Address, other: Address, move: read Event, until: Moment) {
  from move
  proved require @ranks.has(one), @ranks.has(other), @is_no_later_than(move)
  claim identical(@ranks, old @ranks) and @is_no_later_than(move)
  claim every date: Moment { @joins_just(old self, one, other, date, date <= until) }
  claim @has_same_past(old self, move)
  claim every address: Address {
    if @steps_left(address) > max(@steps_left(one), @steps_left(other)) {
      @link(address) == (old self).link(address)
    }
  }

  var lower = copy @key(one, until), higher = copy @key(other, until)
  if lower == higher { return }
  if @ranks[lower] > @ranks[higher] { swap(edit lower, edit higher) }

  prove 0 < @steps_left(higher) < @steps_left(lower) <= max(@steps_left(one), @steps_left(other))
  spec start = self

  // The new link outlasts any that it replaces, whose parent has to stay joined for as long.
  if @link(lower) is some(link) { @join(link.parent, higher, move, link.until) }
  prove @link(lower) == start.link(lower)
  prove every date: Moment {
    @joins_just(start, lower, higher, date, start.link(lower) is some(link) and date <= link.until)
  }

  spec middle = self
  @add_link(lower, higher, move, until)
  prove every date: Moment { @joins_just(start, lower, higher, date, date <= until) } by {
    joins_add_up(start, middle, self, lower, higher, date, until)
  }
}

fn Contacts.add_link(edit self, child: Address, top: Address, move: read Event, until: Moment) {
  from move
  proved require 0 < @steps_left(top) < @steps_left(child), @is_no_later_than(move)
  proved require every date: Moment {
    if @link(child) is some(link) and date <= link.until {
      link.until < until and @root(child, date) == @root(top, date)
    }
  }

  claim identical(@ranks, old @ranks) and @is_no_later_than(move)
  claim every other: Address { other == child or @link(other) == (old self).link(other) }
  claim every address: Address, date: Moment {
    @root(address, date) == (old self).root_once_linked(child, top, until, address, date)
  } by {
    roots_after_link(old self, self, child, top, until, address, date)
  }

  claim @has_same_past(old self, move) by { past_after_link(old self, self, move) }

  @links.get_or_insert(child, []).push(Link { parent: top, since: move, until })
}

fn Contacts.link(self, address: Address) -> read Link? { @links.get(address)?.last() }

// Returns the one address that stands for all that share an event with this date.
pub fn Contacts.key(self, address: Address, date: Moment) -> read Address {
  from self, address
  claim result == @root(address, date)
  claim every earlier: Moment {
    if earlier <= date { @root(result, earlier) == @root(address, earlier) }
  }

  if @link(address) is some(link) and date <= link.until {
    @key(link.parent, date)
  } else {
    address
  }
}

// Returns where to find the unsubscribes and requests that reach this address, oldest first.
//
// An event reaches the address just if it's filed under the address's key for the event's date. So
// this walks back through the dates. The newest key is right for every date after its own link was
// undone, and nothing earlier is filed under it. For the dates up to then, the address has whatever
// key that link leads to, and so on. Without an undone move, there's just one filing.
pub fn Contacts.filings(self, address: Address) -> List<Filing> {
  from self, address
  claim every event: Event {
    @shares(event, address) == any filing in result { @is_in(event, filing) }
  }

  claim @are_oldest_first(result)

  @filings_until(address, last_moment)
}

fn Contacts.filings_until(self, address: Address, until: Moment) -> List<Filing> {
  from self, address
  claim every event: Event {
    (@shares(event, address) and event.at <= until)
      == any filing in result { @is_in(event, filing) }
  }

  claim @are_oldest_first(result) and every filing in result { filing.until <= until }

  key = @key(address, until)
  var filings = match @joined_until(key) {
    some(undone_at) => @filings_until(key, undone_at)
    none => []
  }

  filings.push(Filing { key, until })
  filings
}

// Returns the last date for which this address has another as its key, if there is one.
fn Contacts.joined_until(self, address: Address) -> Moment? {
  claim every date: Moment {
    (@root(address, date) != address) == (result is some(until) and date <= until)
  }

  @link(address)?.until
}

// Returns every key that this address has had by the moves that stand, starting with itself.
pub fn Contacts.keys(self, address: Address) -> List<Address> {
  if @link(address) is some(link) and link.until == last_moment {
    [address] + @keys(link.parent)
  } else {
    [address]
  }
}

// Returns whether the moves before the sign-up had already brought the unsubscribe to its address.
pub fn Contacts.had_reached(self, unsubscribe: Event, sign_up: Event) -> Bool {
  claim result
    == (@root_before(unsubscribe.address, unsubscribe.at, sign_up)
      == @root_before(sign_up.address, unsubscribe.at, sign_up))

  @key_before(unsubscribe.address, unsubscribe.at, sign_up)
    == @key_before(sign_up.address, unsubscribe.at, sign_up)
}

// Returns the key that this address had for the date, just before this event.
pub fn Contacts.key_before(self, address: Address, date: Moment, event: Event) -> Address {
  claim result == @root_before(address, date, event)

  links = @links.get(address) else return address
  earlier = links.partition_point(link => link.since.is_before(event))
  if links[..earlier].last() is some(link) and date <= link.until {
    @key_before(link.parent, date, event)
  } else {
    address
  }
}
