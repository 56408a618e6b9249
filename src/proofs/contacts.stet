part of contacts

spec fn are_distinct(ranks: Map<Address, Size>) -> Bool {
  every address, rank in ranks {
    rank < ranks.size and every other, its_rank in ranks { other == address or its_rank != rank }
  }
}

spec fn Contacts.steps_left(self, address: Address) -> Int {
  if @ranks.get(address) is some(rank) { @ranks.size - rank } else { 0 }
}

// Each link goes up in rank, so a path can't loop, and an address's links are oldest first.
spec fn Contacts.is_well_linked(self) -> Bool {
  every address, links in @links {
    (every link in links { 0 < @steps_left(link.parent) < @steps_left(address) })
      and every j in 0..links.size {
        every i in 0..j { not precedes(links[j].since, links[i].since) }
      }
  }
}

spec fn Contacts.link_before(self, address: Address, event: Event) -> Link? {
  @links.get(address)?.last_where(link => precedes(link.since, event))
}

spec fn joins_among(events: [Event], count: Int, date: Moment) -> [Event] {
  events.first_items(count).filter(event => people.still_joins(event, events, date))
}

spec fn Contacts.is_no_later_than(self, event: Event) -> Bool {
  every _, links in @links {
    every link in links { not precedes(event, link.since) }
  }
}

// For this date, these two addresses' people may have become one, and nobody else is affected.
spec fn Contacts.joins_just(
  self,
  before: Contacts,
  one: Address,
  other: Address,
  date: Moment,
  is_joined: Bool,
) -> Bool {
  (first, second) = (before.root(one, date), before.root(other, date))
  every a: Address, b: Address {
    (at_a, at_b) = (before.root(a, date), before.root(b, date))
    (@root(a, date) == @root(b, date))
      == (at_a == at_b
        or (is_joined
          and ((at_a == first and at_b == second) or (at_a == second and at_b == first))))
  }
}

spec fn Contacts.has_same_past(self, before: Contacts, event: Event) -> Bool {
  every address: Address, date: Moment, past: Event {
    if not precedes(event, past) {
      @root_before(address, date, past) == before.root_before(address, date, past)
    }
  }
}

spec fn Contacts.root_once_linked(
  self,
  child: Address,
  top: Address,
  until: Moment,
  address: Address,
  date: Moment,
) -> Address {
  is_moved = date <= until and @root(address, date) == @root(child, date)
  if is_moved { @root(top, date) } else { @root(address, date) }
}

// A new link changes the root of just its own tree's addresses, if it cuts none of them off.
proof fn roots_after_link(
  before: Contacts,
  after: Contacts,
  child: Address,
  top: Address,
  until: Moment,
  address: Address,
  date: Moment,
) {
  require after.link(child) is some(link) and link.parent == top and link.until == until
  require every other: Address { other == child or after.link(other) == before.link(other) }
  require if before.link(child) is some(link) and date <= link.until {
    link.until < until and before.root(child, date) == before.root(top, date)
  }

  decreases after.steps_left(address)
  claim after.root(address, date) == before.root_once_linked(child, top, until, address, date)

  if after.link(address) is some(link) {
    roots_after_link(before, after, child, top, until, link.parent, date)
  }
}

proof fn joins_add_up(
  start: Contacts,
  middle: Contacts,
  end: Contacts,
  child: Address,
  top: Address,
  date: Moment,
  until: Moment,
) {
  require middle.joins_just(start, child, top, date, false)
    or (date <= until and middle.joins_just(start, child, top, date, true))
  require every address: Address {
    end.root(address, date) == middle.root_once_linked(child, top, until, address, date)
  }

  claim end.joins_just(start, child, top, date, date <= until)
}

// A new link changes nothing about the events up to its own.
proof fn past_after_link(before: Contacts, after: Contacts, event: Event) {
  require every address: Address, past: Event {
    if not precedes(event, past) {
      after.link_before(address, past) == before.link_before(address, past)
    }
  }

  claim after.has_same_past(before, event)

  prove every address: Address, date: Moment, past: Event {
    if not precedes(event, past) {
      after.root_before(address, date, past) == before.root_before(address, date, past)
    }
  } by {
    same_links_give_same_root(before, after, address, date, past)
  }
}

proof fn same_links_give_same_root(
  before: Contacts,
  after: Contacts,
  address: Address,
  date: Moment,
  past: Event,
) {
  require every other: Address {
    after.link_before(other, past) == before.link_before(other, past)
  }

  decreases after.steps_left(address)
  claim after.root_before(address, date, past) == before.root_before(address, date, past)

  if after.link_before(address, past) is some(link) {
    same_links_give_same_root(before, after, link.parent, date, past)
  }
}

proof fn roots_after_last_link(
  contacts: Contacts,
  last: Event,
  address: Address,
  date: Moment,
  event: Event,
) {
  require contacts.is_no_later_than(last), precedes(last, event)
  decreases contacts.steps_left(address)
  claim contacts.root_before(address, date, event) == contacts.root(address, date)

  prove contacts.link_before(address, event) == contacts.link(address)

  if contacts.link(address) is some(link) {
    roots_after_last_link(contacts, last, link.parent, date, event)
  }
}

proof fn agreement_is_kept(before: Contacts, after: Contacts, events: [Event], done: Int) {
  require 0 <= done < events.size, is_in_order(events), before.agrees_with(events, done)

  spec event = events[done]

  require after.is_no_later_than(event), after.has_same_past(before, event)
  require match joined_address(event) {
    some(other) => every date: Moment {
      after.joins_just(before, event.address, other, date, people.still_joins(event, events, date))
    }
    none => identical(after, before)
  }

  claim after.agrees_with(events, done + 1)

  prove every one: Address, other: Address, date: Moment {
    (after.root(one, date) == after.root(other, date))
      == are_one_person(joins_among(events, done + 1, date), one, other)
  } by {
    one_more_join(events, done, date)
  }

  prove every one: Address, other: Address, date: Moment, later: Event {
    (after.root_before(one, date, later) == after.root_before(other, date, later))
      == were_one_person(joins_among(events, done + 1, date), one, other, later)
  } by {
    joins = joins_among(events, done + 1, date)
    if precedes(event, later) {
      // After the event, both addresses already had their present keys.
      roots_after_last_link(after, event, one, date, later)
      roots_after_last_link(after, event, other, date, later)
      prove joins.filter(each => precedes(each, later)) == joins
    }
  }
}

proof fn one_more_join(events: [Event], done: Int, date: Moment) {
  require 0 <= done < events.size

  spec earlier = joins_among(events, done, date)
  spec joins = joins_among(events, done + 1, date)

  claim if people.still_joins(events[done], events, date) {
    joins == earlier + [events[done]] and joins[..joins.size - 1] == earlier
  } else {
    joins == earlier
  }
}

// Whoever shares a key for one date shares one for every earlier date.
pub proof fn Contacts.earlier_dates_share_more(self, address: Address, date: Moment) {
  decreases @steps_left(address)
  claim every earlier: Moment {
    if earlier <= date {
      @root(@root(address, date), earlier) == @root(address, earlier)
    }
  }

  if @link(address) is some(link) { @earlier_dates_share_more(link.parent, date) }
}

pub proof fn keys_say_what_reaches(contacts: Contacts, events: [Event]) {
  require contacts.agrees_with(events, events.size)
  claim every event: Event, address: Address {
    contacts.shares(event, address) == people.reaches(events, event, address)
  }

  claim every unsubscribe: Event, sign_up: Event {
    (contacts.root_before(unsubscribe.address, unsubscribe.at, sign_up)
        == contacts.root_before(sign_up.address, unsubscribe.at, sign_up))
      == people.had_reached(events, unsubscribe, sign_up)
  }
}
