// The requests to sign up that each person was sent, each under its key for its own date. They're
// filed by topic too, so that an answer never has to read them all, however many addresses share
// them.
part proofs/requests

import ./addresses { Address }
import ./contacts { Contacts }
import ./events { Event }
import ./history { is_in_order, precedes }
import ./promises { asks_about }
import ./topics { Topic }

// Each list is oldest first.
pub type Requests {
  by_key: Map<Address, List<read Event>> = Map(),
  by_topic: Map<(Address, Topic), List<read Event>> = Map(),
}

// The event is a request that reaches this address, and is dated no later than `until`.
pub spec fn is_sent_to(event: Event, contacts: Contacts, address: Address, until: Moment) -> Bool {
  event.action is :request(_) and contacts.shares(event, address) and event.at <= until
}

pub spec fn is_before(event: Event, time: Moment?) -> Bool { time is some(at) and event.at < at }

// The event asked this address about the topic, between those times.
pub spec fn is_open(
  event: Event,
  contacts: Contacts,
  address: Address,
  topic: Topic,
  since: Moment?,
  until: Moment,
) -> Bool {
  is_sent_to(event, contacts, address, until)
    and asks_about(event, topic)
    and not is_before(event, since)
}

// These are just the requests among the events.
pub spec fn Requests.agrees_with(self, events: [Event], contacts: Contacts) -> Bool {
  (every key: Address {
    (@by_key.get(key) else []) == filed_under(events, contacts, key, none)
  })
    and every key: Address, topic: Topic {
      (@by_topic.get((key, topic)) else []) == filed_under(events, contacts, key, topic)
    }
}

pub fn Requests.new(events: [read Event], contacts: Contacts) -> Requests {
  from events
  proved require is_in_order(events)
  claim result.agrees_with(events, contacts)

  var requests = Requests {}
  for done, event in events {
    invariant requests.agrees_with(events[..done], contacts)

    :request(choice) = event.action else continue
    key = contacts.key(event.address, event.at)
    requests.by_key.get_or_insert(key, []).push(event)
    requests.by_topic.get_or_insert((key, choice.topic), []).push(event)
  }

  requests
}

// Returns the latest request that reaches the address, on any topic, up to `until`.
pub fn Requests.latest_to(
  self,
  contacts: Contacts,
  address: Address,
  until: Moment,
  events: ProofOnly<[Event]>,
) -> read Event? {
  from self
  proved require is_in_order(events), @agrees_with(events, contacts)
  claim if result is some(last) {
    events.has(last) and is_sent_to(last, contacts, address, until)
  }

  claim every event in events {
    if is_sent_to(event, contacts, address, until) {
      result is some(last) and not precedes(last, event)
    }
  }

  key = contacts.key(address, until)
  if @by_key.get(key) is some(sent) and between(sent, none, until).last() is some(last) {
    return last
  }

  @latest_to(contacts, key, try contacts.joined_until(key), events)
}

pub data Tally { count: Int = 0, latest: read Event? = none }

fn Tally.plus(self, other: Tally) -> Tally {
  is_later = other.latest is some(theirs) and not (@latest is some(mine) and theirs.is_before(mine))
  Tally { count: @count + other.count, latest: if is_later { other.latest } else { @latest } }
}

// Counts the requests that reach the address, for this topic or one above it, between those times.
pub fn Requests.tally(
  self,
  contacts: Contacts,
  address: Address,
  topic: Topic,
  since: Moment?,
  until: Moment,
  events: ProofOnly<[Event]>,
) -> Tally {
  from self
  proved require is_in_order(events), @agrees_with(events, contacts)
  claim result.count
    == events.count(event => is_open(event, contacts, address, topic, since, until))
  claim if result.latest is some(last) {
    events.has(last) and is_open(last, contacts, address, topic, since, until)
  }

  claim every event in events {
    if is_open(event, contacts, address, topic, since, until) {
      result.latest is some(last) and not precedes(last, event)
    }
  }

  key = contacts.key(address, until)
  filed = @tally_under(key, topic, since, until, events, proof_only(contacts))
  proof keys_add_up(events, contacts, address, topic, since, until, contacts.joined_until(key))
  undone_at = contacts.joined_until(key) else return filed
  filed.plus(@tally(contacts, key, topic, since, undone_at, events))
}

// Counts just those that are filed under this key.
fn Requests.tally_under(
  self,
  key: Address,
  topic: Topic,
  since: Moment?,
  until: Moment,
  events: ProofOnly<[Event]>,
  contacts: ProofOnly<Contacts>,
) -> Tally {
  from self
  proved require is_in_order(events), @agrees_with(events, contacts)
  claim result.count
    == events.count(event => is_open_under(event, contacts, key, topic, since, until))
  claim if result.latest is some(last) {
    events.has(last) and is_open_under(last, contacts, key, topic, since, until)
  }

  claim every event in events {
    if is_open_under(event, contacts, key, topic, since, until) {
      result.latest is some(last) and not precedes(last, event)
    }
  }

  proof topics_add_up(events, contacts, key, topic, since, until)
  above = match topic.parent() {
    some(parent) => @tally_under(key, parent, since, until, events, contacts)
    none => Tally {}
  }

  sent = between(@by_topic.get((key, topic)) else return above, since, until)
  above.plus(Tally { count: sent.size, latest: sent.last() })
}

fn between(sent: [read Event], since: Moment?, until: Moment) -> [read Event] {
  proved require is_in_order(sent)
  claim result.size == sent.count(event => is_between(event, since, until))
  claim if result.last() is some(last) { sent.has(last) and is_between(last, since, until) }
  claim every event in sent {
    if is_between(event, since, until) { result.last() is some(last) and not precedes(last, event) }
  }

  end = sent.partition_point(request => request.at <= until)
  start = sent[..end].partition_point(request => since is some(at) and request.at < at)
  proof count_of_a_run(sent, start, end, since, until)
  sent[start..end]
}
