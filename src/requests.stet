// The requests to sign up that each person was sent, each under its key for its own date. They're
// filed by topic too, so that an answer never has to read them all, however many addresses share
// them.
part proofs/requests

import ./addresses { Address }
import ./contacts { Contacts, Filing }
import ./events { Event }
import ./history { is_in_order, precedes }
import ./rules/promises { asks_about }
import ./topics { Topic }

// Each list is oldest first.
pub type Requests {
  by_key: Map<Address, List<read Event>> = Map(),
  by_topic: Map<(Address, Topic), List<read Event>> = Map(),
}

// The event is a request that reaches this address.
pub spec fn is_sent_to(event: Event, contacts: Contacts, address: Address) -> Bool {
  event.action is :request(_) and contacts.shares(event, address)
}

pub spec fn is_before(event: Event, time: Moment?) -> Bool { time is some(at) and event.at < at }

// The event asked this address about the topic, at that time or later.
pub spec fn is_open(
  event: Event,
  contacts: Contacts,
  address: Address,
  topic: Topic,
  since: Moment?,
) -> Bool {
  is_sent_to(event, contacts, address) and asks_about(event, topic) and not is_before(event, since)
}

// These are just the requests among the events.
pub spec fn Requests.agrees_with(self, events: [Event], contacts: Contacts) -> Bool {
  (every key: Address {
    (@by_key.get(key) else []) == filed_under(events, contacts, key, none)
  })
    and every key: Address, topic: Topic {
      (@by_topic.get((key, topic)) else []) == filed_under(events, contacts, key, topic)
    }
}

pub fn Requests.new(events: [read Event], contacts: Contacts) -> Requests {
  from events
  proved require is_in_order(events)
  claim result.agrees_with(events, contacts)

  var requests = Requests {}
  for done, event in events {
    invariant requests.agrees_with(events[..done], contacts)

    :request(choice) = event.action else continue
    key = contacts.key(event.address, event.at)
    requests.by_key.get_or_insert(key, []).push(event)
    requests.by_topic.get_or_insert((key, choice.topic), []).push(event)
  }

  requests
}

// Returns the latest request that reaches the address, on any topic.
pub fn Requests.latest_to(
  self,
  contacts: Contacts,
  address: Address,
  events: ProofOnly<[Event]>,
) -> read Event? {
  from self
  proved require is_in_order(events), @agrees_with(events, contacts)
  claim if result is some(last) { events.has(last) and is_sent_to(last, contacts, address) }
  claim every event in events {
    if is_sent_to(event, contacts, address) { result is some(last) and not precedes(last, event) }
  }

  for filing in reverse contacts.filings(address) {
    sent = @by_key.get(filing.key) else continue
    if between(sent, none, filing.until).last() is some(last) { return last }
  }

  none
}

pub data Tally { count: Int = 0, latest: read Event? = none }

fn Tally.plus(self, other: Tally) -> Tally {
  is_later = other.latest is some(theirs) and not (@latest is some(mine) and theirs.is_before(mine))
  Tally { count: @count + other.count, latest: if is_later { other.latest } else { @latest } }
}

// Counts the requests that reach the address, for this topic or one above it, from `since` on.
pub fn Requests.tally(
  self,
  contacts: Contacts,
  address: Address,
  topic: Topic,
  since: Moment?,
  events: ProofOnly<[Event]>,
) -> Tally {
  from self
  proved require is_in_order(events), @agrees_with(events, contacts)
  claim result.count == events.count(event => is_open(event, contacts, address, topic, since))
  claim if result.latest is some(last) {
    events.has(last) and is_open(last, contacts, address, topic, since)
  }

  claim every event in events {
    if is_open(event, contacts, address, topic, since) {
      result.latest is some(last) and not precedes(last, event)
    }
  }

  var tally = Tally {}
  filings = contacts.filings(address)
  for done, filing in filings {
    invariant tally.count
      == events.count(event => is_open_in_any(event, contacts, filings[..done], topic, since))
    invariant if tally.latest is some(last) {
      events.has(last) and is_open_in_any(last, contacts, filings[..done], topic, since)
    }

    invariant every event in events {
      if is_open_in_any(event, contacts, filings[..done], topic, since) {
        tally.latest is some(last) and not precedes(last, event)
      }
    }

    proof filings_add_up(events, contacts, filings, done, topic, since)
    tally = tally.plus(@tally_in(filing, topic, since, events, proof_only(contacts)))
  }

  tally
}

// Counts just those that are in this filing.
fn Requests.tally_in(
  self,
  filing: Filing,
  topic: Topic,
  since: Moment?,
  events: ProofOnly<[Event]>,
  contacts: ProofOnly<Contacts>,
) -> Tally {
  from self
  proved require is_in_order(events), @agrees_with(events, contacts)
  claim result.count == events.count(event => is_open_in(event, contacts, filing, topic, since))
  claim if result.latest is some(last) {
    events.has(last) and is_open_in(last, contacts, filing, topic, since)
  }

  claim every event in events {
    if is_open_in(event, contacts, filing, topic, since) {
      result.latest is some(last) and not precedes(last, event)
    }
  }

  proof topics_add_up(events, contacts, filing, topic, since)
  above = match topic.parent() {
    some(parent) => @tally_in(filing, parent, since, events, contacts)
    none => Tally {}
  }

  sent = between(@by_topic.get((filing.key, topic)) else return above, since, filing.until)
  above.plus(Tally { count: sent.size, latest: sent.last() })
}

fn between(sent: [read Event], since: Moment?, until: Moment) -> [read Event] {
  proved require is_in_order(sent)
  claim result.size == sent.count(event => is_between(event, since, until))
  claim if result.last() is some(last) { sent.has(last) and is_between(last, since, until) }
  claim every event in sent {
    if is_between(event, since, until) { result.last() is some(last) and not precedes(last, event) }
  }

  end = sent.partition_point(request => request.at <= until)
  start = sent[..end].partition_point(request => since is some(at) and request.at < at)
  proof count_of_a_run(sent, start, end, since, until)
  sent[start..end]
}
