// The requests to sign up that each person was sent, under their contact's key. They're filed by
// topic, so that an answer never has to read them all, however many addresses share them.
part proofs/requests

import ./addresses { Address }
import ./contacts { Contacts }
import ./events { Event }
import ./history { is_in_order, precedes }
import ./promises { asks_about }
import ./topics { Topic }

pub type Requests {
  latest: Map<Address, read Event> = Map(),
  by_topic: Map<(Address, Topic), List<read Event>> = Map(),  // oldest first
}

pub spec fn is_sent_to(event: Event, contacts: Contacts, key: Address) -> Bool {
  event.action is :request(_) and contacts.root(event.address) == key
}

pub spec fn is_before(event: Event, time: Moment?) -> Bool { time is some(at) and event.at < at }

// The event asked this contact about the topic, and not before that time.
pub spec fn is_open(
  event: Event,
  contacts: Contacts,
  key: Address,
  topic: Topic,
  since: Moment?,
) -> Bool {
  is_sent_to(event, contacts, key) and asks_about(event, topic) and not is_before(event, since)
}

// These are just the requests among the events.
pub spec fn Requests.agrees_with(self, events: [Event], contacts: Contacts) -> Bool {
  (every key, last in @latest { events.has(last) and is_sent_to(last, contacts, key) })
    and (every event in events {
      if event.action is :request(_) {
        @latest.get(contacts.root(event.address)) is some(last) and not precedes(last, event)
      }
    })
    and every key: Address, topic: Topic {
      (@by_topic.get((key, topic)) else []) == filed_under(events, contacts, key, topic)
    }
}

pub fn Requests.new(events: [read Event], contacts: Contacts) -> Requests {
  from events
  proved require is_in_order(events)
  claim result.agrees_with(events, contacts)

  var requests = Requests {}
  for done, event in events {
    invariant requests.agrees_with(events[..done], contacts)

    :request(choice) = event.action else continue
    key = contacts.key(event.address)
    requests.latest[key] = event
    requests.by_topic.get_or_insert((key, choice.topic), []).push(event)
  }

  requests
}

// Returns the contact's latest request, on any topic.
pub fn Requests.latest_to(self, key: Address) -> read Event? { @latest.get(key) }

pub data Tally { count: Int = 0, latest: read Event? = none }

// Counts the contact's requests for this topic or one above it, but not those before `since`.
pub fn Requests.tally(
  self,
  key: Address,
  topic: Topic,
  since: Moment?,
  events: ProofOnly<[Event]>,
  contacts: ProofOnly<Contacts>,
) -> Tally {
  from self
  proved require is_in_order(events), @agrees_with(events, contacts)
  claim result.count == events.count(event => is_open(event, contacts, key, topic, since))
  claim if result.latest is some(last) {
    events.has(last) and is_open(last, contacts, key, topic, since)
  }

  claim every event in events {
    if is_open(event, contacts, key, topic, since) {
      result.latest is some(last) and not precedes(last, event)
    }
  }

  above = match topic.parent() {
    some(parent) => @tally(key, parent, since, events, contacts)
    none => Tally {}
  }

  proof counts_add_up(events, contacts, key, topic, since)
  sent = @by_topic.get((key, topic)) else return above
  earlier = sent.partition_point(request => since is some(at) and request.at < at)
  proof count_of_the_rest(filed_under(events, contacts, key, topic), earlier, since)
  last = sent[earlier..].last() else return above
  is_above_later = above.latest is some(other) and last.is_before(other)
  Tally {
    count: above.count + (sent.size - earlier),
    latest: if is_above_later { above.latest } else { last },
  }
}
