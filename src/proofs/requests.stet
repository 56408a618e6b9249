part of requests

// With no topic, this has the requests on every topic.
spec fn filed_under(events: [Event], contacts: Contacts, key: Address, topic: Topic?) -> [Event] {
  claim every event in result { events.has(event) and is_filed(event, contacts, key, topic) }
  claim every event in events {
    if is_filed(event, contacts, key, topic) { result.has(event) }
  }

  claim if is_in_order(events) { is_in_order(result) }

  last = events.last() else return []
  earlier = filed_under(events[..events.size - 1], contacts, key, topic)
  if is_filed(last, contacts, key, topic) { earlier + [last] } else { earlier }
}

spec fn is_filed(event: Event, contacts: Contacts, key: Address, topic: Topic?) -> Bool {
  event.action is :request(choice)
    and (topic is none or topic == choice.topic)
    and contacts.root(event.address, event.at) == key
}

spec fn is_between(event: Event, since: Moment?, until: Moment) -> Bool {
  not is_before(event, since) and event.at <= until
}

spec fn is_open_in(
  event: Event,
  contacts: Contacts,
  filing: Filing,
  topic: Topic,
  since: Moment?,
) -> Bool {
  contacts.is_in(event, filing) and asks_about(event, topic) and not is_before(event, since)
}

spec fn is_open_in_any(
  event: Event,
  contacts: Contacts,
  filings: [Filing],
  topic: Topic,
  since: Moment?,
) -> Bool {
  any filing in filings { is_open_in(event, contacts, filing, topic, since) }
}

// The requests that count for a topic are its own, and those that count for its parent.
proof fn topics_add_up(
  events: [Event],
  contacts: Contacts,
  filing: Filing,
  topic: Topic,
  since: Moment?,
) {
  spec own = filed_under(events, contacts, filing.key, topic)

  claim events.count(event => is_open_in(event, contacts, filing, topic, since))
    == own.count(event => is_between(event, since, filing.until))
      + if topic.above() is some(parent) {
        events.count(event => is_open_in(event, contacts, filing, parent, since))
      } else {
        0
      }

  if topic.above() is some(parent) { topics.covering_goes_only_down(topic, parent) }

  if events.size > 0 {
    topics_add_up(events[..events.size - 1], contacts, filing, topic, since)
  }
}

// No request is in two of an address's filings, so none is counted twice.
proof fn filings_add_up(
  events: [Event],
  contacts: Contacts,
  filings: [Filing],
  done: Int,
  topic: Topic,
  since: Moment?,
) {
  require 0 <= done < filings.size, contacts.are_oldest_first(filings)
  claim events.count(event => is_open_in_any(event, contacts, filings[..done + 1], topic, since))
    == events.count(event => is_open_in_any(event, contacts, filings[..done], topic, since))
      + events.count(event => is_open_in(event, contacts, filings[done], topic, since))

  if events.size > 0 {
    filings_add_up(events[..events.size - 1], contacts, filings, done, topic, since)
  }
}

proof fn count_of_a_run(sent: [Event], start: Int, end: Int, since: Moment?, until: Moment) {
  require 0 <= start <= end <= sent.size
  require every i, event in sent { is_between(event, since, until) == (start <= i < end) }
  claim sent.count(event => is_between(event, since, until)) == end - start

  if sent.size > 0 {
    last = sent.size - 1
    count_of_a_run(sent[..last], min(start, last), min(end, last), since, until)
  }
}
