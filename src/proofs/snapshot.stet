part of snapshot

// Each consent is under the address that holds it.
spec fn are_all_held(
  events: [Event],
  window: Duration,
  moves: Moves,
  groups: Map<Address, List<Consent>>,
) -> Bool {
  (every address, group in groups {
    every consent in group {
      consent.is_recorded(events, window) and holder_of(consent.event, moves) == address
    }
  })
    and every event in events {
      if wanted_topic(event) is not none {
        groups.get(holder_of(event, moves)) is some(group)
          and any consent in group { consent.event == event }
      }
    }
}

spec fn holder_of(consent: Event, moves: Moves) -> Address {
  moves.holder(consent.address, given_at(consent))
}

// Each unsubscribe is under its contact's key.
spec fn are_all_filed(
  events: [Event],
  contacts: Contacts,
  groups: Map<Address, List<read Event>>,
) -> Bool {
  (every event in events {
    if event.action is :unsubscribe(_) {
      groups.get(contacts.root(event.address)) is some(group) and group.has(event)
    }
  })
    and every key, group in groups {
      every event in group { events.has(event) and contacts.root(event.address) == key }
    }
}

spec fn Snapshot.supports(self, consent: Consent, address: Address, topic: Topic) -> Bool {
  consent.is_recorded(@events, @policy.confirm_within)
    and @holds(address, consent.event)
    and topic.lies_within(consent.topic)
}

pub proof fn same_past_gives_same_snapshot(one: History, other: History, at: Moment) {
  require identical(one.policy, other.policy)
  require every event in one.events { event.at > at or other.events.has(event) }
  require every event in other.events { event.at > at or one.events.has(event) }
  claim if Snapshot(one, at) returns first and Snapshot(other, at) returns second {
    identical(first, second)
  }

  same_members_sorted(one.until(at), other.until(at), (a, b) => history.precedes(a, b))
  unfold Snapshot.new
}
