// Proves that an answer depends only on the events up to the time asked about, and not on their
// order.
import ../addresses { Address }
import ../events { Event }
import ../history { History }
import ../policy { Policy }
import ../snapshot { Snapshot }
import ../topics { Topic }

// Up to this moment, the two lists have the same events, in any order and however often repeated.
pub spec fn agree_until(one: [Event], other: [Event], at: Moment) -> Bool {
  (every event in one { event.at > at or other.has(event) })
    and every event in other { event.at > at or one.has(event) }
}

// The whole decision is the same, including the events that it cites.
pub proof fn only_past_events_matter(
  policy: Policy,
  one: List<Event>,
  other: List<Event>,
  at: Moment,
  address: Address,
  topic: Topic,
) {
  require agree_until(one, other, at)
  claim if History(policy, one) returns first and History(policy, other) returns second {
    if Snapshot(first, at) returns a and Snapshot(second, at) returns b {
      if a.decide(address, topic) returns answer { b.decide(address, topic) == answer }
    }
  }

  if History(policy, one) returns first and History(policy, other) returns second {
    snapshot.same_past_gives_same_snapshot(first, second, at)
  }
}
