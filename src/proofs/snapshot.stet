part of snapshot

pub proof fn same_past_gives_same_snapshot(one: History, other: History, at: Moment) {
  require identical(one.policy, other.policy)
  require every event in one.events { event.at > at or other.events.has(event) }
  require every event in other.events { event.at > at or one.events.has(event) }
  claim if Snapshot(one, at) returns first and Snapshot(other, at) returns second {
    identical(first, second)
  }

  same_members_sorted(one.until(at), other.until(at), (a, b) => history.precedes(a, b))
  unfold Snapshot.new
}
