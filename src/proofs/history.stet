part of history

spec fn have_same_events(one: [Event], other: [Event]) -> Bool {
  (every event in one { other.has(event) }) and every event in other { one.has(event) }
}

spec fn is_sorted_without_repeats(events: [Event]) -> Bool {
  (every j in 0..events.size {
    every i in 0..j { not precedes(events[j], events[i]) }
  }) and every i in 1..events.size { events[i] != events[i - 1] }
}

spec fn is_valid(events: [Event], policy: Policy) -> Bool {
  have_distinct_ids(events) and every event in events {
    fits(event, policy) and has_its_sign_up(event, events) and has_its_move(event, events)
  }
}

// Sorting puts an event's repeats side by side, so once they're removed, an id only occurs twice if
// two different events have it.
proof fn repeats_change_nothing(given: [Event], events: [Event], policy: Policy) {
  require have_same_events(given, events), is_sorted_without_repeats(events)
  claim is_acceptable(given, policy) == is_valid(events, policy)

  prove every event in events {
    has_its_sign_up(event, given) == has_its_sign_up(event, events)
  }
}
