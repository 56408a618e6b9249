// A policy and a set of events that have been checked against it and against each other.
part proofs/history

import ./addresses { Address }
import ./events { Event, EventId }
import ./policy { Policy }
import ./rules/people { joined_address }

pub type History {
  pub readonly policy: Policy,
  pub readonly events: List<Event>,  // in order of time, and then of id
}
  claim is_in_order(@events)
  claim have_distinct_ids(@events)
  claim every event in @events { fits(event, @policy) }
  claim every event in @events { has_its_move(event, @events) }

// Ids are compared as text, so "10" is before "9".
pub spec fn precedes(one: Event, other: Event) -> Bool {
  one.at < other.at or (one.at == other.at and one.id < other.id)
}

pub spec fn is_in_order(events: [Event]) -> Bool {
  every j in 0..events.size {
    every i in 0..j { precedes(events[i], events[j]) }
  }
}

pub spec fn have_distinct_ids(events: [Event]) -> Bool {
  every j in 0..events.size {
    every i in 0..j { events[i].id != events[j].id }
  }
}

pub spec fn fits(event: Event, policy: Policy) -> Bool {
  match event.action {
    :sign_up(choice) | :unsubscribe(choice) | :request(choice) => policy.has(choice.topic)
    :imported(record) =>
      policy.has(record.topic) and (if record.confirmed_at is some(at) { at <= event.at })
    :confirm(_) | :hard_bounce | :soft_bounce | :change_address(_) | :merge(_) | :undo(_) => true
  }
}

// This doesn't depend on the events' order, or on how often one is repeated.
pub spec fn is_acceptable(events: [Event], policy: Policy) -> Bool {
  every event in events {
    fits(event, policy)
      and has_its_sign_up(event, events)
      and has_its_move(event, events)
      and every other in events { other.id != event.id or other == event }
  }
}

pub spec fn has_its_sign_up(event: Event, events: [Event]) -> Bool {
  :confirm(reply) = event.action else return true
  any other in events {
    other.action is :sign_up(_) and other.id == reply.sign_up and other.address == event.address
  }
}

pub spec fn has_its_move(event: Event, events: [Event]) -> Bool {
  :undo(undo) = event.action else return true
  any other in events {
    joined_address(other) is not none
      and other.id == undo.move
      and other.address == event.address
      and other.at <= event.at
  }
}

pub spec fn is_undo_of(event: Event, move: Event) -> Bool {
  event.action is :undo(undo) and undo.move == move.id and joined_address(move) is not none
}

// The event has happened by this moment, and is neither an undo nor a move that's been undone.
pub spec fn is_in_effect(event: Event, events: [Event], at: Moment) -> Bool {
  event.at <= at
    and event.action is not :undo(_)
    and not any undo in events { undo.at <= at and is_undo_of(undo, event) }
}

pub data InvalidEvent { id: EventId, problem: Problem }

pub table Problem | message: Str {
  reused_id       | "a different event has the same id"
  unknown_topic   | "its topic isn't in the policy"
  unknown_sign_up | "it confirms no recorded sign-up of its address"
  confirmed_later | "its confirmed_at is after the import itself"
  unknown_move    | "it undoes no recorded merge or change of its address"
  moved_later     | "it's dated before the move that it undoes"
}

pub InvalidEvent is Shown {
  fn text(self) -> Text { "event {@id}: {@problem.message}" }
}

// The events may come in any order, and one that was delivered twice counts once. A bad event is
// refused and never skipped, since it may be somebody's unsubscribe.
pub fn History.new(take policy: Policy, take events: List<Event>) -> History fails InvalidEvent {
  claim succeeds == is_acceptable(old events, old policy)

  // No event is lost, and none is made up.
  claim if succeeds {
    every event in old events { result.events.has(event) }
  }

  claim if succeeds {
    every event in result.events { (old events).has(event) }
  }

  claim if succeeds { identical(result.policy, old policy) }

  spec given = events
  put_in_order(edit events)
  proof repeats_change_nothing(given, events, policy)
  validate(policy, events)
  History { policy, events }
}

// Returns the events up to and including this moment.
pub fn History.until(self, at: Moment) -> [Event] {
  claim is_in_order(result) and have_distinct_ids(result)
  claim every event in result { event.at <= at and @events.has(event) }
  claim every event in @events {
    if event.at <= at { result.has(event) }
  }

  @events[..@events.partition_point(event => event.at <= at)]
}

// Returns all the events that have happened by this moment, but for the undos and the moves that
// they name.
internal fn History.in_effect(self, at: Moment) -> List<read Event> {
  claim is_in_order(result) and have_distinct_ids(result)
  claim every event in result { @events.has(event) and is_in_effect(event, @events, at) }
  claim every event in @events {
    if is_in_effect(event, @events, at) { result.has(event) }
  }

  past = @until(at)

  // The undos are gathered first, since one that ties with its move may be on either side of it.
  undone = first_undos(past)

  var kept = List<read Event>()
  for done, event in past {
    invariant every earlier in kept {
      past[..done].has(earlier) and is_in_effect(earlier, @events, at)
    }

    invariant every earlier in past[..done] {
      if is_in_effect(earlier, @events, at) { kept.has(earlier) }
    }

    if event.action is not :undo(_) and not undone.has(event.id) { kept.push(event) }
  }

  kept
}

// Returns when each undone move was first undone, by its id.
internal fn first_undos(events: [Event]) -> Map<Str, Moment> {
  claim every event in events {
    if event.action is :undo(undo) { result.get(undo.move) is some(at) and at <= event.at }
  }

  claim every id, at in result {
    any event in events {
      event.action is :undo(undo) and undo.move == id and event.at == at
    }
  }

  var firsts = Map<Str, Moment>()
  for event in events {
    :undo(undo) = event.action else continue
    firsts[undo.move] = min(event.at, firsts.get(undo.move) else event.at)
  }

  firsts
}

// Returns each address that the events in effect at this moment name, in alphabetical order.
pub fn History.addresses(self, at: Moment) -> List<Address> {
  claim every event in @events {
    if is_in_effect(event, @events, at) {
      result.has(event.address) and if joined_address(event) is some(joined) { result.has(joined) }
    }
  }

  claim every address in result {
    any event in @events {
      is_in_effect(event, @events, at)
        and (event.address == address or joined_address(event) == address)
    }
  }

  var named = Set<Address>()
  past = @in_effect(at)
  for done, event in past {
    invariant every earlier in past[..done] {
      named.has(earlier.address)
        and if joined_address(earlier) is some(joined) { named.has(joined) }
    }

    named.add(event.address)
    if event.other_address() is some(other) { named.add(other) }
  }

  named.keys().sorted()
}

fn put_in_order(edit events: List<Event>) {
  claim have_same_events(old events, events)
  claim is_sorted_without_repeats(events)

  events.sort_by(event => (event.at, event.id[..]))
  events.dedup()
}

fn validate(policy: Policy, events: [Event]) {
  claim succeeds == is_valid(events, policy)

  var positions = Map<Str, Size>()
  for position, event in events {
    invariant every i in 0..position { positions.get(events[i].id) == i }
    invariant every id, at in positions { at < position and events[at].id == id }

    if positions.has(event.id) { fail InvalidEvent { id: event.id, problem: :reused_id } }
    positions[event.id] = position
  }

  for event in events {
    if event.topic() is some(topic) and not policy.has(topic) {
      fail InvalidEvent { id: event.id, problem: :unknown_topic }
    }

    if event.action is :confirm(confirmation)
        and not (positions.get(confirmation.sign_up) is some(at) and event.confirms(events[at])) {
      fail InvalidEvent { id: event.id, problem: :unknown_sign_up }
    }

    if event.action is :imported(record) and record.confirmed_at is some(at) and at > event.at {
      fail InvalidEvent { id: event.id, problem: :confirmed_later }
    }

    if event.action is :undo(undo) {
      match positions.get(undo.move) {
        some(at) if event.undoes(events[at]) => if events[at].at > event.at {
          fail InvalidEvent { id: event.id, problem: :moved_later }
        }
        else => fail InvalidEvent { id: event.id, problem: :unknown_move }
      }
    }
  }
}
