// Proves what an undo does to the answers, and what it never does. The code that carries one out is
// History.in_effect and Contacts.
import ../addresses { Address }
import ../events { Event }
import ../history { History, is_in_effect, is_undo_of }
import ../policy { days_in_micros }
import ../snapshot { Snapshot }
import ../topics { Topic }
import ./people { are_one_person, joined_address, joins_for, reaches }
import ./promises { elapsed }

// Recording an undo leaves every earlier decision as it was, with the events that it cites.
pub proof fn earlier_answers_stay(
  original: History,
  mended: History,
  undo: Event,
  at: Moment,
  address: Address,
  topic: Topic,
) {
  require identical(original.policy, mended.policy), at < undo.at
  require every event: Event {
    mended.events.has(event) == (original.events.has(event) or event == undo)
  }

  claim if Snapshot(original, at) returns a and Snapshot(mended, at) returns b {
    if a.decide(address, topic) returns answer { b.decide(address, topic) == answer }
  }

  snapshot.same_past_gives_same_snapshot(original, mended, at)
}

// From an undo's time on, addresses and consents are where they'd be without the move or any undo
// of it. The decisions may still differ, since the move goes on sharing what was dated up to then.
pub proof fn undo_restores_addresses_and_consents(
  mended: History,
  clean: History,
  move: Event,
  undo: Event,
  at: Moment,
) {
  require identical(mended.policy, clean.policy), undo.at <= at
  require mended.events.has(move), mended.events.has(undo), is_undo_of(undo, move)
  require every event: Event {
    clean.events.has(event)
      == (mended.events.has(event) and event != move and not is_undo_of(event, move))
  }

  claim if Snapshot(mended, at) returns a and Snapshot(clean, at) returns b {
    a.events == b.events
      and (every address: Address { a.given_up_by(address) == b.given_up_by(address) })
      and every address: Address, consent: Event {
        a.holds(address, consent) == b.holds(address, consent)
      }
  }

  if Snapshot(mended, at) returns a and Snapshot(clean, at) returns b {
    same_members_sorted(a.events, b.events, (one, other) => history.precedes(one, other))
  }
}

// If every move between my addresses and others has been undone, my mail rests on my own consent.
pub proof fn undone_move_brings_no_consent(
  mended: History,
  mine: [Address],
  at: Moment,
  address: Address,
  topic: Topic,
) {
  require mine.has(address)
  require every move in mended.events {
    if joined_address(move) is some(joined) and mine.has(move.address) != mine.has(joined) {
      not is_in_effect(move, mended.events, at)
    }
  }

  claim if Snapshot(mended, at) returns now and now.decide(address, topic) returns answer {
    if answer.may_send() { answer.event is some(consent) and mine.has(consent.address) }
  }

  if Snapshot(mended, at) returns now
      and now.decide(address, topic) returns answer
      and answer.event is some(consent) {
    people.only_moves_join(now.events, mine, consent.address, address)
  }
}

// An unsubscribe or a request that has once reached my address still does, whatever is undone
// later. So my yes needs a later sign-up, and I'm not asked within the wait.
pub proof fn what_reached_me_still_does(
  mended: History,
  event: Event,
  earlier: Moment,
  at: Moment,
  address: Address,
  topic: Topic,
) {
  require mended.events.has(event), event.at <= earlier <= at
  claim if Snapshot(mended, earlier) returns before and Snapshot(mended, at) returns now {
    if reaches(before.recorded, event, address) { reaches(now.recorded, event, address) }
  }

  claim if Snapshot(mended, earlier) returns before and Snapshot(mended, at) returns now {
    if before.is_unsubscribe_for(event, address, topic)
        and now.decide(address, topic) returns answer {
      if answer.may_send() {
        answer.event is some(consent) and consent.action is :sign_up(_) and consent.at > event.at
      }
    }
  }

  claim if Snapshot(mended, earlier) returns before and Snapshot(mended, at) returns now {
    if before.is_request_to(event, address) and now.decide(address, topic) returns answer {
      if answer.may_ask() and now.policy.settings.asking is some(asking) {
        elapsed(event.at, at) >= days_in_micros(asking.wait_days)
      }
    }
  }

  if Snapshot(mended, earlier) returns before and Snapshot(mended, at) returns now {
    people.later_events_part_nobody(before.recorded, now.recorded, event, address)
    prove if event.action is :unsubscribe(_) | :request(_) { now.events.has(event) }
  }
}

// This is the case of that rule where the unsubscribe is at my own address. It's stated without
// `reaches`, so that a mistake in that term couldn't make it true of nothing.
pub proof fn my_own_unsubscribe_still_reaches_me(
  mended: History,
  unsubscribe: Event,
  at: Moment,
  topic: Topic,
) {
  require mended.events.has(unsubscribe), unsubscribe.at <= at
  require unsubscribe.action is :unsubscribe(choice) and topic.lies_within(choice.topic)
  claim if Snapshot(mended, at) returns now
      and now.decide(unsubscribe.address, topic) returns answer {
    if answer.may_send() {
      answer.event is some(consent)
        and consent.action is :sign_up(_)
        and consent.at > unsubscribe.at
    }
  }

  // It follows from the general rule, since an unsubscribe always reaches its own address.
  what_reached_me_still_does(mended, unsubscribe, at, at, unsubscribe.address, topic)
}

// The moves that stand share every unsubscribe and request, whatever its date.
pub proof fn standing_moves_share_all(mended: History, at: Moment, event: Event, address: Address) {
  claim if Snapshot(mended, at) returns now {
    if are_one_person(now.events, event.address, address) { reaches(now.recorded, event, address) }
  }

  if Snapshot(mended, at) returns now {
    people.more_moves_join_more(now.events, joins_for(now.recorded, event.at))
  }
}

// Once every move between my addresses and others is undone, their later unsubscribes and
// requests never reach me.
pub proof fn undone_move_shares_nothing_later(
  events: [Event],
  mine: [Address],
  event: Event,
  address: Address,
) {
  require mine.has(address), not mine.has(event.address)
  require every move in events {
    if joined_address(move) is some(joined) and mine.has(move.address) != mine.has(joined) {
      any undo in events { is_undo_of(undo, move) and undo.at < event.at }
    }
  }

  claim not reaches(events, event, address)

  people.only_moves_join(joins_for(events, event.at), mine, event.address, address)
}
