// What an undo does to the answers, and what it never does. History.in_effect and Contacts carry it
// out.
import ./addresses { Address }
import ./events { Event }
import ./history { History, is_in_effect, is_undo_of }
import ./people { joined_address }
import ./snapshot { Snapshot }
import ./topics { Topic }

// Recording an undo leaves every earlier decision as it was, with the events that it cites.
pub proof fn earlier_answers_stay(
  original: History,
  mended: History,
  undo: Event,
  at: Moment,
  address: Address,
  topic: Topic,
) {
  require identical(original.policy, mended.policy), at < undo.at
  require every event: Event {
    mended.events.has(event) == (original.events.has(event) or event == undo)
  }

  claim if Snapshot(original, at) returns a and Snapshot(mended, at) returns b {
    if a.decide(address, topic) returns answer { b.decide(address, topic) == answer }
  }

  snapshot.same_past_gives_same_snapshot(original, mended, at)
}

// From an undo's time on, addresses and consents are where they'd be without the move or any undo
// of it.
pub proof fn as_if_never_recorded(
  mended: History,
  clean: History,
  move: Event,
  undo: Event,
  at: Moment,
) {
  require identical(mended.policy, clean.policy), undo.at <= at
  require mended.events.has(move), mended.events.has(undo), is_undo_of(undo, move)
  require every event: Event {
    clean.events.has(event)
      == (mended.events.has(event) and event != move and not is_undo_of(event, move))
  }

  claim if Snapshot(mended, at) returns a and Snapshot(clean, at) returns b {
    a.events == b.events
      and (every address: Address { a.given_up_by(address) == b.given_up_by(address) })
      and every address: Address, consent: Event {
        a.holds(address, consent) == b.holds(address, consent)
      }
  }

  if Snapshot(mended, at) returns a and Snapshot(clean, at) returns b {
    same_members_sorted(a.events, b.events, (one, other) => history.precedes(one, other))
  }
}

// If every move between my addresses and others has been undone, my mail rests on my own consent.
pub proof fn undone_move_brings_no_consent(
  mended: History,
  mine: [Address],
  at: Moment,
  address: Address,
  topic: Topic,
) {
  require mine.has(address)
  require every move in mended.events {
    if joined_address(move) is some(joined) and mine.has(move.address) != mine.has(joined) {
      not is_in_effect(move, mended.events, at)
    }
  }

  claim if Snapshot(mended, at) returns now and now.decide(address, topic) returns answer {
    if answer.may_send() { answer.event is some(consent) and mine.has(consent.address) }
  }

  if Snapshot(mended, at) returns now
      and now.decide(address, topic) returns answer
      and answer.event is some(consent) {
    people.only_moves_join(now.events, mine, consent.address, address)
  }
}

// Whatever is undone, an address that left a topic only gets it again by a later sign-up.
pub proof fn no_undo_loses_my_unsubscribe(mended: History, exit: Event, at: Moment, topic: Topic) {
  require mended.events.has(exit), exit.at <= at
  require exit.action is :unsubscribe(choice) and topic.lies_within(choice.topic)
  claim if Snapshot(mended, at) returns now and now.decide(exit.address, topic) returns answer {
    if answer.may_send() {
      answer.event is some(consent) and consent.action is :sign_up(_) and consent.at > exit.at
    }
  }
}
