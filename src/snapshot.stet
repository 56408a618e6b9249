// Folds a history up to one moment, so that deciding.stet can answer for any address and topic.
part deciding, rules/snapshot, proofs/snapshot

import ./addresses { Address }
import ./bounces { Bounce }
import ./consents { Consent, Status }
import ./contacts { Contacts, keys_say_what_reaches }
import ./decisions { Decision, Reason }
import ./events { Event }
import ./history { History, fits, have_distinct_ids, is_in_effect, is_in_order, precedes }
import ./moments { last_moment }
import ./moves { Moves }
import ./policy { Policy, days_in_micros }
import ./requests { Requests, is_open }
import ./rules/people { are_one_person, had_reached, reaches }
import ./rules/promises {
  asks_about, elapsed, follows_every_bounce, has_recovered, is_awaited, is_in_force,
  is_standing_bounce, opts_in_after, outlasts, wanted_topic, wants,
}
import ./rules/whereabouts { Replay }
import ./topics { Topic }
import ./trails { Trails }
import ./unsubscribes { Unsubscribes }

pub type Snapshot {
  pub readonly policy: read Policy,
  pub readonly at: Moment,
  pub readonly events: List<read Event>,  // all up to that moment, but no undo or undone move
  internal readonly recorded: [Event],    // those, and the undos and undone moves too
  contacts: Contacts,
  moves: Moves,
  trails: Trails,
  consents: Map<Address, List<Consent>>,  // by the address that holds them now, oldest first
  bounces: Map<Address, Bounce>,          // each address's latest hard bounce
  unsubscribes: Unsubscribes,
  requests: Requests,
}
  claim is_in_order(@events)
  claim every event in @events { event.at <= @at and fits(event, @policy) }
  claim are_all_held(@events, @policy.confirm_within, @moves, @consents)
  claim @contacts.agrees_with(@recorded, @recorded.size)
  claim @moves.agrees_with(
    Replay { events: @events, recorded: @recorded, confirm_within: @policy.confirm_within },
    @events.size,
  )
  claim @trails.agrees_with(
    Replay { events: @events, recorded: @recorded, confirm_within: @policy.confirm_within },
    @events.size,
  )
  claim @unsubscribes.agrees_with(@events, @contacts)
  claim @requests.agrees_with(@events, @contacts)
  claim bounces.are_latest(@bounces, @events)
  claim every _, bounce in @bounces {
    bounce.has_ended == has_recovered(bounce.event, @events, @policy.confirm_within)
  }

pub fn Snapshot.new(history: History, at: Moment) -> Snapshot {
  claim result.at == at and identical(result.policy, history.policy)
  claim every event in result.events {
    history.events.has(event) and is_in_effect(event, history.events, at)
  }

  claim every event in history.events {
    if is_in_effect(event, history.events, at) { result.events.has(event) }
  }

  claim every event in result.recorded { history.events.has(event) and event.at <= at }
  claim every event in history.events {
    if event.at <= at { result.recorded.has(event) }
  }

  Snapshot.fold(history.policy, history.in_effect(at), history.until(at), at)
}

// This never sees the later events, so no answer can depend on them. Only the contacts are given
// the undone moves.
fn Snapshot.fold(
  policy: Policy,
  take events: List<read Event>,
  recorded: [Event],
  at: Moment,
) -> Snapshot {
  proved require is_in_order(events), have_distinct_ids(events), is_in_order(recorded)
  proved require every event in events { event.at <= at and fits(event, policy) }
  claim result.at == at and identical(result.policy, policy) and result.events == old events
  claim result.recorded == recorded

  consents = consents.collect(events, policy.confirm_within)
  contacts = Contacts(recorded)
  spec replay = Replay { events, recorded, confirm_within: policy.confirm_within }
  (moves, effects) = moves.fold(events, consents, proof_only(replay))
  trails = Trails(events, effects, proof_only(replay))
  Snapshot {
    policy,
    at,
    events,
    recorded,
    unsubscribes: Unsubscribes(events, contacts),
    bounces: bounces.collect(events, consents),
    requests: Requests(events, contacts),
    consents: group_consents(consents, moves),
    contacts,
    moves,
    trails,
  }
}

fn group_consents(take consents: List<Consent>, moves: Moves) -> Map<Address, List<Consent>> {
  from consents
  claim every address, group in result {
    every consent in group {
      consents.has(consent) and moves.holder(consent.event) == address
    }
  }

  claim every consent in consents {
    result.get(moves.holder(consent.event)) is some(group) and group.has(consent)
  }

  var groups = Map<Address, List<Consent>>()
  for consent in consents {
    groups.get_or_insert(moves.follow(consent), []).push(consent)
  }

  groups
}
