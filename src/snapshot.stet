// Folds a history up to one moment, and then answers for any address and topic.
import ./addresses { Address }
import ./bounces
import ./consents { Consent, Status }
import ./contacts { Contacts }
import ./decisions { Decision, Reason }
import ./events { Event }
import ./history { History, fits }
import ./moves { Moves }
import ./policy { Policy }
import ./promises { is_in_force }
import ./topics { Topic }

pub type Snapshot {
  pub readonly policy: read Policy,
  pub readonly at: Moment,
  pub readonly events: [Event],  // all that happened up to that moment
  contacts: Contacts,
  moves: Moves,
  consents: Map<Address, List<Consent>>,         // by the address that holds them now, oldest first
  unsubscribes: Map<Address, List<read Event>>,  // by their contact's key, oldest first
  bounces: Map<Address, read Event>,
}
  claim every event in @events { event.at <= @at and fits(event, @policy) }
  claim every _, held in @consents {
    every consent in held { consent.is_recorded(@events, @policy.confirm_within) }
  }

pub data UnknownTopic { topic: Topic }

pub UnknownTopic is Shown {
  fn text(self) -> Text { "the topic {@topic} isn't in the policy" }
}

pub fn Snapshot.new(history: History, at: Moment) -> Snapshot {
  claim result.at == at and identical(result.policy, history.policy)
  claim every event in result.events { history.events.has(event) }
  claim every event in history.events {
    if event.at <= at { result.events.has(event) }
  }

  events = history.until(at)
  consents = consents.collect(events, history.policy.confirm_within)
  contacts = Contacts(events)
  moves = Moves(events, consents)
  Snapshot {
    policy: history.policy,
    at,
    events,
    consents: consents.group_by(consent => moves.follow(consent.event.address, consent.given_at())),
    unsubscribes: group_unsubscribes(events, contacts),
    bounces: bounces.standing(events, consents),
    contacts,
    moves,
  }
}

// An unsubscribe reaches all of a person's addresses, even if it came from a link in an old mail.
fn group_unsubscribes(events: [Event], contacts: Contacts) -> Map<Address, List<read Event>> {
  from events

  var groups = Map<Address, List<read Event>>()
  for event in events {
    if event.action is :unsubscribe(_) {
      groups.get_or_insert(contacts.key(event.address), []).push(event)
    }
  }

  groups
}

pub fn Snapshot.decide(self, address: Address, topic: Topic) -> Decision {
  claim succeeds == @policy.has(topic)

  // Every yes cites one recorded consent that was confirmed and unexpired at the time asked about.
  claim if succeeds and result.may_send() {
    result.event is some(consent)
      and @events.has(consent)
      and result.confirmation is some(by)
      and @events.has(by)
      and is_in_force(consent, by, @policy, topic, @at)
  }

  if not @policy.has(topic) { fail UnknownTopic { topic } }
  if @moves.vacated_by(address) is some(event) { return Decision { reason: :moved, event } }

  var consents = @consents_for(address, topic)
  unsubscribes = @unsubscribes_for(address, topic)
  if @standing(unsubscribes, consents) is some(event) {
    return Decision { reason: :unsubscribed, event }
  }

  if @bounces.get(address) is some(event) { return Decision { reason: :bounced, event } }

  // Opting in again starts afresh, and doesn't revive what was given before the person left.
  if unsubscribes.max_by(left => left.at) is some(last_left) {
    consents.retain(consent => consent.is_sign_up_after(last_left))
  }

  for status in Status.all {
    newest = consents.last_where(consent => consent.status(@policy, topic, @at) == status)
    if newest is some(consent) { return Decision.citing(reason_for(status), consent) }
  }

  Decision { reason: :no_consent }
}

fn Snapshot.consents_for(self, address: Address, topic: Topic) -> List<Consent> {
  held = @consents.get(address) else return []
  held.filter(consent => consent.topic.covers(topic))
}

fn Snapshot.unsubscribes_for(self, address: Address, topic: Topic) -> List<read Event> {
  recorded = @unsubscribes.get(@contacts.key(address)) else return []
  recorded.filter(event => event.leaves(topic))
}

// Returns the latest unsubscribe that none of the consents has ended.
fn Snapshot.standing(self, unsubscribes: [read Event], consents: [Consent]) -> read Event? {
  // The newest confirmed consent nearly always settles it, so searching those first stays linear.
  confirmed = consents.filter(consent => consent.confirmed is not none)
  unsubscribes.last_where(left => confirmed.last_where(consent => @lifts(consent, left)) is none)
}

// Returns whether this consent is the person opting in again, which ends the unsubscribe. If the
// two addresses were only joined afterward, it would be the joining that ended it, so it stands.
fn Snapshot.lifts(self, consent: Consent, unsubscribe: Event) -> Bool {
  consent.is_opt_in_after(unsubscribe)
    and @contacts.were_one_before(consent.event.address, unsubscribe.address, consent.event.at)
}

table reason_for(status: Status) -> Reason {
  :live        => :consented
  :pending     => :awaiting_confirmation
  :expired     => :expired
  :unconfirmed => :unconfirmed
}
