// Folds a history up to one moment, and then answers for any address and topic.
part proofs/snapshot

import ./addresses { Address }
import ./bounces { Bounce }
import ./consents { Consent, Status }
import ./contacts { Contacts, keys_say_what_reaches }
import ./decisions { Decision, Reason }
import ./events { Event }
import ./history { History, fits, have_distinct_ids, is_in_effect, is_in_order, precedes }
import ./moves { Moves }
import ./people { are_one_person, had_reached, reaches }
import ./policy { Policy, days_in_micros }
import ./promises {
  asks_about, elapsed, follows_every_bounce, has_recovered, is_awaited, is_in_force,
  is_standing_bounce, last_moment, opts_in_after, outlasts, wanted_topic, wants,
}
import ./requests { Requests, is_open }
import ./topics { Topic }
import ./trails { Trails }
import ./unsubscribes { Unsubscribes }
import ./whereabouts { Replay }

pub type Snapshot {
  pub readonly policy: read Policy,
  pub readonly at: Moment,
  pub readonly events: List<read Event>,  // all up to that moment, but no undo or undone move
  internal readonly recorded: [Event],    // those, and the undos and undone moves too
  contacts: Contacts,
  moves: Moves,
  trails: Trails,
  consents: Map<Address, List<Consent>>,  // by the address that holds them now, oldest first
  bounces: Map<Address, Bounce>,          // each address's latest hard bounce
  unsubscribes: Unsubscribes,
  requests: Requests,
}
  claim is_in_order(@events)
  claim every event in @events { event.at <= @at and fits(event, @policy) }
  claim are_all_held(@events, @policy.confirm_within, @moves, @consents)
  claim @contacts.agrees_with(@recorded, @recorded.size)
  claim @moves.agrees_with(
    Replay { events: @events, recorded: @recorded, confirm_within: @policy.confirm_within },
    @events.size,
  )
  claim @trails.agrees_with(
    Replay { events: @events, recorded: @recorded, confirm_within: @policy.confirm_within },
    @events.size,
  )
  claim @unsubscribes.agrees_with(@events, @contacts)
  claim @requests.agrees_with(@events, @contacts)
  claim bounces.are_latest(@bounces, @events)
  claim every _, bounce in @bounces {
    bounce.has_ended == has_recovered(bounce.event, @events, @policy.confirm_within)
  }

internal spec fn Snapshot.replay(self) -> Replay {
  Replay { events: @events, recorded: @recorded, confirm_within: @policy.confirm_within }
}

pub spec fn Snapshot.given_up_by(self, address: Address) -> Event? {
  @replay().given_up_by(address, @events.size)
}

// The consent was given at this address and is still there, or moves have carried it there.
pub spec fn Snapshot.holds(self, address: Address, consent: Event) -> Bool {
  claim if result { are_one_person(@events, consent.address, address) } by {
    whereabouts.consent_stays_with_its_person(@replay(), consent)
  }

  @replay().holder(consent, @events.size) == address
}

// The event is this address's person leaving this topic, or one above it.
pub spec fn Snapshot.is_unsubscribe_for(
  self,
  event: Event,
  address: Address,
  topic: Topic,
) -> Bool {
  event.action is :unsubscribe(choice)
    and topic.lies_within(choice.topic)
    and reaches(@recorded, event, address)
}

pub spec fn Snapshot.is_bound_by(self, unsubscribe: Event, address: Address, topic: Topic) -> Bool {
  @replay().is_bound_by(unsubscribe, address, topic, @events.size)
}

// After the unsubscribe, the person opted in to the topic from an address already known to be
// theirs, and this address holds that consent. If they could have made the unsubscribe, they have
// opted in themselves.
pub spec fn Snapshot.has_ended(self, unsubscribe: Event, address: Address, topic: Topic) -> Bool {
  not @is_bound_by(unsubscribe, address, topic) and any event in @events {
    opts_in_after(event, unsubscribe, @events, @policy.confirm_within)
      and @holds(address, event)
      and wants(event, topic)
      and had_reached(@recorded, unsubscribe, event)
  }
}

// The library also offers `is_unsubscribe_for` and `has_ended` under these names, which its users'
// own claims may have.
pub spec fn Snapshot.is_exit(self, event: Event, address: Address, topic: Topic) -> Bool {
  @is_unsubscribe_for(event, address, topic)
}

pub spec fn Snapshot.came_back(self, exit: Event, address: Address, topic: Topic) -> Bool {
  @has_ended(exit, address, topic)
}

// The address was given up, or an unsubscribe or a bounce stands.
pub spec fn Snapshot.is_barred(self, address: Address, topic: Topic) -> Bool {
  @given_up_by(address) is not none
    or (any unsubscribe in @events {
      @is_unsubscribe_for(unsubscribe, address, topic)
        and not @has_ended(unsubscribe, address, topic)
    })
    or any bounce in @events {
      is_standing_bounce(bounce, address, @events, @policy.confirm_within)
    }
}

// The address holds this consent to the topic, and hasn't bounced since it was given. If the person
// ever left, it's a later sign-up.
pub spec fn Snapshot.counts(self, consent: Event, address: Address, topic: Topic) -> Bool {
  wants(consent, topic)
    and @holds(address, consent)
    and follows_every_bounce(consent, address, @events)
    and every unsubscribe in @events {
      if @is_unsubscribe_for(unsubscribe, address, topic) {
        consent.action is :sign_up(_) and consent.at > unsubscribe.at
      }
    }
}

pub spec fn Snapshot.has_consented(self, address: Address, topic: Topic) -> Bool {
  any consent in @events {
    @counts(consent, address, topic)
      and any by in @events { is_in_force(consent, by, @events, @policy, topic, @at) }
  }
}

pub spec fn Snapshot.awaits_confirmation(self, address: Address, topic: Topic) -> Bool {
  any consent in @events {
    @counts(consent, address, topic) and is_awaited(consent, @events, @policy.confirm_within, @at)
  }
}

// A consent that counts is in force, and still will be at this time, in microseconds.
pub spec fn Snapshot.lasts_beyond(self, address: Address, topic: Topic, time: Int) -> Bool {
  any consent in @events {
    @counts(consent, address, topic) and any by in @events {
      is_in_force(consent, by, @events, @policy, topic, @at)
        and outlasts(consent, by, @policy, topic, time)
    }
  }
}

// No confirmation is awaited, and there's no consent, or else it's time to renew it.
pub spec fn Snapshot.needs_asking(self, address: Address, topic: Topic) -> Bool {
  is_ending = @policy.settings.asking is some(asking)
    and not @lasts_beyond(address, topic, @at.micros() + days_in_micros(asking.renew_within_days))
  not @awaits_confirmation(address, topic) and (is_ending or not @has_consented(address, topic))
}

pub spec fn Snapshot.is_request_to(self, event: Event, address: Address) -> Bool {
  event.action is :request(_) and reaches(@recorded, event, address)
}

// The event asked this person about the topic, and no later, confirmed sign-up counts here.
pub spec fn Snapshot.is_unanswered(self, event: Event, address: Address, topic: Topic) -> Bool {
  @is_request_to(event, address) and asks_about(event, topic) and not any reply in @events {
    @counts(reply, address, topic) and opts_in_after(reply, event, @events, @policy.confirm_within)
  }
}

pub spec fn Snapshot.has_too_many(self, address: Address, topic: Topic) -> Bool {
  @policy.settings.asking is some(asking)
    and @events.count(event => @is_unanswered(event, address, topic)) >= asking.max_unanswered
}

pub spec fn Snapshot.is_too_soon(self, address: Address) -> Bool {
  @policy.settings.asking is some(asking) and any event in @events {
    @is_request_to(event, address) and elapsed(event.at, @at) < days_in_micros(asking.wait_days)
  }
}

// The decision names the first limit that applies, and the latest request behind it.
pub spec fn Snapshot.explains_hold(
  self,
  decision: Decision,
  address: Address,
  topic: Topic,
) -> Bool {
  if @has_too_many(address, topic) {
    decision.held_back == :too_many
      and decision.wait_until is none
      and decision.request is some(cited)
      and @events.has(cited)
      and @is_unanswered(cited, address, topic)
      and every event in @events {
        if @is_unanswered(event, address, topic) { not precedes(cited, event) }
      }
  } else if @is_too_soon(address) {
    decision.held_back == :too_soon
      and decision.request is some(cited)
      and @events.has(cited)
      and @is_request_to(cited, address)
      and @policy.settings.asking is some(asking)
      and decision.wait_until is some(end)
      and end.micros() == min(cited.at.micros() + days_in_micros(asking.wait_days), last_moment)
      and every event in @events {
        if @is_request_to(event, address) { not precedes(cited, event) }
      }
  } else {
    decision.has_no_hold()
  }
}

pub data UnknownTopic { topic: Topic }

pub UnknownTopic is Shown {
  fn text(self) -> Text { "the topic {@topic} isn't in the policy" }
}

pub fn Snapshot.new(history: History, at: Moment) -> Snapshot {
  claim result.at == at and identical(result.policy, history.policy)
  claim every event in result.events {
    history.events.has(event) and is_in_effect(event, history.events, at)
  }

  claim every event in history.events {
    if is_in_effect(event, history.events, at) { result.events.has(event) }
  }

  claim every event in result.recorded { history.events.has(event) and event.at <= at }
  claim every event in history.events {
    if event.at <= at { result.recorded.has(event) }
  }

  Snapshot.fold(history.policy, history.in_effect(at), history.until(at), at)
}

// This never sees the later events, so no answer can depend on them. Only the contacts are given
// the undone moves.
fn Snapshot.fold(
  policy: Policy,
  take events: List<read Event>,
  recorded: [Event],
  at: Moment,
) -> Snapshot {
  proved require is_in_order(events), have_distinct_ids(events), is_in_order(recorded)
  proved require every event in events { event.at <= at and fits(event, policy) }
  claim result.at == at and identical(result.policy, policy) and result.events == old events
  claim result.recorded == recorded

  consents = consents.collect(events, policy.confirm_within)
  contacts = Contacts(recorded)
  spec replay = Replay { events, recorded, confirm_within: policy.confirm_within }
  (moves, trails) = moves.fold(events, consents, proof_only(replay))
  Snapshot {
    policy,
    at,
    events,
    recorded,
    unsubscribes: Unsubscribes(events, contacts),
    bounces: bounces.collect(events, consents),
    requests: Requests(events, contacts),
    consents: group_consents(consents, moves),
    contacts,
    moves,
    trails,
  }
}

fn group_consents(take consents: List<Consent>, moves: Moves) -> Map<Address, List<Consent>> {
  from consents
  claim every address, group in result {
    every consent in group {
      consents.has(consent) and moves.holder(consent.event) == address
    }
  }

  claim every consent in consents {
    result.get(moves.holder(consent.event)) is some(group) and group.has(consent)
  }

  var groups = Map<Address, List<Consent>>()
  for consent in consents {
    groups.get_or_insert(moves.follow(consent), []).push(consent)
  }

  groups
}

pub fn Snapshot.decide(self, address: Address, topic: Topic) -> Decision fails UnknownTopic {
  claim succeeds == @policy.has(topic)

  // Whoever has consented gets the mail, unless something stands against it, and nobody else does.
  claim if succeeds {
    result.may_send() == (@has_consented(address, topic) and not @is_barred(address, topic))
  }

  // Asking is allowed just when consent is missing or ending, and nothing bars it or holds it back.
  spec could_ask = @needs_asking(address, topic) and not @is_barred(address, topic)
  claim if succeeds {
    result.may_ask()
      == (could_ask and not @has_too_many(address, topic) and not @is_too_soon(address))
  }

  // A hold is reported just where it's all that forbids asking.
  claim if succeeds {
    if could_ask { @explains_hold(result, address, topic) } else { result.has_no_hold() }
  }

  // I'm not asked again, at any of my addresses, within the wait after any request.
  claim if succeeds and result.may_ask() and @policy.settings.asking is some(asking) {
    every event in @events {
      if event.action is :request(_) and reaches(@recorded, event, address) {
        elapsed(event.at, @at) >= days_in_micros(asking.wait_days)
      }
    }
  }

  // Every yes, and nothing else, says when the last of the consents that count will have expired.
  claim if succeeds { (result.expires_at is not none) == result.may_send() }
  claim if succeeds and result.expires_at is some(end) {
    every time in @at.micros()..last_moment {
      @lasts_beyond(address, topic, time) == (time < end.micros())
    }
  }

  // Every yes cites one recorded consent that was confirmed and unexpired at the time asked about.
  claim if succeeds and result.may_send() {
    result.event is some(consent)
      and @events.has(consent)
      and result.confirmation is some(by)
      and @events.has(by)
      and is_in_force(consent, by, @events, @policy, topic, @at)
  }

  // That consent is this address's, and never a stranger's.
  claim if succeeds and result.may_send() and result.event is some(consent) {
    @holds(address, consent) and are_one_person(@events, consent.address, address)
  }

  // An address that was given up is neither mailed nor asked.
  claim if succeeds and (result.may_send() or result.may_ask()) { @given_up_by(address) is none }

  // Whoever left is neither mailed nor asked, until an opt-in ends the unsubscribe.
  claim if succeeds and (result.may_send() or result.may_ask()) {
    every unsubscribe in @events {
      if @is_unsubscribe_for(unsubscribe, address, topic) {
        @has_ended(unsubscribe, address, topic)
      }
    }
  }

  // It has to be their own opt-in, and never one that a move brought them from another contact.
  claim if succeeds and (result.may_send() or result.may_ask()) {
    every unsubscribe in @events {
      if @is_unsubscribe_for(unsubscribe, address, topic) {
        not @is_bound_by(unsubscribe, address, topic)
      }
    }
  }

  // Their yes never rests on an import, or on anything from before they left.
  claim if succeeds and result.may_send() and result.event is some(consent) {
    every unsubscribe in @events {
      if @is_unsubscribe_for(unsubscribe, address, topic) {
        consent.action is :sign_up(_) and consent.at > unsubscribe.at
      }
    }
  }

  // Nobody is said to have left unless they did, and the unsubscribe hasn't ended.
  claim if succeeds and result.reason is :unsubscribed {
    result.event is some(unsubscribe)
      and @events.has(unsubscribe)
      and @is_unsubscribe_for(unsubscribe, address, topic)
      and not @has_ended(unsubscribe, address, topic)
  }

  // Nothing goes to an address that bounced for good, unless it has been shown to work since.
  claim if succeeds and (result.may_send() or result.may_ask()) {
    every bounce in @events {
      if bounce.action is :hard_bounce and bounce.address == address {
        has_recovered(bounce, @events, @policy.confirm_within)
      }
    }
  }

  // The mailbox may have a new owner by then, so neither a yes nor a no cites an earlier consent.
  claim if succeeds and result.reason is not :moved | :unsubscribed | :bounced {
    if result.event is some(consent) { follows_every_bounce(consent, address, @events) }
  }

  // A move or a bounce is only cited while it stands.
  claim if succeeds and result.reason is :moved {
    result.event is some(move) and @given_up_by(address) == move
  }

  claim if succeeds and result.reason is :bounced {
    result.event is some(bounce)
      and @events.has(bounce)
      and is_standing_bounce(bounce, address, @events, @policy.confirm_within)
  }

  if not @policy.has(topic) { fail UnknownTopic { topic } }
  if @moves.vacated_by(address) is some(event) { return Decision { reason: :moved, event } }

  if @standing_unsubscribe(address, topic) is some(event) {
    return Decision { reason: :unsubscribed, event }
  }

  if @bounces.get(address) is some(bounce) and not bounce.has_ended {
    return Decision { reason: :bounced, event: bounce.event }
  }

  @decide_by_consent(address, topic)
}

fn Snapshot.decide_by_consent(self, address: Address, topic: Topic) -> Decision {
  proved require @policy.has(topic)
  claim result.reason is not :moved | :unsubscribed | :bounced
  claim result.may_send() == @has_consented(address, topic)
  claim (result.reason.may_ask or result.is_renewal_due) == @needs_asking(address, topic)
  claim if @needs_asking(address, topic) {
    @explains_hold(result, address, topic)
  } else {
    result.has_no_hold()
  }

  claim (result.expires_at is not none) == result.may_send()
  claim if result.expires_at is some(end) {
    every time in @at.micros()..last_moment {
      @lasts_beyond(address, topic, time) == (time < end.micros())
    }
  }

  claim if result.event is some(consent) { @counts(consent, address, topic) }
  claim if result.may_send() {
    result.event is some(consent)
      and @events.has(consent)
      and result.confirmation is some(by)
      and @events.has(by)
      and is_in_force(consent, by, @events, @policy, topic, @at)
  }

  consents = @usable_consents(address, topic)
  proof @statuses_agree(consents, address, topic)
  var decision = @cite_best(consents, topic)
  if decision.may_send() {
    time_left = @longest_time_left(consents, topic)
    proof @yes_ends_with_longest(consents, address, topic, time_left)
    decision.expires_at = @at + time_left
    decision.is_renewal_due = @policy.renews(time_left)
      and not consents.any(consent => consent.status(@policy, topic, @at) == :pending)
  }

  if decision.may_ask() { @hold_back(edit decision, address, topic, consents) }
  decision
}

// Cites the newest of the consents that have the best status.
fn Snapshot.cite_best(self, consents: [Consent], topic: Topic) -> Decision {
  for status in Status.all {
    newest = consents.last_where(consent => consent.status(@policy, topic, @at) == status)
    if newest is some(consent) { return Decision.citing(reason_for(status), consent) }
  }

  Decision { reason: :no_consent }
}

// Returns how long it is until none of these consents is live.
fn Snapshot.longest_time_left(self, consents: [Consent], topic: Topic) -> Duration {
  proved require @policy.has(topic)
  proved require every consent in consents { consent.is_recorded(@events, @policy.confirm_within) }
  claim @is_longest(result, consents, topic)

  var longest = 0s
  for consent in consents {
    proof @time_left_is_exact(consent, topic)
    if consent.time_left(@policy, topic, @at) is some(left) { longest = max(longest, left) }
  }

  longest
}

// Forbids asking, if the person's requests call for that.
fn Snapshot.hold_back(
  self,
  edit decision: Decision,
  address: Address,
  topic: Topic,
  consents: [Consent],
) {
  proved require decision.has_no_hold(), @are_usable(consents, address, topic)
  claim @explains_hold(decision, address, topic)

  // The rest of the decision stays as it was.
  claim Decision { ..decision, held_back: none, request: none, wait_until: none } == old decision

  asking = @policy.asking else return
  since = last_opt_in(consents)
  unanswered = @requests.tally(@contacts, address, topic, since, proof_only(@events))
  proof @last_opt_in_answers_the_rest(consents, address, topic, since)

  wait = 24h * asking.wait_days
  if unanswered.count >= asking.max_unanswered {
    decision.held_back = :too_many
    decision.request = unanswered.latest
  } else if @requests.latest_to(@contacts, address, proof_only(@events)) is some(latest)
      and @at - latest.at < wait {
    decision.held_back = :too_soon
    decision.request = latest
    decision.wait_until = latest.at + wait
  }
}

// Returns when the last of the confirmed sign-ups was made. It answers every request before it.
fn last_opt_in(consents: [Consent]) -> Moment? {
  claim is_last_opt_in(result, consents)

  consents.filter(consent => consent.is_opt_in()).max_by(consent => consent.event.at)?.event.at
}

// Returns the latest unsubscribe that the person hasn't ended.
fn Snapshot.standing_unsubscribe(self, address: Address, topic: Topic) -> read Event? {
  from self
  claim if result is some(unsubscribe) {
    @events.has(unsubscribe)
      and @is_unsubscribe_for(unsubscribe, address, topic)
      and not @has_ended(unsubscribe, address, topic)
  }

  claim if result is none {
    every unsubscribe in @events {
      if @is_unsubscribe_for(unsubscribe, address, topic) {
        @has_ended(unsubscribe, address, topic)
      }
    }
  }

  proof keys_say_what_reaches(@contacts, @recorded)
  reaching = @unsubscribes.reaching(@contacts, address, topic, proof_only(@events))
  if reaching.is_empty() { return none }
  consents = @consents_for(address, topic)
  proof @opt_ins_say_what_has_ended(consents, address, topic)
  bonds = @trails.bonds(address, topic, @contacts, proof_only(@replay()))
  unsubscribes.last_standing(reaching, consents, @contacts, bonds)
}

// Opting in again starts afresh, and doesn't revive what was given before the person left, or
// before the address bounced.
fn Snapshot.usable_consents(self, address: Address, topic: Topic) -> List<Consent> {
  from self
  claim every consent in result { @supports(consent, address, topic) }
  claim every consent in result { @counts(consent.event, address, topic) }
  claim every event in @events {
    if @counts(event, address, topic) {
      any consent in result { consent.event == event }
    }
  }

  var consents = @consents_for(address, topic)
  proof keys_say_what_reaches(@contacts, @recorded)
  reaching = @unsubscribes.reaching(@contacts, address, topic, proof_only(@events))
  if reaching.max_by(unsubscribe => unsubscribe.at) is some(latest) {
    consents.retain(consent => consent.is_sign_up_after(latest))
  }

  if @bounces.get(address) is some(bounce) {
    consents.retain(consent => consent.given_at() > bounce.event.at)
  }

  consents
}

fn Snapshot.consents_for(self, address: Address, topic: Topic) -> List<Consent> {
  from self
  claim every consent in result { @supports(consent, address, topic) }
  claim every event in @events {
    if wants(event, topic) and @holds(address, event) {
      any consent in result { consent.event == event }
    }
  }

  held = @consents.get(address) else return []
  held.filter(consent => consent.topic.covers(topic))
}

table reason_for(status: Status) -> Reason {
  :live        => :consented
  :pending     => :awaiting_confirmation
  :expired     => :expired
  :unconfirmed => :unconfirmed
}
