// Answers for one address and topic, from what a snapshot has folded. The claims on `decide` are
// the library's main promises, in the terms of rules/snapshot.stet.
part of snapshot

pub data UnknownTopic { topic: Topic }

pub UnknownTopic is Shown {
  fn text(self) -> Text { "the topic {@topic} isn't in the policy" }
}

pub fn Snapshot.decide(self, address: Address, topic: Topic) -> Decision fails UnknownTopic {
  claim succeeds == @policy.has(topic)

  // Whoever has consented gets the mail, unless something stands against it, and nobody else does.
  claim if succeeds {
    result.may_send() == (@has_consented(address, topic) and not @is_barred(address, topic))
  }

  // Asking is allowed just when consent is missing or ending, and nothing bars it or holds it back.
  spec could_ask = @needs_asking(address, topic) and not @is_barred(address, topic)
  claim if succeeds {
    result.may_ask()
      == (could_ask and not @has_too_many(address, topic) and not @is_too_soon(address))
  }

  // A hold is reported just where it's all that forbids asking.
  claim if succeeds {
    if could_ask { @explains_hold(result, address, topic) } else { result.has_no_hold() }
  }

  // I'm not asked again, at any of my addresses, within the wait after any request.
  claim if succeeds and result.may_ask() and @policy.settings.asking is some(asking) {
    every event in @events {
      if event.action is :request(_) and reaches(@recorded, event, address) {
        elapsed(event.at, @at) >= days_in_micros(asking.wait_days)
      }
    }
  }

  // Every yes, and nothing else, says when the last of the consents that count will have expired.
  claim if succeeds { (result.expires_at is not none) == result.may_send() }
  claim if succeeds and result.expires_at is some(end) {
    every time in @at.micros()..last_moment.micros() {
      @lasts_beyond(address, topic, time) == (time < end.micros())
    }
  }

  // Every yes cites one recorded consent that was confirmed and unexpired at the time asked about.
  claim if succeeds and result.may_send() {
    result.event is some(consent)
      and @events.has(consent)
      and result.confirmation is some(by)
      and @events.has(by)
      and is_in_force(consent, by, @events, @policy, topic, @at)
  }

  // That consent is this address's, and never a stranger's.
  claim if succeeds and result.may_send() and result.event is some(consent) {
    @holds(address, consent) and are_one_person(@events, consent.address, address)
  }

  // An address that was given up is neither mailed nor asked.
  claim if succeeds and (result.may_send() or result.may_ask()) { @given_up_by(address) is none }

  // Whoever left is neither mailed nor asked, until an opt-in ends the unsubscribe.
  claim if succeeds and (result.may_send() or result.may_ask()) {
    every unsubscribe in @events {
      if @is_unsubscribe_for(unsubscribe, address, topic) {
        @has_ended(unsubscribe, address, topic)
      }
    }
  }

  // It has to be their own opt-in, and never one that a move brought them from another contact.
  claim if succeeds and (result.may_send() or result.may_ask()) {
    every unsubscribe in @events {
      if @is_unsubscribe_for(unsubscribe, address, topic) {
        not @is_bound_by(unsubscribe, address, topic)
      }
    }
  }

  // Their yes never rests on an import, or on anything from before they left.
  claim if succeeds and result.may_send() and result.event is some(consent) {
    every unsubscribe in @events {
      if @is_unsubscribe_for(unsubscribe, address, topic) {
        consent.action is :sign_up(_) and consent.at > unsubscribe.at
      }
    }
  }

  // Nobody is said to have left unless they did, and the unsubscribe hasn't ended.
  claim if succeeds and result.reason is :unsubscribed {
    result.event is some(unsubscribe)
      and @events.has(unsubscribe)
      and @is_unsubscribe_for(unsubscribe, address, topic)
      and not @has_ended(unsubscribe, address, topic)
  }

  // Nothing goes to an address that bounced for good, unless it has been shown to work since.
  claim if succeeds and (result.may_send() or result.may_ask()) {
    every bounce in @events {
      if bounce.action is :hard_bounce and bounce.address == address {
        has_recovered(bounce, @events, @policy.confirm_within)
      }
    }
  }

  // The mailbox may have a new owner by then, so neither a yes nor a no cites an earlier consent.
  claim if succeeds and result.reason is not :moved | :unsubscribed | :bounced {
    if result.event is some(consent) { follows_every_bounce(consent, address, @events) }
  }

  // A move or a bounce is only cited while it stands.
  claim if succeeds and result.reason is :moved {
    result.event is some(move) and @given_up_by(address) == move
  }

  claim if succeeds and result.reason is :bounced {
    result.event is some(bounce)
      and @events.has(bounce)
      and is_standing_bounce(bounce, address, @events, @policy.confirm_within)
  }

  if not @policy.has(topic) { fail UnknownTopic { topic } }
  if @moves.vacated_by(address) is some(event) { return Decision { reason: :moved, event } }

  if @standing_unsubscribe(address, topic) is some(event) {
    return Decision { reason: :unsubscribed, event }
  }

  if @bounces.get(address) is some(bounce) and not bounce.has_ended {
    return Decision { reason: :bounced, event: bounce.event }
  }

  @decide_by_consent(address, topic)
}

fn Snapshot.decide_by_consent(self, address: Address, topic: Topic) -> Decision {
  proved require @policy.has(topic)
  claim result.reason is not :moved | :unsubscribed | :bounced
  claim result.may_send() == @has_consented(address, topic)
  claim (result.reason.may_ask or result.is_renewal_due) == @needs_asking(address, topic)
  claim if @needs_asking(address, topic) {
    @explains_hold(result, address, topic)
  } else {
    result.has_no_hold()
  }

  claim (result.expires_at is not none) == result.may_send()
  claim if result.expires_at is some(end) {
    every time in @at.micros()..last_moment.micros() {
      @lasts_beyond(address, topic, time) == (time < end.micros())
    }
  }

  claim if result.event is some(consent) { @counts(consent, address, topic) }
  claim if result.may_send() {
    result.event is some(consent)
      and @events.has(consent)
      and result.confirmation is some(by)
      and @events.has(by)
      and is_in_force(consent, by, @events, @policy, topic, @at)
  }

  consents = @usable_consents(address, topic)
  proof @statuses_agree(consents, address, topic)
  var decision = @cite_best(consents, topic)
  if decision.may_send() {
    time_left = @longest_time_left(consents, topic)
    proof @yes_ends_with_longest(consents, address, topic, time_left)
    decision.expires_at = @at + time_left
    decision.is_renewal_due = @policy.renews(time_left)
      and not consents.any(consent => consent.status(@policy, topic, @at) == :pending)
  }

  if decision.may_ask() { @hold_back(edit decision, address, topic, consents) }
  decision
}

// Cites the newest of the consents that have the best status.
fn Snapshot.cite_best(self, consents: [Consent], topic: Topic) -> Decision {
  for status in Status.all {
    newest = consents.last_where(consent => consent.status(@policy, topic, @at) == status)
    if newest is some(consent) { return Decision.citing(reason_for(status), consent) }
  }

  Decision { reason: :no_consent }
}

// Returns how long it is until none of these consents is live.
fn Snapshot.longest_time_left(self, consents: [Consent], topic: Topic) -> Duration {
  proved require @policy.has(topic)
  proved require every consent in consents { consent.is_recorded(@events, @policy.confirm_within) }
  claim @is_longest(result, consents, topic)

  var longest = 0s
  for consent in consents {
    proof @time_left_is_exact(consent, topic)
    if consent.time_left(@policy, topic, @at) is some(left) { longest = max(longest, left) }
  }

  longest
}

// Forbids asking, if the person's requests call for that.
fn Snapshot.hold_back(
  self,
  edit decision: Decision,
  address: Address,
  topic: Topic,
  consents: [Consent],
) {
  proved require decision.has_no_hold(), @are_usable(consents, address, topic)
  claim @explains_hold(decision, address, topic)

  // The rest of the decision stays as it was.
  claim Decision { ..decision, held_back: none, request: none, wait_until: none } == old decision

  asking = @policy.asking else return
  since = last_opt_in(consents)
  unanswered = @requests.tally(@contacts, address, topic, since, proof_only(@events))
  proof @last_opt_in_answers_the_rest(consents, address, topic, since)

  wait = 24h * asking.wait_days
  if unanswered.count >= asking.max_unanswered {
    decision.held_back = :too_many
    decision.request = unanswered.latest
  } else if @requests.latest_to(@contacts, address, proof_only(@events)) is some(latest)
      and @at - latest.at < wait {
    decision.held_back = :too_soon
    decision.request = latest
    decision.wait_until = latest.at + wait
  }
}

// Returns when the last of the confirmed sign-ups was made. It answers every request before it.
fn last_opt_in(consents: [Consent]) -> Moment? {
  claim is_last_opt_in(result, consents)

  consents.filter(consent => consent.is_opt_in()).max_by(consent => consent.event.at)?.event.at
}

// Returns the latest unsubscribe that the person hasn't ended.
fn Snapshot.standing_unsubscribe(self, address: Address, topic: Topic) -> read Event? {
  from self
  claim if result is some(unsubscribe) {
    @events.has(unsubscribe)
      and @is_unsubscribe_for(unsubscribe, address, topic)
      and not @has_ended(unsubscribe, address, topic)
  }

  claim if result is none {
    every unsubscribe in @events {
      if @is_unsubscribe_for(unsubscribe, address, topic) {
        @has_ended(unsubscribe, address, topic)
      }
    }
  }

  proof keys_say_what_reaches(@contacts, @recorded)
  reaching = @unsubscribes.reaching(@contacts, address, topic, proof_only(@events))
  if reaching.is_empty() { return none }
  consents = @consents_for(address, topic)
  proof @opt_ins_say_what_has_ended(consents, address, topic)
  bonds = @trails.bonds(address, topic, @contacts, proof_only(@replay()))
  unsubscribes.last_standing(reaching, consents, @contacts, bonds)
}

// Opting in again starts afresh, and doesn't revive what was given before the person left, or
// before the address bounced.
fn Snapshot.usable_consents(self, address: Address, topic: Topic) -> List<Consent> {
  from self
  claim every consent in result { @supports(consent, address, topic) }
  claim every consent in result { @counts(consent.event, address, topic) }
  claim every event in @events {
    if @counts(event, address, topic) {
      any consent in result { consent.event == event }
    }
  }

  var consents = @consents_for(address, topic)
  proof keys_say_what_reaches(@contacts, @recorded)
  reaching = @unsubscribes.reaching(@contacts, address, topic, proof_only(@events))
  if reaching.max_by(unsubscribe => unsubscribe.at) is some(latest) {
    consents.retain(consent => consent.is_sign_up_after(latest))
  }

  if @bounces.get(address) is some(bounce) {
    consents.retain(consent => consent.given_at() > bounce.event.at)
  }

  consents
}

fn Snapshot.consents_for(self, address: Address, topic: Topic) -> List<Consent> {
  from self
  claim every consent in result { @supports(consent, address, topic) }
  claim every event in @events {
    if wants(event, topic) and @holds(address, event) {
      any consent in result { consent.event == event }
    }
  }

  held = @consents.get(address) else return []
  held.filter(consent => consent.topic.covers(topic))
}

table reason_for(status: Status) -> Reason {
  :live        => :consented
  :pending     => :awaiting_confirmation
  :expired     => :expired
  :unconfirmed => :unconfirmed
}
