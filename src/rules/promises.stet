// The terms in which the claims about decisions are stated. They speak only of recorded events,
// and are kept apart from the code that they judge.
import ../addresses { Address }
import ../events { Event }
import ../history { precedes }
import ../policy { Policy, days_in_micros }
import ../topics { Topic }

pub spec fn elapsed(start: Moment, end: Moment) -> Int { end.micros() - start.micros() }

// Returns the topic that a sign-up or an import asks for.
pub spec fn wanted_topic(consent: Event) -> Topic? {
  match consent.action {
    :sign_up(choice) => choice.topic
    :imported(record) => record.topic
    else => none
  }
}

// The event is a sign-up or an import for this topic, or for one above it.
pub spec fn wants(consent: Event, topic: Topic) -> Bool {
  wanted_topic(consent) is some(wanted) and topic.lies_within(wanted)
}

// The event is a request to sign up for this topic, or for one above it.
pub spec fn asks_about(request: Event, topic: Topic) -> Bool {
  request.action is :request(choice) and topic.lies_within(choice.topic)
}

// An import was given when it says that it was confirmed, and anything else when it was recorded.
pub spec fn given_at(consent: Event) -> Moment {
  if consent.action is :imported(record) and record.confirmed_at is some(at) {
    at
  } else {
    consent.at
  }
}

// At one instant, a sign-up and a move go by their ids, and an import is before the move.
pub spec fn is_given_before(consent: Event, move: Event) -> Bool {
  if consent.action is :sign_up(_) { precedes(consent, move) } else { given_at(consent) <= move.at }
}

// Returns when the consent was confirmed, if the event `by` shows that it was.
pub spec fn confirmed_at(consent: Event, by: Event, window: Duration) -> Moment? {
  match consent.action {
    :sign_up(_) => {
      :confirm(reply) = by.action else return none
      is_its_own = reply.sign_up == consent.id and by.address == consent.address
      if is_its_own and 0 <= elapsed(consent.at, by.at) < window.micros() { by.at } else { none }
    }
    :imported(record) => if by == consent { record.confirmed_at } else { none }
    else => none
  }
}

// None of these events confirmed the consent before `start`.
pub spec fn is_unconfirmed_before(
  consent: Event,
  start: Moment,
  events: [Event],
  window: Duration,
) -> Bool {
  every by in events {
    if confirmed_at(consent, by, window) is some(at) { start <= at }
  }
}

pub spec fn is_confirmed(consent: Event, events: [Event], window: Duration) -> Bool {
  any by in events { confirmed_at(consent, by, window) is not none }
}

// The consent covers the topic, and has outlived neither topic's lifetime since it was first
// confirmed, which `by` shows.
pub spec fn is_in_force(
  consent: Event,
  by: Event,
  events: [Event],
  policy: Policy,
  topic: Topic,
  now: Moment,
) -> Bool {
  wanted_topic(consent) is some(wanted)
    and topic.lies_within(wanted)
    and confirmed_at(consent, by, policy.confirm_within) is some(start)
    and is_unconfirmed_before(consent, start, events, policy.confirm_within)
    and 0 <= elapsed(start, now)
    and elapsed(start, now) < days_in_micros(policy.settings.days_for(topic))
    and elapsed(start, now) < days_in_micros(policy.settings.days_for(wanted))
}

// Neither topic's lifetime is over at `time`, counting from the confirmation `by`. The time is in
// microseconds, since it may be later than any Moment.
pub spec fn outlasts(consent: Event, by: Event, policy: Policy, topic: Topic, time: Int) -> Bool {
  wanted_topic(consent) is some(wanted)
    and confirmed_at(consent, by, policy.confirm_within) is some(start)
    and time < start.micros() + days_in_micros(policy.settings.days_for(topic))
    and time < start.micros() + days_in_micros(policy.settings.days_for(wanted))
}

// The event is a sign-up that hasn't been confirmed, and still can be.
pub spec fn is_awaited(consent: Event, events: [Event], window: Duration, now: Moment) -> Bool {
  consent.action is :sign_up(_)
    and not is_confirmed(consent, events, window)
    and elapsed(consent.at, now) < window.micros()
}

// The event is a sign-up, and one of these events confirmed it in time.
pub spec fn opts_in(event: Event, events: [Event], window: Duration) -> Bool {
  event.action is :sign_up(_) and is_confirmed(event, events, window)
}

// A tie isn't after.
pub spec fn opts_in_after(event: Event, earlier: Event, events: [Event], window: Duration) -> Bool {
  event.at > earlier.at and opts_in(event, events, window)
}

// After the bounce, the same address signed up, and confirmed.
pub spec fn has_recovered(bounce: Event, events: [Event], window: Duration) -> Bool {
  any event in events {
    event.address == bounce.address and opts_in_after(event, bounce, events, window)
  }
}

pub spec fn is_standing_bounce(
  event: Event,
  address: Address,
  events: [Event],
  window: Duration,
) -> Bool {
  event.action is :hard_bounce
    and event.address == address
    and not has_recovered(event, events, window)
}

// The consent was given after each of this address's hard bounces. A tie isn't after.
pub spec fn follows_every_bounce(consent: Event, address: Address, events: [Event]) -> Bool {
  every bounce in events {
    if bounce.action is :hard_bounce and bounce.address == address { given_at(consent) > bounce.at }
  }
}
