// The terms in which Snapshot.decide's claims are stated. They go by the snapshot's events alone,
// and are kept apart from the indexes and the code that they judge.
part of snapshot

internal spec fn Snapshot.replay(self) -> Replay {
  Replay { events: @events, recorded: @recorded, confirm_within: @policy.confirm_within }
}

pub spec fn Snapshot.given_up_by(self, address: Address) -> Event? {
  @replay().given_up_by(address, @events.size)
}

// The consent was given at this address and is still there, or moves have carried it there.
pub spec fn Snapshot.holds(self, address: Address, consent: Event) -> Bool {
  claim if result { are_one_person(@events, consent.address, address) } by {
    whereabouts.consent_stays_with_its_person(@replay(), consent)
  }

  @replay().holder(consent, @events.size) == address
}

// The event is this address's person leaving this topic, or one above it.
pub spec fn Snapshot.is_unsubscribe_for(
  self,
  event: Event,
  address: Address,
  topic: Topic,
) -> Bool {
  event.action is :unsubscribe(choice)
    and topic.lies_within(choice.topic)
    and reaches(@recorded, event, address)
}

pub spec fn Snapshot.is_bound_by(self, unsubscribe: Event, address: Address, topic: Topic) -> Bool {
  @replay().is_bound_by(unsubscribe, address, topic, @events.size)
}

// After the unsubscribe, the person opted in to the topic from an address already known to be
// theirs, and this address holds that consent. If they could have made the unsubscribe, they have
// opted in themselves.
pub spec fn Snapshot.has_ended(self, unsubscribe: Event, address: Address, topic: Topic) -> Bool {
  not @is_bound_by(unsubscribe, address, topic) and any event in @events {
    opts_in_after(event, unsubscribe, @events, @policy.confirm_within)
      and @holds(address, event)
      and wants(event, topic)
      and had_reached(@recorded, unsubscribe, event)
  }
}

// The library also offers `is_unsubscribe_for` and `has_ended` under these names, which its users'
// own claims may have.
pub spec fn Snapshot.is_exit(self, event: Event, address: Address, topic: Topic) -> Bool {
  @is_unsubscribe_for(event, address, topic)
}

pub spec fn Snapshot.came_back(self, exit: Event, address: Address, topic: Topic) -> Bool {
  @has_ended(exit, address, topic)
}

// The address was given up, or an unsubscribe or a bounce stands.
pub spec fn Snapshot.is_barred(self, address: Address, topic: Topic) -> Bool {
  @given_up_by(address) is not none
    or (any unsubscribe in @events {
      @is_unsubscribe_for(unsubscribe, address, topic)
        and not @has_ended(unsubscribe, address, topic)
    })
    or any bounce in @events {
      is_standing_bounce(bounce, address, @events, @policy.confirm_within)
    }
}

// The address holds this consent to the topic, and hasn't bounced since it was given. If the person
// ever left, it's a later sign-up.
pub spec fn Snapshot.counts(self, consent: Event, address: Address, topic: Topic) -> Bool {
  wants(consent, topic)
    and @holds(address, consent)
    and follows_every_bounce(consent, address, @events)
    and every unsubscribe in @events {
      if @is_unsubscribe_for(unsubscribe, address, topic) {
        consent.action is :sign_up(_) and consent.at > unsubscribe.at
      }
    }
}

pub spec fn Snapshot.has_consented(self, address: Address, topic: Topic) -> Bool {
  any consent in @events {
    @counts(consent, address, topic)
      and any by in @events { is_in_force(consent, by, @events, @policy, topic, @at) }
  }
}

pub spec fn Snapshot.awaits_confirmation(self, address: Address, topic: Topic) -> Bool {
  any consent in @events {
    @counts(consent, address, topic) and is_awaited(consent, @events, @policy.confirm_within, @at)
  }
}

// A consent that counts is in force, and still will be at this time, in microseconds.
pub spec fn Snapshot.lasts_beyond(self, address: Address, topic: Topic, time: Int) -> Bool {
  any consent in @events {
    @counts(consent, address, topic) and any by in @events {
      is_in_force(consent, by, @events, @policy, topic, @at)
        and outlasts(consent, by, @policy, topic, time)
    }
  }
}

// No confirmation is awaited, and there's no consent, or else it's time to renew it.
pub spec fn Snapshot.needs_asking(self, address: Address, topic: Topic) -> Bool {
  is_ending = @policy.settings.asking is some(asking)
    and not @lasts_beyond(address, topic, @at.micros() + days_in_micros(asking.renew_within_days))
  not @awaits_confirmation(address, topic) and (is_ending or not @has_consented(address, topic))
}

pub spec fn Snapshot.is_request_to(self, event: Event, address: Address) -> Bool {
  event.action is :request(_) and reaches(@recorded, event, address)
}

// The event asked this person about the topic, and no later, confirmed sign-up counts here.
pub spec fn Snapshot.is_unanswered(self, event: Event, address: Address, topic: Topic) -> Bool {
  @is_request_to(event, address) and asks_about(event, topic) and not any reply in @events {
    @counts(reply, address, topic) and opts_in_after(reply, event, @events, @policy.confirm_within)
  }
}

pub spec fn Snapshot.has_too_many(self, address: Address, topic: Topic) -> Bool {
  @policy.settings.asking is some(asking)
    and @events.count(event => @is_unanswered(event, address, topic)) >= asking.max_unanswered
}

pub spec fn Snapshot.is_too_soon(self, address: Address) -> Bool {
  @policy.settings.asking is some(asking) and any event in @events {
    @is_request_to(event, address) and elapsed(event.at, @at) < days_in_micros(asking.wait_days)
  }
}

// The decision names the first limit that applies, and the latest request behind it.
pub spec fn Snapshot.explains_hold(
  self,
  decision: Decision,
  address: Address,
  topic: Topic,
) -> Bool {
  if @has_too_many(address, topic) {
    decision.held_back == :too_many
      and decision.wait_until is none
      and decision.request is some(cited)
      and @events.has(cited)
      and @is_unanswered(cited, address, topic)
      and every event in @events {
        if @is_unanswered(event, address, topic) { not precedes(cited, event) }
      }
  } else if @is_too_soon(address) {
    decision.held_back == :too_soon
      and decision.request is some(cited)
      and @events.has(cited)
      and @is_request_to(cited, address)
      and @policy.settings.asking is some(asking)
      and decision.wait_until is some(end)
      and end.micros()
        == min(cited.at.micros() + days_in_micros(asking.wait_days), last_moment.micros())
      and every event in @events {
        if @is_request_to(event, address) { not precedes(cited, event) }
      }
  } else {
    decision.has_no_hold()
  }
}
