part of snapshot

// Each consent is under the address that holds it.
spec fn are_all_held(
  events: [Event],
  window: Duration,
  moves: Moves,
  groups: Map<Address, List<Consent>>,
) -> Bool {
  (every address, group in groups {
    every consent in group {
      consent.is_recorded(events, window) and moves.holder(consent.event) == address
    }
  })
    and every event in events {
      if wanted_topic(event) is not none {
        groups.get(moves.holder(event)) is some(group)
          and any consent in group { consent.event == event }
      }
    }
}

spec fn Snapshot.supports(self, consent: Consent, address: Address, topic: Topic) -> Bool {
  consent.is_recorded(@events, @policy.confirm_within)
    and @holds(address, consent.event)
    and topic.lies_within(consent.topic)
}

proof fn Snapshot.opt_ins_say_what_has_ended(
  self,
  consents: [Consent],
  address: Address,
  topic: Topic,
) {
  require every consent in consents { @supports(consent, address, topic) }
  require every event in @events {
    if wants(event, topic) and @holds(address, event) {
      any consent in consents { consent.event == event }
    }
  }

  claim every unsubscribe: Event {
    @has_ended(unsubscribe, address, topic)
      == (not @is_bound_by(unsubscribe, address, topic)
        and unsubscribes.is_ended_by_any(unsubscribe, consents, @contacts))
  }

  keys_say_what_reaches(@contacts, @recorded)
  prove every unsubscribe: Event {
    every consent in consents {
      unsubscribes.is_ended_by(unsubscribe, consent, @contacts)
        == (opts_in_after(consent.event, unsubscribe, @events, @policy.confirm_within)
          and had_reached(@recorded, unsubscribe, consent.event))
    }
  }
}

// These are just the consents that count.
spec fn Snapshot.are_usable(self, consents: [Consent], address: Address, topic: Topic) -> Bool {
  (every consent in consents {
    @supports(consent, address, topic) and @counts(consent.event, address, topic)
  })
    and every event in @events {
      if @counts(event, address, topic) {
        any consent in consents { consent.event == event }
      }
    }
}

proof fn Snapshot.statuses_agree(self, consents: [Consent], address: Address, topic: Topic) {
  require @policy.has(topic), @are_usable(consents, address, topic)
  claim @has_consented(address, topic)
    == any consent in consents { consent.status(@policy, topic, @at) == :live }
  claim @awaits_confirmation(address, topic)
    == any consent in consents { consent.status(@policy, topic, @at) == :pending }
}

// Returns when the consent expires, in microseconds, or else now if it was never confirmed.
spec fn Snapshot.end_of(self, consent: Consent, topic: Topic) -> Int {
  confirmed = consent.confirmed else return @at.micros()
  days = min(@policy.settings.days_for(consent.topic), @policy.settings.days_for(topic))
  confirmed.at.micros() + days_in_micros(days)
}

proof fn Snapshot.time_left_is_exact(self, consent: Consent, topic: Topic) {
  require @policy.has(topic), consent.is_recorded(@events, @policy.confirm_within)
  claim if consent.time_left(@policy, topic, @at) is some(left) {
    @at.micros() + left.micros() == @end_of(consent, topic)
  }
}

spec fn Snapshot.is_longest(self, left: Duration, consents: [Consent], topic: Topic) -> Bool {
  end = @at.micros() + left.micros()
  (left == 0s or any consent in consents { @end_of(consent, topic) == end })
    and every consent in consents { @end_of(consent, topic) <= end }
}

proof fn Snapshot.yes_ends_with_longest(
  self,
  consents: [Consent],
  address: Address,
  topic: Topic,
  left: Duration,
) {
  require @are_usable(consents, address, topic), @is_longest(left, consents, topic)
  claim every time: Int {
    if time >= @at.micros() {
      @lasts_beyond(address, topic, time) == (time < @at.micros() + left.micros())
    }
  } by {
    prove @lasts_beyond(address, topic, time)
      == any consent in consents { time < @end_of(consent, topic) }
  }
}

spec fn is_last_opt_in(time: Moment?, consents: [Consent]) -> Bool {
  (time is none or any consent in consents { consent.is_opt_in() and time == consent.event.at })
    and every consent in consents {
      if consent.is_opt_in() { time is some(at) and consent.event.at <= at }
    }
}

proof fn Snapshot.last_opt_in_answers_the_rest(
  self,
  consents: [Consent],
  address: Address,
  topic: Topic,
  since: Moment?,
) {
  require @are_usable(consents, address, topic), is_last_opt_in(since, consents)

  claim every event in @events {
    @is_unanswered(event, address, topic) == is_open(event, @contacts, address, topic, since)
  }

  claim @events.count(event => @is_unanswered(event, address, topic))
    == @events.count(event => is_open(event, @contacts, address, topic, since))

  keys_say_what_reaches(@contacts, @recorded)
  prove every event in @events {
    requests.is_before(event, since) == any reply in @events {
      @counts(reply, address, topic)
        and opts_in_after(reply, event, @events, @policy.confirm_within)
    }
  }
}

pub proof fn same_past_gives_same_snapshot(one: History, other: History, at: Moment) {
  require identical(one.policy, other.policy)
  require every event in one.events { event.at > at or other.events.has(event) }
  require every event in other.events { event.at > at or one.events.has(event) }
  claim if Snapshot(one, at) returns first and Snapshot(other, at) returns second {
    identical(first, second)
  }

  same_members_sorted(one.in_effect(at), other.in_effect(at), (a, b) => history.precedes(a, b))
  same_members_sorted(one.until(at), other.until(at), (a, b) => history.precedes(a, b))
  unfold Snapshot.new
}
