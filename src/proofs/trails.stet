part of trails

spec fn Mark.agrees_with(self, replay: Replay, address: Address, count: Int) -> Bool {
  @step == replay.last_step(address, count) and @own == replay.own_step(address, count)
}

spec fn Step.agrees_with(self, replay: Replay, position: Int) -> Bool {
  replay.events.get(position) == @event
    and (every unsubscribe: Event {
      @inherited.has(unsubscribe)
        == (replay.is_unclaimed(unsubscribe, position)
          and replay.is_used(unsubscribe.address, position))
    })
    and match replay.route(position) {
      some(route) => @earlier.agrees_with(replay, route.target, position)
        and @origin is some(origin)
        and origin.address == route.source
        and origin.mark.agrees_with(replay, route.source, position)
      none => @origin is none and @earlier.agrees_with(replay, @event.address, position)
    }
}

spec fn Place.is_on_trail(self, replay: Replay) -> Bool {
  if @mark.step is some(position) { replay.is_used(@address, position) } else { true }
}

spec fn Place.is_bound_by(self, unsubscribe: Event, topic: Topic, replay: Replay) -> Bool {
  replay.is_bound_by(unsubscribe, @address, topic, count_through(@mark.step))
}

spec fn Visit.binds(self, unsubscribe: Event, topic: Topic, replay: Replay) -> Bool {
  @opted_in_at <= unsubscribe.at and @place.is_bound_by(unsubscribe, topic, replay)
}

// What binds a place, in terms of the places before it.
proof fn one_step_back(replay: Replay, place: Place, position: Int, step: Step, topic: Topic) {
  require is_in_order(replay.events), place.mark.step == position, place.is_on_trail(replay)
  require step.agrees_with(replay, position)
  claim every unsubscribe: Event {
    was_here = unsubscribe.address == place.address or step.origin?.address == unsubscribe.address
    is_new = (was_here and step.event.at <= unsubscribe.at)
      or replay.inherits(unsubscribe, topic, position)
    before = replay.is_bound_by(unsubscribe, place.address, topic, count_through(step.earlier.step))
    place.is_bound_by(unsubscribe, topic, replay) == match step.origin {
      some(origin) => origin.address != place.address
        and (is_new or before or origin.is_bound_by(unsubscribe, topic, replay))
      none => (is_new or before)
        and not (promises.wants(step.event, topic) and step.event.at > unsubscribe.at)
    }
  }

  replay.only_steps_change_bonds(place.address, topic, position)
  if step.origin is some(origin) {
    replay.only_steps_change_bonds(origin.address, topic, position)
  }
}

// Whether a contact's own opt-ins had ended the unsubscribe, in terms of its steps before.
proof fn one_own_step_back(
  replay: Replay,
  position: Int,
  step: Step,
  unsubscribe: Event,
  topic: Topic,
) {
  require is_in_order(replay.events), replay.is_own_step(position)
  require step.agrees_with(replay, position)
  claim replay.own_opt_in_ends_at(unsubscribe, topic, position)
    == (step.event.at > unsubscribe.at
      and (replay.own_opt_in_ends_at(unsubscribe, topic, step.earlier.own) or match step.origin {
        some(origin) => replay.own_opt_in_ends_at(unsubscribe, topic, origin.mark.own)
        none => promises.wants(step.event, topic)
          and people.had_reached(replay.recorded, unsubscribe, step.event)
      }))

  if step.event.at <= unsubscribe.at {
    replay.only_later_events_end(unsubscribe, topic, position + 1)
  }

  replay.only_own_steps_end(step.event.address, topic, position)
  if replay.route(position) is some(route) {
    replay.only_own_steps_end(route.target, topic, position)
  }
}

proof fn what_a_step_inherits(
  replay: Replay,
  position: Int,
  step: Step,
  brought: Int?,
  topic: Topic,
) {
  require replay.is_step(position), step.agrees_with(replay, position)
  require brought == step.origin?.mark.own
  claim if brought is some(own) { replay.is_own_step(own) }
  claim every unsubscribe: Event {
    replay.inherits(unsubscribe, topic, position)
      == (step.inherited.has(unsubscribe)
        and unsubscribe.action is :unsubscribe(choice)
        and topic.lies_within(choice.topic)
        and not replay.own_opt_in_ends_at(unsubscribe, topic, brought))
  }

  replay.only_own_steps_end(step.event.address, topic, position)
}

spec fn Trails.keeps(self, address: Address, unsubscribe: Event) -> Bool {
  @unclaimed.get(address) is some(unsubscribes) and unsubscribes.has(unsubscribe)
}

// An event that isn't a step changes nothing, unless it's an unsubscribe at a given-up address.
proof fn Trails.agreement_is_kept(self, before: Trails, replay: Replay, position: Int) {
  require is_in_order(replay.events), 0 <= position < replay.events.size
  require before.agrees_with(replay, position), not replay.is_step(position)
  require identical(@steps, before.steps), identical(@latest, before.latest)

  spec event = replay.events[position]
  spec is_kept =
    event.action is :unsubscribe(_) and replay.given_up_by(event.address, position) is not none

  require every address: Address, unsubscribe: Event {
    @keeps(address, unsubscribe)
      == (before.keeps(address, unsubscribe)
        or (is_kept and unsubscribe == event and address == unsubscribe.address))
  }

  claim @agrees_with(replay, position + 1)

  replay.unclaimed_after(position)
}
