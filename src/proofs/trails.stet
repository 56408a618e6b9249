part of trails

spec fn Step.agrees_with(self, replay: Replay, number: Int) -> Bool {
  replay.events.get(number - 1) == @event and match replay.route(number - 1) {
    some(route) => @earlier == replay.last_step(route.target, number - 1)
      and @origin is some(origin)
      and origin.address == route.source
      and origin.step == replay.last_step(route.source, number - 1)
    none => @origin is none and @earlier == replay.last_step(@event.address, number - 1)
  }
}

spec fn Place.is_on_trail(self, replay: Replay) -> Bool {
  @step == 0 or replay.is_step_at(@address, @step)
}

spec fn Place.is_bound_by(self, exit: Event, topic: Topic, replay: Replay) -> Bool {
  replay.is_bound_by(exit, @address, topic, @step)
}

spec fn Visit.binds(self, exit: Event, topic: Topic, replay: Replay) -> Bool {
  @opted_in_at <= exit.at and @place.is_bound_by(exit, topic, replay)
}

// What binds a place, in terms of the places before it.
proof fn one_step_back(replay: Replay, place: Place, step: Step, topic: Topic) {
  require is_in_order(replay.events), replay.is_step_at(place.address, place.step)
  require step.agrees_with(replay, place.step)
  claim every exit: Event {
    was_here = exit.address == place.address and step.event.at <= exit.at
    before = replay.is_bound_by(exit, place.address, topic, step.earlier)
    place.is_bound_by(exit, topic, replay) == match step.origin {
      some(origin) => origin.address != place.address
        and (was_here or before or origin.is_bound_by(exit, topic, replay))
      none =>
        was_here or (before and not (promises.wants(step.event, topic) and step.event.at > exit.at))
    }
  }

  replay.only_steps_change_bonds(place.address, topic, place.step - 1)
  if step.origin is some(origin) {
    replay.only_steps_change_bonds(origin.address, topic, place.step - 1)
  }
}
