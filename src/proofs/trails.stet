part of trails

spec fn Mark.agrees_with(self, replay: Replay, address: Address, count: Int) -> Bool {
  @step == replay.last_step(address, count) and @own == replay.own_step(address, count)
}

spec fn Step.agrees_with(self, replay: Replay, number: Int) -> Bool {
  replay.events.get(number - 1) == @event
    and (every exit: Event {
      @inherited.has(exit)
        == (replay.is_unclaimed(exit, number - 1) and replay.is_step_at(exit.address, number))
    })
    and match replay.route(number - 1) {
      some(route) => @earlier.agrees_with(replay, route.target, number - 1)
        and @origin is some(origin)
        and origin.address == route.source
        and origin.mark.agrees_with(replay, route.source, number - 1)
      none => @origin is none and @earlier.agrees_with(replay, @event.address, number - 1)
    }
}

spec fn Place.is_on_trail(self, replay: Replay) -> Bool {
  @mark.step == 0 or replay.is_step_at(@address, @mark.step)
}

spec fn Place.is_bound_by(self, exit: Event, topic: Topic, replay: Replay) -> Bool {
  replay.is_bound_by(exit, @address, topic, @mark.step)
}

spec fn Visit.binds(self, exit: Event, topic: Topic, replay: Replay) -> Bool {
  @opted_in_at <= exit.at and @place.is_bound_by(exit, topic, replay)
}

// What binds a place, in terms of the places before it.
proof fn one_step_back(replay: Replay, place: Place, step: Step, topic: Topic) {
  require is_in_order(replay.events), replay.is_step_at(place.address, place.mark.step)
  require step.agrees_with(replay, place.mark.step)
  claim every exit: Event {
    is_new = replay.could_make(exit, topic, place.mark.step - 1)
    before = replay.is_bound_by(exit, place.address, topic, step.earlier.step)
    place.is_bound_by(exit, topic, replay) == match step.origin {
      some(origin) => origin.address != place.address
        and (is_new or before or origin.is_bound_by(exit, topic, replay))
      none =>
        (is_new or before) and not (promises.wants(step.event, topic) and step.event.at > exit.at)
    }
  }

  replay.only_steps_change_bonds(place.address, topic, place.mark.step - 1)
  if step.origin is some(origin) {
    replay.only_steps_change_bonds(origin.address, topic, place.mark.step - 1)
  }
}
