// Terms that only serve as steps in the proof of thaw.stet's rules. None is a rule itself, so
// change them as the code needs. `before` and `was_seen` are as they were when the function was
// called.
part of freezer

// Every driver that has been seen is recorded as running.
spec fn are_running(states: [State], seen: Sightings) -> Bool {
  seen.flags.size == states.size and every driver in 0..states.size {
    if seen.flags[driver] { states[driver] is :running }
  }
}

spec fn do_states_follow_answers(before: Freezer, states: [State]) -> Bool {
  every at in 0..states.size { states[at] == after_thaw(before.rig, before.states[at], at) }
}

// These hold between two turns of `thaw`, where `next` is the driver whose turn has come.

// The earlier drivers have been seen, unless a wait has expired that.
spec fn has_seen_earlier_drivers(seen: Sightings, next: Size) -> Bool {
  (every at in 0..next { not seen.flags[at] or is_looked_at_since_waits(at) })
    and every at in 0..next { seen.flags[at] or has_waited() }
}

spec fn are_earlier_drivers_sound(rig: Rig, next: Size) -> Bool {
  every at in 0..next { not is_unready(rig, at) and is_restarted_if_dead(at) }
}

// The earlier drivers are up, and the rest haven't been touched.
spec fn has_thawed_just_before(before: Freezer, states: [State], next: Size) -> Bool {
  every at in 0..states.size {
    if at < next {
      states[at] is :running and is_up(before.rig, before.states[at], at)
    } else {
      Drivers.probe(at) never called
        and Drivers.resume(at) never called
        and Drivers.start(at) never called
        and Drivers.await_ready(at) never called
    }
  }
}

// These say when `take_turn` makes each request.

spec fn may_resume(before: Freezer, was_seen: Sightings, driver: Size) -> Bool {
  before.states[driver] is :frozen
    and are_providers_accounted_for(before, was_seen, driver)
    and Drivers.resume never called
    and Drivers.start never called
    and not has_waited()
    and Drivers.end never called
}

spec fn may_start(before: Freezer, was_seen: Sightings, driver: Size) -> Bool {
  is_dead(before, driver)
    and are_providers_accounted_for(before, was_seen, driver)
    and has_acted_only_on(before.rig, driver)
    and Drivers.start never called
    and Drivers.await_ready never called
}

spec fn may_await(rig: Rig, driver: Size) -> Bool {
  has_ready_command(rig, driver)
    and Drivers.start(driver) returned :started(_)
    and Drivers.await_ready never called
}

spec fn may_end(driver: Size) -> Bool {
  Drivers.let_die(driver) returned :survived
    or (Drivers.start(driver) returned :started(_)
      and Drivers.await_ready(driver) returned :not_ready(_, _))
}

spec fn is_dead(before: Freezer, driver: Size) -> Bool {
  before.states[driver] is :down or is_found_dead(driver)
}

// This is all that one turn can know of the providers, since it doesn't see the calls of earlier
// turns. With what `seen` says of those, it gives thaw.stet's three terms about providers.
spec fn are_providers_accounted_for(before: Freezer, was_seen: Sightings, consumer: Size) -> Bool {
  every provider in 0..before.states.size {
    provider == consumer
      or (Drivers.probe(provider) never returned :dead
        and if before.rig.depends(consumer, provider) {
          before.states[provider] is :running
            and provider < was_seen.flags.size
            and (was_seen.flags[provider] or Drivers.probe(provider) called)
            and is_looked_at_since_waits(provider)
        })
  }
}

// These say how `take_turn` leaves things.

spec fn has_acted_only_on(rig: Rig, driver: Size) -> Bool {
  every at in 0..rig.drivers.size {
    at == driver
      or (Drivers.resume(at) never called
        and Drivers.start(at) never called
        and Drivers.await_ready(at) never called
        and (at < driver or Drivers.probe(at) never called))
  }
}

spec fn have_unready_drivers_gone() -> Bool {
  after Drivers.await_ready(asked) returned answer {
    answer is :ready | :not_ready(:signaled, _) or has_gone(asked)
  }
}

// The driver is fit to be marked as seen, and the marks on the others can still be trusted.
spec fn has_passed_turn(
  before: Freezer,
  was_seen: Sightings,
  seen: Sightings,
  driver: Size,
) -> Bool {
  not is_unready(before.rig, driver)
    and is_looked_at(driver)
    and is_looked_at_since_waits(driver)
    and is_restarted_if_dead(driver)
    and every at in 0..before.states.size {
      at == driver
        or (Drivers.probe(at) never returned :dead
          and if seen.flags[at] {
            (was_seen.flags[at] or Drivers.probe(at) called) and is_looked_at_since_waits(at)
          } else {
            not was_seen.flags[at] or has_waited()
          })
    }
}

// A start was tried, or else a provider that had to be looked at isn't running.
spec fn has_failed_turn(now: Freezer, was_seen: Sightings, driver: Size) -> Bool {
  Drivers.start(driver) called or any provider in 0..driver {
    now.rig.depends(driver, provider)
      and now.states[provider] is not :running
      and (not was_seen.flags[provider] or has_waited())
  }
}

spec fn are_others_untouched(before: Freezer, now: Freezer, driver: Size) -> Bool {
  every at in 0..now.states.size {
    at == driver
      or (not is_brought_up(now.rig, at)
        and not is_found_dead(at)
        and now.states[at] == before.states[at])
  }
}

spec fn are_providers_running(now: Freezer, consumer: Size) -> Bool {
  every provider in 0..now.states.size {
    if now.rig.depends(consumer, provider) { now.states[provider] is :running }
  }
}

// These say how `check_providers` leaves things. What can be said without naming a call is kept
// apart, since the proof that no consumer is stranded can only use that.

// Drivers have only been marked as down or as seen.
spec fn has_only_learned(
  before: Freezer,
  now: Freezer,
  was_seen: Sightings,
  seen: Sightings,
) -> Bool {
  now.rig == before.rig
    and was_seen.flags.size == seen.flags.size
    and are_running(now.states, seen)
    and every at in 0..now.states.size {
      (now.states[at] == before.states[at] or now.states[at] is :down)
        and (seen.flags[at] or not was_seen.flags[at])
    }
}

// Only the driver's providers have been looked at, and only what that showed has changed.
spec fn has_only_checked_providers(
  before: Freezer,
  now: Freezer,
  was_seen: Sightings,
  seen: Sightings,
  driver: Size,
) -> Bool {
  every at in 0..now.states.size {
    now.states[at] == (if Drivers.probe(at) returned :dead { :down } else { before.states[at] })
      and (Drivers.probe(at) never called or (at < driver and before.rig.depends(driver, at)))
      and (not seen.flags[at] or was_seen.flags[at] or Drivers.probe(at) called)
  }
}

// Each of the consumer's providers before `next` has been seen.
spec fn has_seen_providers(rig: Rig, seen: Sightings, consumer: Size, next: Size) -> Bool {
  every provider in 0..next {
    if rig.depends(consumer, provider) { seen.flags[provider] }
  }
}

// One of the consumer's providers hadn't been seen, and isn't running.
spec fn has_found_provider_behind(now: Freezer, was_seen: Sightings, consumer: Size) -> Bool {
  any provider in 0..consumer {
    now.rig.depends(consumer, provider)
      and not was_seen.flags[provider]
      and now.states[provider] is not :running
  }
}
