// Steps in the proof of thaw.stet's rules.
part of freezer

spec fn are_running(states: [State], seen: Sightings) -> Bool {
  seen.flags.size == states.size and every driver in 0..states.size {
    if seen.flags[driver] { states[driver] is :running }
  }
}

spec fn are_providers_accounted_for(before: Freezer, was_seen: Sightings, consumer: Size) -> Bool {
  every provider in 0..before.states.size {
    provider == consumer
      or (Drivers.probe(provider) never returned :dead
        and if before.rig.depends(consumer, provider) {
          before.states[provider] is :running
            and provider < was_seen.flags.size
            and (was_seen.flags[provider] or Drivers.probe(provider) called)
            and is_looked_at_since_waits(provider)
        })
  }
}

// Only the driver's providers have been looked at, and only what that showed has changed.
spec fn has_checked(
  before: Freezer,
  after: Freezer,
  was_seen: Sightings,
  seen: Sightings,
  driver: Size,
) -> Bool {
  after.rig == before.rig
    and was_seen.flags.size == seen.flags.size
    and are_running(after.states, seen)
    and every at in 0..after.states.size {
      after.states[at] == (if Drivers.probe(at) returned :dead { :down } else { before.states[at] })
        and (Drivers.probe(at) never called or (at < driver and before.rig.depends(driver, at)))
        and (if seen.flags[at] {
          was_seen.flags[at] or Drivers.probe(at) called
        } else {
          not was_seen.flags[at]
        })
    }
}
