// Steps in the proof of thaw.stet's rules.
part of freezer

spec fn are_running(states: [State], is_seen: [Bool]) -> Bool {
  is_seen.size == states.size and every driver in 0..states.size {
    if is_seen[driver] { states[driver] is :running }
  }
}

spec fn are_providers_accounted_for(before: Freezer, was_seen: [Bool], consumer: Size) -> Bool {
  every provider in 0..before.states.size {
    provider == consumer
      or (Drivers.probe(provider) never returned :dead
        and if before.rig.depends(consumer, provider) {
          before.states[provider] is :running
            and provider < was_seen.size
            and (was_seen[provider] or Drivers.probe(provider) called)
            and is_looked_at_since_waits(provider)
        })
  }
}

// Only the driver's providers have been looked at, and only what that showed has changed.
spec fn has_checked(
  before: Freezer,
  after: Freezer,
  was_seen: [Bool],
  is_seen: [Bool],
  driver: Size,
) -> Bool {
  after.rig == before.rig
    and was_seen.size == is_seen.size
    and are_running(after.states, is_seen)
    and every at in 0..after.states.size {
      after.states[at] == (if Drivers.probe(at) returned :dead { :down } else { before.states[at] })
        and (Drivers.probe(at) never called or (at < driver and before.rig.depends(driver, at)))
        and (if is_seen[at] { was_seen[at] or Drivers.probe(at) called } else { not was_seen[at] })
    }
}
