// One driver's turn in a thaw.
part of freezer

// The drivers that the current command has seen running since it last waited. A provider that's
// among them isn't looked at again for each of its consumers, which would slow a large rig down.
type Sightings { flags: List<Bool> }

fn Sightings.new(driver_count: Size) -> Sightings {
  Sightings { flags: List.filled(driver_count, false) }
}

fn Sightings.has(self, driver: Size) -> Bool { @flags[driver] }
fn Sightings.add(edit self, driver: Size) { @flags[driver] = true }

// Every wait has to call this, since it may be long, and any driver may die during it.
fn Sightings.expire(edit self) { @flags = List.filled(@flags.size, false) }

// Resumes the driver if it's frozen, or starts it if it's down. Returns why it isn't running, if it
// isn't.
fn Freezer.take_turn(edit self, driver: Size, edit seen: Sightings) -> Text? {
  // **A turn looks no further than the driver's own providers.**
  claim before Drivers.probe(asked) { asked == driver or (old @rig).depends(driver, asked) }

  // The rest are only steps in the proof of thaw.stet's rules.
  proved require driver < @states.size and are_running(@states, seen)
  proved require not seen.flags[driver]
  claim before Drivers.resume(asked) { asked == driver and may_resume(old self, old seen, driver) }
  claim before Drivers.start(asked) { asked == driver and may_start(old self, old seen, driver) }
  claim before Drivers.let_die(asked) { asked == driver and is_dead(old self, driver) }
  claim before Drivers.await_ready(asked) { asked == driver and may_await(old @rig, driver) }
  claim before Drivers.end(asked) { asked == driver and may_end(driver) }
  claim has_acted_only_on(old @rig, driver)
  claim have_unready_drivers_gone()
  claim @rig == old @rig and are_running(@states, seen)
  claim do_states_follow_answers(old self, @states)
  claim every at in driver..@states.size { (old seen).flags[at] or not seen.flags[at] }
  claim (result is none) == is_up(old @rig, (old @states)[driver], driver)
  claim (result is none) == (@states[driver] is :running)
  claim if result is none { has_passed_turn(old self, old seen, seen, driver) }
  claim if result is not none { has_failed_turn(self, old seen, driver) }

  proof providers_come_first(@rig)
  if @states[driver] is :running { @note_death(driver) }
  if @states[driver] is :running { return none }

  if @check_providers(driver, edit seen) is some(reason) { return reason }
  if @states[driver] is :frozen { @states[driver] = resume(@rig, driver) }
  if @states[driver] is :running { return none }

  if @start_when_gone(driver, edit seen) is some(reason) { return reason }
  if @rig.drivers[driver].ready is not none {
    seen.expire()
    if await_ready(@rig, driver) is some(setback) {
      // After a signal it's left for the shutdown, which ends its consumers first.
      if setback is not :signaled and Drivers.has_processes(driver) { end(@rig, driver) }
      return setback.reason()
    }
  }

  prove is_restarted_if_dead(driver) and is_brought_up(@rig, driver)
  prove are_others_untouched(old self, self, driver)  // So their states still follow their answers.
  prove are_providers_running(self, driver)           // So this one won't be stranded.
  @states[driver] = :running
  none
}

// Starts the driver once its old processes have gone. Returns why it didn't, or none if it did.
fn Freezer.start_when_gone(edit self, driver: Size, edit seen: Sightings) -> Text? {
  proved require driver < @states.size and are_running(@states, seen)

  // **A new build never meets an old one's processes.**
  claim before Drivers.start(asked) { has_gone(asked) or Drivers.let_die(asked) returned :gone }

  // **The log is complete,** as in requests.stet. The wait and the checks are part of `starting`.
  claim before Drivers.let_die(asked) { is_logged(:starting, asked) }
  claim before Drivers.start(asked) { is_logged(:starting, asked) }
  claim after Drivers.start(asked) returned answer {
    if answer is :started(_) { is_logged(:started, asked) } else { is_logged(:start_failed, asked) }
  }

  claim Drivers.start called or is_logged(:start_failed, driver)
  claim log(_, _, driver).calls.size == 2 + Drivers.end.calls.size

  log(@rig, :starting, driver)
  if Drivers.has_processes(driver) {
    match Drivers.let_die(driver) {
      :gone => {}
      :survived => end(@rig, driver)
      :timed_out | :canceled | :malformed => panic("nothing cancels the wait for a driver")
    }

    seen.expire()
    if @check_providers(driver, edit seen) is some(reason) {
      log(@rig, :start_failed, driver, "it {reason}")
      return reason
    }
  }

  cause: Text = match Drivers.start(driver) {
    :started(pid) => {
      log(@rig, :started, driver, "pid {pid}")
      return none
    }
    :failed(reason) => reason
    :timed_out | :canceled | :malformed => interrupted
  }

  log(@rig, :start_failed, driver, cause)
  "can't be started: {cause}"
}

// Looks at the driver's providers that haven't been seen, and names the first that isn't running.
fn Freezer.check_providers(edit self, driver: Size, edit seen: Sightings) -> Text? {
  // These are only steps of the proof.
  proved require driver < @states.size and are_running(@states, seen)
  claim has_only_learned(old self, self, old seen, seen)
  claim has_only_checked_providers(old self, self, old seen, seen, driver)
  claim if result is none { has_seen_providers(@rig, seen, driver, driver) }
  claim if result is none { Drivers.probe never returned :dead }
  claim if result is not none { has_found_provider_behind(self, old seen, driver) }

  for provider in 0..driver {
    invariant has_only_learned(old self, self, old seen, seen)
    invariant has_only_checked_providers(old self, self, old seen, seen, driver)
    invariant has_seen_providers(@rig, seen, driver, provider)
    invariant Drivers.probe never returned :dead

    name = @rig.drivers[provider].name
    if seen.has(provider) or not @rig.drivers[driver].needs.has(name) { continue }
    @note_death(provider)
    if @states[provider] is not :running {
      return "needs {name}, which is {@states[provider].name}"
    }

    seen.add(provider)
  }

  none
}

// Marks a driver as down if it has died, even if its exit has yet to be reported.
fn Freezer.note_death(edit self, driver: Size) {
  if @states[driver] is not :down and has_died(@rig, driver) { @states[driver] = :down }
}
