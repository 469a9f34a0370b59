// One driver's turn in a thaw.
part of freezer

// The drivers that the current command has seen running since it last waited. A provider that's
// among them isn't looked at again for each of its consumers, which would slow a large rig down.
type Sightings { flags: List<Bool> }

fn Sightings.new(driver_count: Size) -> Sightings {
  Sightings { flags: List.filled(driver_count, false) }
}

fn Sightings.has(self, driver: Size) -> Bool { @flags[driver] }
fn Sightings.add(edit self, driver: Size) { @flags[driver] = true }

// Every wait has to call this, since it may be long, and any driver may die during it.
fn Sightings.expire(edit self) { @flags = List.filled(@flags.size, false) }

// Resumes the driver if it's frozen, or starts it if it's down. Returns why it isn't running, if it
// isn't.
fn Freezer.take_turn(edit self, driver: Size, edit seen: Sightings) -> Text? {
  proved require driver < @states.size and are_running(@states, seen)
  proved require not seen.flags[driver]

  // Only this driver is acted on, and only once its providers have been seen.
  claim before Drivers.resume(asked) {
    asked == driver
      and (old @states)[driver] is :frozen
      and are_providers_accounted_for(old self, old seen, driver)
  }

  claim before Drivers.start(asked) {
    asked == driver
      and ((old @states)[driver] is :down or is_found_dead(driver))
      and are_providers_accounted_for(old self, old seen, driver)
      and Drivers.await_ready never called
  }

  claim before Drivers.await_gone(asked) {
    asked == driver and ((old @states)[driver] is :down or is_found_dead(driver))
  }

  claim before Drivers.await_ready(asked) {
    asked == driver
      and has_ready_command(old @rig, driver)
      and Drivers.start(driver) returned :started(_)
      and Drivers.await_ready never called
  }

  claim before Drivers.end(asked) {
    asked == driver
      and Drivers.start(driver) returned :started(_)
      and Drivers.await_ready(driver) returned :not_ready(_, _)
  }

  claim before Drivers.probe(asked) { asked == driver or (old @rig).depends(driver, asked) }
  claim after Drivers.await_ready(asked) returned answer {
    answer is :ready | :not_ready(:signaled, _) or has_gone(asked)
  }

  claim @rig == old @rig and are_running(@states, seen)
  claim every at in 0..@states.size { @states[at] == after_thaw(old @rig, (old @states)[at], at) }
  claim (result is none) == is_up(old @rig, (old @states)[driver], driver)
  claim (result is none) == (@states[driver] is :running)
  claim every at in driver..@states.size { (old seen).flags[at] or not seen.flags[at] }
  claim if result is none {
    not is_unready(old @rig, driver)
      and is_looked_at(driver)
      and is_looked_at_since_waits(driver)
      and is_restarted_if_dead(driver)
      and every at in 0..@states.size {
        at == driver
          or (Drivers.probe(at) never returned :dead
            and if seen.flags[at] {
              ((old seen).flags[at] or Drivers.probe(at) called) and is_looked_at_since_waits(at)
            } else {
              not (old seen).flags[at] or has_waited()
            })
      }
  } else {
    Drivers.start(driver) called or any provider in 0..driver {
      @rig.depends(driver, provider)
        and @states[provider] is not :running
        and (not (old seen).flags[provider] or has_waited())
    }
  }

  proof providers_come_first(@rig)
  if @states[driver] is :running { @note_death(driver) }
  if @states[driver] is :running { return none }
  if @check_providers(driver, edit seen) is some(reason) { return reason }
  if @states[driver] is :frozen { @states[driver] = resume(@rig, driver) }
  if @states[driver] is :running { return none }
  if @start_when_gone(driver, edit seen) is some(reason) { return reason }

  if @rig.drivers[driver].ready is not none {
    seen.expire()
    if await_ready(@rig, driver) is some(setback) {
      // After a signal it's left for the shutdown, which ends its consumers first.
      if setback is not :signaled and Drivers.is_alive(driver) { end(@rig, driver) }
      return setback.reason()
    }
  }

  prove is_restarted_if_dead(driver)
  prove is_brought_up(@rig, driver)
  prove every at in 0..@states.size {
    at == driver
      or (not is_brought_up(@rig, at)
        and not is_found_dead(at)
        and @states[at] == (old @states)[at])
  }

  @states[driver] = :running
  none
}

// Looks at the driver's providers that haven't been seen, and names the first that isn't running.
fn Freezer.check_providers(edit self, driver: Size, edit seen: Sightings) -> Text? {
  proved require driver < @states.size and are_running(@states, seen)
  claim has_checked(old self, self, old seen, seen, driver)
  claim if result is none {
    Drivers.probe never returned :dead and every provider in 0..driver {
      if @rig.depends(driver, provider) { seen.flags[provider] }
    }
  } else {
    any provider in 0..driver {
      @rig.depends(driver, provider)
        and not (old seen).flags[provider]
        and @states[provider] is not :running
    }
  }

  for provider in 0..driver {
    invariant has_checked(old self, self, old seen, seen, driver)
    invariant Drivers.probe never returned :dead
    invariant every at in 0..provider {
      if @rig.depends(driver, at) { seen.flags[at] }
    }

    name = @rig.drivers[provider].name
    if seen.has(provider) or not @rig.drivers[driver].needs.has(name) { continue }
    @note_death(provider)
    if @states[provider] is not :running {
      return "needs {name}, which is {@states[provider].name}"
    }

    seen.add(provider)
  }

  none
}

// Starts the driver once its old processes have gone. Returns why it didn't, or none if it did.
fn Freezer.start_when_gone(edit self, driver: Size, edit seen: Sightings) -> Text? {
  proved require driver < @states.size and are_running(@states, seen)
  claim before Drivers.start(asked) {
    Drivers.is_alive(asked) returned false or Drivers.await_gone(asked) returned :gone
  }

  claim before Drivers.await_gone(asked) { is_logged(:starting, asked) }
  claim before Drivers.start(asked) { is_logged(:starting, asked) }
  claim after Drivers.start(asked) returned answer {
    if answer is :started(_) { is_logged(:started, asked) } else { is_logged(:start_failed, asked) }
  }

  claim Drivers.start called or is_logged(:start_failed, driver)
  claim log(_, _, driver).calls.size == 2

  log(@rig, :starting, driver)
  if Drivers.is_alive(driver) {
    if Drivers.await_gone(driver) is not :gone { panic("nothing cancels the wait for a driver") }
    seen.expire()
    if @check_providers(driver, edit seen) is some(reason) {
      log(@rig, :start_failed, driver, "it {reason}")
      return reason
    }
  }

  cause: Text = match Drivers.start(driver) {
    :started(pid) => {
      log(@rig, :started, driver, "pid {pid}")
      return none
    }
    :failed(reason) => reason
    :timed_out | :canceled | :malformed => interrupted
  }

  log(@rig, :start_failed, driver, cause)
  "can't be started: {cause}"
}

// Marks a driver as down if it has died, even if its exit has yet to be reported.
fn Freezer.note_death(edit self, driver: Size) {
  if @states[driver] is not :down and has_died(@rig, driver) { @states[driver] = :down }
}
