// One driver's turn in a thaw.
part of freezer

// Resumes the driver if it's frozen, or starts it if it's down. Returns why it isn't running, if it
// isn't. `is_seen` marks the drivers that this command has found running since its latest wait.
fn Freezer.take_turn(edit self, driver: Size, edit is_seen: List<Bool>) -> Text? {
  proved require driver < @states.size and are_running(@states, is_seen)
  proved require not is_seen[driver]

  // Only this driver is acted on, and only once its providers have been seen.
  claim before Drivers.resume(asked) {
    asked == driver
      and (old @states)[driver] is :frozen
      and are_providers_accounted_for(old self, old is_seen, driver)
  }

  claim before Drivers.start(asked) {
    asked == driver
      and ((old @states)[driver] is :down or is_found_dead(driver))
      and are_providers_accounted_for(old self, old is_seen, driver)
      and Drivers.await_ready never called
  }

  claim before Drivers.await_gone(asked) {
    asked == driver and ((old @states)[driver] is :down or is_found_dead(driver))
  }

  claim before Drivers.await_ready(asked) {
    asked == driver
      and has_ready_command(old @rig, driver)
      and Drivers.start(driver) returned :started(_)
      and Drivers.await_ready never called
  }

  claim before Drivers.end(asked) {
    asked == driver
      and Drivers.start(driver) returned :started(_)
      and Drivers.await_ready(driver) returned :not_ready(_, _)
  }

  claim before Drivers.probe(asked) { asked == driver or (old @rig).depends(driver, asked) }
  claim after Drivers.await_ready(asked) returned answer {
    answer is :ready | :not_ready(:signaled, _) or has_gone(asked)
  }

  claim @rig == old @rig and are_running(@states, is_seen)
  claim every at in 0..@states.size { @states[at] == after_thaw(old @rig, (old @states)[at], at) }
  claim (result is none) == is_up(old @rig, (old @states)[driver], driver)
  claim (result is none) == (@states[driver] is :running)
  claim every at in driver..@states.size { (old is_seen)[at] or not is_seen[at] }
  claim if result is none {
    not is_unready(old @rig, driver)
      and is_looked_at(driver)
      and is_looked_at_since_waits(driver)
      and is_restarted_if_dead(driver)
      and every at in 0..@states.size {
        at == driver
          or (Drivers.probe(at) never returned :dead
            and if is_seen[at] {
              ((old is_seen)[at] or Drivers.probe(at) called) and is_looked_at_since_waits(at)
            } else {
              not (old is_seen)[at] or has_waited()
            })
      }
  } else {
    Drivers.start(driver) called or any provider in 0..driver {
      @rig.depends(driver, provider)
        and @states[provider] is not :running
        and (not (old is_seen)[provider] or has_waited())
    }
  }

  proof providers_come_first(@rig)
  if @states[driver] is :running { @note_death(driver) }
  if @states[driver] is :running { return none }
  if @check_providers(driver, edit is_seen) is some(reason) { return reason }
  if @states[driver] is :frozen { @states[driver] = resume(@rig, driver) }
  if @states[driver] is :running { return none }
  if @start_when_gone(driver, edit is_seen) is some(reason) { return reason }

  if @rig.drivers[driver].ready is not none {
    is_seen = List.filled(@states.size, false)
    if await_ready(@rig, driver) is some(setback) {
      // After a signal it's left for the shutdown, which ends its consumers first.
      if setback is not :signaled and Drivers.is_alive(driver) { end(@rig, driver) }
      return setback.reason()
    }
  }

  prove is_restarted_if_dead(driver)
  prove is_brought_up(@rig, driver)
  prove every at in 0..@states.size {
    at == driver
      or (not is_brought_up(@rig, at)
        and not is_found_dead(at)
        and @states[at] == (old @states)[at])
  }

  @states[driver] = :running
  none
}

// Looks at the driver's providers that haven't been seen, and names the first that isn't running.
fn Freezer.check_providers(edit self, driver: Size, edit is_seen: List<Bool>) -> Text? {
  proved require driver < @states.size and are_running(@states, is_seen)
  claim has_checked(old self, self, old is_seen, is_seen, driver)
  claim if result is none {
    Drivers.probe never returned :dead and every provider in 0..driver {
      if @rig.depends(driver, provider) { is_seen[provider] }
    }
  } else {
    any provider in 0..driver {
      @rig.depends(driver, provider)
        and not (old is_seen)[provider]
        and @states[provider] is not :running
    }
  }

  for provider in 0..driver {
    invariant has_checked(old self, self, old is_seen, is_seen, driver)
    invariant Drivers.probe never returned :dead
    invariant every at in 0..provider {
      if @rig.depends(driver, at) { is_seen[at] }
    }

    name = @rig.drivers[provider].name
    if is_seen[provider] or not @rig.drivers[driver].needs.has(name) { continue }
    @note_death(provider)
    if @states[provider] is not :running {
      return "needs {name}, which is {@states[provider].name}"
    }

    is_seen[provider] = true
  }

  none
}

// Starts the driver once its old processes have gone. Returns why it didn't, or none if it did.
fn Freezer.start_when_gone(edit self, driver: Size, edit is_seen: List<Bool>) -> Text? {
  proved require driver < @states.size and are_running(@states, is_seen)
  claim before Drivers.start(asked) {
    Drivers.is_alive(asked) returned false or Drivers.await_gone(asked) returned :gone
  }

  claim before Drivers.await_gone(asked) { is_logged(:starting, asked) }
  claim before Drivers.start(asked) { is_logged(:starting, asked) }
  claim after Drivers.start(asked) returned answer {
    if answer is :started(_) { is_logged(:started, asked) } else { is_logged(:start_failed, asked) }
  }

  claim Drivers.start called or is_logged(:start_failed, driver)
  claim log(_, _, driver).calls.size == 2

  log(@rig, :starting, driver)
  if Drivers.is_alive(driver) {
    if Drivers.await_gone(driver) is not :gone { panic("nothing cancels the wait for a driver") }
    is_seen = List.filled(@states.size, false)
    if @check_providers(driver, edit is_seen) is some(reason) {
      log(@rig, :start_failed, driver, "it {reason}")
      return reason
    }
  }

  cause: Text = match Drivers.start(driver) {
    :started(pid) => {
      log(@rig, :started, driver, "pid {pid}")
      return none
    }
    :failed(reason) => reason
    :timed_out | :canceled | :malformed => interrupted
  }

  log(@rig, :start_failed, driver, cause)
  "can't be started: {cause}"
}

// Marks a driver as down if it has died, even if its exit has yet to be reported.
fn Freezer.note_death(edit self, driver: Size) {
  if @states[driver] is not :down and has_died(@rig, driver) { @states[driver] = :down }
}
