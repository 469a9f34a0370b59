// The two thaws, with the rules that they keep. turn.stet has what they do to each driver.
part of freezer

// Gets every driver running, providers first, by resuming those that are frozen and starting those
// that are down. If one can't be started, doesn't get ready or has lost a provider during a wait,
// this returns it, and leaves the later ones as they are.
pub fn Freezer.thaw(edit self) -> Obstacle? {
  // **Providers resume first.** So does every other driver that's earlier in the start order.
  claim before Drivers.resume(driver) {
    driver < (old @states).size
      and (old @states)[driver] is :frozen
      and every earlier in 0..driver { is_up(old @rig, (old @states)[earlier], earlier) }
  }

  claim before Drivers.start(driver) {
    driver < (old @states).size
      and ((old @states)[driver] is :down or is_found_dead(driver))
      and every earlier in 0..driver { is_up(old @rig, (old @states)[earlier], earlier) }
  }

  // **No consumer meets a provider that isn't ready.** A pass always follows the latest start.
  claim before Drivers.resume(consumer) { are_started_providers_ready(old @rig, consumer) }
  claim before Drivers.start(consumer) { are_started_providers_ready(old @rig, consumer) }
  claim before Drivers.start(driver) { Drivers.await_ready(driver) never called }

  // **No consumer meets a provider that died during a wait.**
  claim before Drivers.resume(consumer) { have_providers_outlived_waits(old @rig, consumer) }
  claim before Drivers.start(consumer) { have_providers_outlived_waits(old @rig, consumer) }

  // A driver is awaited once, and only if it has a ready command and has just been started.
  claim before Drivers.await_ready(driver) {
    has_ready_command(old @rig, driver)
      and Drivers.start(driver) returned :started(_)
      and Drivers.await_ready(driver) never called
  }

  // One that doesn't get ready has gone by the end, unless a signal came.
  claim after Drivers.await_ready(driver) returned answer {
    answer is :ready | :not_ready(:signaled, _) or has_gone(driver)
  }

  // Only a driver that didn't start or get ready, or lost a provider after a wait, keeps the rest
  // from running.
  claim if result is none {
    every driver in 0..@states.size {
      @states[driver] is :running and is_up(old @rig, (old @states)[driver], driver)
    }
  }

  claim if result is some(obstacle) {
    not is_brought_up(old @rig, obstacle.driver)
      and (Drivers.start(obstacle.driver) called or has_lost_provider(self, obstacle.driver))
      and @states[obstacle.driver] is not :running
  }

  claim Drivers.stop never called and Drivers.cancel_stop never called

  // It only waits for a driver to go if that has died.
  claim before Drivers.let_die(driver) {
    driver < (old @states).size and ((old @states)[driver] is :down or is_found_dead(driver))
  }

  // It only ends a driver that has then survived, or that it has started and didn't get ready.
  claim before Drivers.end(driver) {
    Drivers.let_die(driver) returned :survived
      or (Drivers.start(driver) returned :started(_)
        and Drivers.await_ready(driver) returned :not_ready(_, _))
  }

  // Later commands rely on the states, so those follow the drivers' answers.
  claim @rig == old @rig
  claim every driver in 0..@states.size {
    @states[driver] == after_thaw(old @rig, (old @states)[driver], driver)
  }

  proof providers_come_first(@rig)
  var seen = Sightings.new(@states.size)
  for driver in 0..@states.size {
    invariant are_running(@states, seen)
    invariant every later in driver..@states.size { not seen.flags[later] }
    invariant has_seen_earlier_drivers(seen, driver)
    invariant do_states_follow_answers(old self, @states)
    invariant are_earlier_drivers_sound(old @rig, driver)
    invariant has_thawed_just_before(old self, @states, driver)

    if @take_turn(driver, edit seen) is some(reason) { return Obstacle { driver, reason } }
    seen.add(driver)
  }

  none
}

// Gives one driver its turn in a thaw, and leaves the others as they are. So it's refused if the
// driver would have to be resumed or started while one of its providers isn't running.
pub fn Freezer.thaw_one(edit self, driver: Size) -> Obstacle? {
  require driver < @states.size

  // **No other driver is touched.** This one gets what it would at its turn in a thaw.
  claim before Drivers.resume(asked) { asked == driver and (old @states)[driver] is :frozen }
  claim before Drivers.start(asked) {
    asked == driver and ((old @states)[driver] is :down or is_found_dead(driver))
  }

  claim before Drivers.let_die(asked) {
    asked == driver and ((old @states)[driver] is :down or is_found_dead(driver))
  }

  claim before Drivers.end(asked) {
    asked == driver
      and (Drivers.let_die(driver) returned :survived
        or Drivers.await_ready(driver) returned :not_ready(_, _))
  }

  claim Drivers.stop never called and Drivers.cancel_stop never called

  // **No consumer meets a provider that's frozen, dead or has yet to be ready.**
  claim before Drivers.resume(consumer) { are_providers_up(old self, consumer) }
  claim before Drivers.start(consumer) { are_providers_up(old self, consumer) }

  // Nor does it meet one that died during a wait.
  claim before Drivers.resume(consumer) { have_providers_outlived_waits(old @rig, consumer) }
  claim before Drivers.start(consumer) { have_providers_outlived_waits(old @rig, consumer) }

  // It's only awaited once it has been started, and has gone by the end if it doesn't get ready.
  claim before Drivers.start(_) { Drivers.await_ready never called }
  claim before Drivers.await_ready(asked) {
    has_ready_command(old @rig, asked) and Drivers.start(asked) returned :started(_)
  }

  claim after Drivers.await_ready(asked) returned answer {
    answer is :ready | :not_ready(:signaled, _) or has_gone(asked)
  }

  // It succeeds just if the driver is up. Only a provider keeps it from being tried.
  claim (result is none) == is_up(old @rig, (old @states)[driver], driver)
  claim if result is some(obstacle) {
    obstacle.driver == driver
      and (Drivers.start(driver) called or any provider in 0..@states.size {
        @rig.depends(driver, provider) and @states[provider] is not :running
      })
  }

  claim @rig == old @rig
  claim every at in 0..@states.size { @states[at] == after_thaw(old @rig, (old @states)[at], at) }

  var seen = Sightings.new(@states.size)
  Obstacle { driver, reason: try @take_turn(driver, edit seen) }
}

// A consumer can be let down by a provider in three ways, and each of the next three terms rules
// out one. Like all the terms below, they're about the calls of the current command.

// None is frozen or down. A plain thaw doesn't use this, as it claims more: that every earlier
// driver is up, whether it's a provider or not.
spec fn are_providers_up(before: Freezer, consumer: Size) -> Bool {
  every provider in 0..before.states.size {
    if before.rig.depends(consumer, provider) {
      is_up(before.rig, before.states[provider], provider)
    }
  }
}

// None has been started, and has yet to pass its ready command.
spec fn are_started_providers_ready(rig: Rig, consumer: Size) -> Bool {
  every provider in 0..rig.drivers.size {
    if rig.depends(consumer, provider) { not is_unready(rig, provider) }
  }
}

// None has died during a wait. One that was up before the wait has to have been looked at again.
spec fn have_providers_outlived_waits(rig: Rig, consumer: Size) -> Bool {
  every provider in 0..rig.drivers.size {
    if rig.depends(consumer, provider) {
      is_looked_at_since_waits(provider) and is_restarted_if_dead(provider)
    }
  }
}

// The driver has been brought up, or was already running and hasn't been found dead by a look.
spec fn is_up(rig: Rig, before: State, driver: Size) -> Bool {
  is_brought_up(rig, driver)
    or (before is :running and Drivers.probe(driver) called and not is_found_dead(driver))
}

// The driver has been resumed, or has been started and has passed any ready command.
spec fn is_brought_up(rig: Rig, driver: Size) -> Bool {
  Drivers.resume(driver) returned :resumed
    or (Drivers.start(driver) returned :started(_)
      and (not has_ready_command(rig, driver) or Drivers.await_ready(driver) returned :ready))
}

spec fn is_unready(rig: Rig, driver: Size) -> Bool {
  has_ready_command(rig, driver)
    and Drivers.start(driver) called
    and not (Drivers.await_ready(driver) returned :ready)
}

spec fn has_ready_command(rig: Rig, driver: Size) -> Bool {
  driver < rig.drivers.size and rig.drivers[driver].ready is not none
}

spec fn is_found_dead(driver: Size) -> Bool {
  Drivers.resume(driver) returned :dead or Drivers.probe(driver) returned :dead
}

// Each time that a probe has found the driver dead, it has been started afterward.
spec fn is_restarted_if_dead(driver: Size) -> Bool {
  after Drivers.probe(probed) returned :dead { probed != driver or Drivers.start(driver) called }
}

// A thaw has two kinds of wait: for a driver to be ready, and for its old processes to go.
spec fn has_waited() -> Bool { Drivers.await_ready called or Drivers.let_die called }

// A wait for the driver's own readiness ends with a look at it. Ending a survivor is a wait too.
spec fn is_looked_at_since_waits(driver: Size) -> Bool {
  after Drivers.await_ready(awaited) returned _ { awaited == driver or is_looked_at(driver) }
    and after Drivers.let_die(_) returned _ { is_looked_at(driver) }
    and after Drivers.end(_) returned _ { is_looked_at(driver) }
}

// Each of these requests finds out whether the driver is alive.
spec fn is_looked_at(driver: Size) -> Bool {
  Drivers.probe(driver) called or Drivers.resume(driver) called or Drivers.start(driver) called
}

// The thaw has waited, and has found one of the consumer's providers dead.
spec fn has_lost_provider(freezer: Freezer, consumer: Size) -> Bool {
  has_waited() and any provider in 0..freezer.states.size {
    freezer.rig.depends(consumer, provider) and Drivers.probe(provider) returned :dead
  }
}

// The state that a driver has to be recorded in, given what it has answered.
spec fn after_thaw(rig: Rig, before: State, driver: Size) -> State {
  if is_brought_up(rig, driver) and is_restarted_if_dead(driver) {
    :running
  } else if is_found_dead(driver) {
    :down
  } else {
    before
  }
}
