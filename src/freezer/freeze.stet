// The freeze and its rollback.
part of freezer

// Stops the running drivers, consumers first. If one doesn't stop, or doesn't stay stopped, this
// undoes its own work and returns that driver.
pub fn Freezer.freeze(edit self) -> Obstacle? {
  // **Consumers stop first.** A provider is only asked once its running consumers have confirmed.
  claim before Drivers.stop(provider) {
    every consumer in 0..(old @states).size {
      if (old @rig).depends(consumer, provider) and (old @states)[consumer] is :running {
        has_halted(consumer)
      }
    }
  }

  // The running drivers are asked once each, from last to first, and none is asked after a failure.
  claim before Drivers.stop(driver) {
    driver < (old @states).size
      and (old @states)[driver] is :running
      and Drivers.stop(driver) never called
      and Drivers.cancel_stop never called
      and every later in driver + 1..(old @states).size {
        if (old @states)[later] is :running { has_halted(later) }
      }
  }

  // None is asked until those that were already frozen or down have been seen to be still.
  claim before Drivers.stop(_) { are_rechecked(old @states) }

  // **Frozen means frozen.** Each driver has confirmed, and was still after the last had stopped.
  claim if result is none {
    Drivers.cancel_stop never called
      and not @states.has(:running)
      and every driver in 0..@states.size {
        if (old @states)[driver] is :running { has_halted(driver) }
      }
  }

  claim if result is none {
    are_rechecked(@states) and after Drivers.stop(_) returned _ { are_rechecked(@states) }
  }

  // **An exact rollback.** It only begins when a stop wasn't confirmed, and takes that one back, or
  // when a driver hasn't stayed still.
  claim before Drivers.cancel_stop(driver) {
    Drivers.stop(driver) called and not has_halted(driver)
  }

  claim if result is some(obstacle) {
    Drivers.cancel_stop(obstacle.driver) called
      or (has_failed_recheck(obstacle.driver)
        and every Drivers.stop(driver) returned _ { has_halted(driver) })
  }

  // It then resumes what this freeze froze and nothing else, once each and newest first.
  claim before Drivers.resume(driver) {
    (Drivers.cancel_stop called or any Drivers.recheck(_) returned answer { answer is not :still })
      and has_frozen(driver)
      and Drivers.resume(driver) never called
      and every newer in 0..driver {
        if has_frozen(newer) { Drivers.resume(newer) called }
      }
  }

  claim if result is not none {
    every driver in 0..@states.size { not has_frozen(driver) or Drivers.resume(driver) called }
  }

  claim Drivers.start never called and Drivers.end never called

  // Later commands rely on the states, so those follow the drivers' answers.
  claim @rig == old @rig
  claim every driver in 0..@states.size {
    @states[driver] == after_freeze((old @states)[driver], driver)
  }

  if @find_woken() is some(woken) { return woken }

  proof providers_come_first(@rig)
  at_first = copy @states
  var obstacle: Obstacle? = none
  for driver in reverse 0..at_first.size {
    invariant Drivers.resume never called and Drivers.cancel_stop never called
    invariant every at in 0..at_first.size {
      not (has_frozen(at) and Drivers.stop(at) returned :dead)
    }

    invariant every at in 0..at_first.size { @states[at] == after_freeze(at_first[at], at) }
    invariant every at in 0..at_first.size {
      if at >= driver and at_first[at] is :running {
        has_halted(at)
      } else {
        Drivers.stop(at) never called
      }
    }

    // The proof that no consumer is stranded can only use invariants that name no call.
    invariant is_undoable(at_first, @states, 0)
    invariant every at in driver..at_first.size { @states[at] is not :running }

    if @states[driver] is not :running { continue }
    match stop(@rig, driver) {
      :frozen => @states[driver] = :frozen
      :dead => @states[driver] = :down
      :unconfirmed(reason) => {
        // This comes first, or the pending stop could take effect under a resumed consumer.
        cancel_stop(@rig, driver)
        obstacle = Obstacle { driver, reason }
        break
      }
    }
  }

  // Until it stopped, any driver could have woken one that had stopped before it.
  if obstacle is none { obstacle = @find_woken() }
  if obstacle is none { return none }

  for driver in 0..at_first.size {
    invariant every at in 0..at_first.size { @states[at] == after_freeze(at_first[at], at) }
    invariant every at in 0..at_first.size {
      (Drivers.resume(at) called) == (at < driver and has_frozen(at))
    }

    invariant is_undoable(at_first, @states, driver)

    if at_first[driver] is :running and @states[driver] is :frozen {
      @states[driver] = resume(@rig, driver)
    }
  }

  obstacle
}

// Returns a driver that's frozen or down but can't be seen to be still, if there is one. Most
// likely a stranger has woken it with SIGCONT.
fn Freezer.find_woken(self) -> Obstacle? {
  claim if result is none { are_rechecked(@states) }
  claim if result is some(obstacle) { has_failed_recheck(obstacle.driver) }

  for driver, state in @states {
    if state is not :running and recheck(@rig, driver) is some(reason) {
      return Obstacle { driver, reason }
    }
  }

  none
}

// These terms say what the drivers have answered during the current freeze.

spec fn has_frozen(driver: Size) -> Bool { Drivers.stop(driver) returned :stopped }

// The driver has confirmed that it isn't running.
spec fn has_halted(driver: Size) -> Bool {
  has_frozen(driver) or Drivers.stop(driver) returned :dead
}

// Each driver that isn't running has been seen to be still. One that's down is included, since what
// it started may not have gone.
spec fn are_rechecked(states: [State]) -> Bool {
  every driver in 0..states.size {
    if states[driver] is not :running { Drivers.recheck(driver) returned :still }
  }
}

spec fn has_failed_recheck(driver: Size) -> Bool {
  any Drivers.recheck(asked) returned answer { asked == driver and answer is not :still }
}

// The state that a driver has to be recorded in, given what it has answered.
spec fn after_freeze(before: State, driver: Size) -> State {
  if Drivers.stop(driver) returned :dead or Drivers.resume(driver) returned :dead {
    :down
  } else if Drivers.resume(driver) returned :resumed {
    :running
  } else if has_frozen(driver) {
    :frozen
  } else {
    before
  }
}

// This is only a step of the proof. Each driver is as it was at first or has died, unless it's one
// that this freeze has frozen, and that the rollback has yet to reach.
spec fn is_undoable(at_first: [State], states: [State], next: Size) -> Bool {
  states.size == at_first.size and every at in 0..states.size {
    states[at] == at_first[at] or states[at] is :down or (at >= next and at_first[at] is :running)
  }
}
