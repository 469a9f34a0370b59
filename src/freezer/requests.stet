// Makes one request of a driver, and logs it and its result.
part of freezer

const interrupted = "the attempt was interrupted"

type StopOutcome = frozen | dead | unconfirmed(reason: Text)

fn stop(rig: Rig, driver: Size) -> StopOutcome {
  // **The log is complete.** Here and below, a request is logged first, and then its true result.
  claim before Drivers.stop(asked) { is_logged(:stopping, asked) }
  claim after Drivers.stop(asked) returned answer {
    match answer {
      :stopped => is_logged(:stopped, asked)
      :dead => is_logged(:found_dead, asked)
      :too_slow | :timed_out => is_logged(:timed_out, asked)
      :failed(_) | :canceled | :malformed => is_logged(:stop_failed, asked)
    }
  }

  claim log.calls.size == 2

  log(rig, :stopping, driver)
  cause: Text = match Drivers.stop(driver) {
    :stopped => {
      log(rig, :stopped, driver)
      return :frozen
    }
    :dead => {
      log(rig, :found_dead, driver)
      return :dead
    }
    :too_slow | :timed_out => {
      log(rig, :timed_out, driver)
      return :unconfirmed("didn't stop in time")
    }
    :failed(reason) => reason
    :canceled | :malformed => interrupted
  }

  log(rig, :stop_failed, driver, cause)
  :unconfirmed("can't be stopped: {cause}")
}

// Returns why the driver no longer counts as stopped, or none if it does.
fn recheck(rig: Rig, driver: Size) -> Text? {
  claim after Drivers.recheck(asked) returned answer {
    match answer {
      :still => true
      :running => is_logged(:found_running, asked)
      else => is_logged(:stop_failed, asked)
    }
  }

  cause: Text = match Drivers.recheck(driver) {
    :still => return none
    :running => {
      log(rig, :found_running, driver)
      return "was resumed by something else"
    }
    :failed(reason) => reason
    :timed_out | :canceled | :malformed => interrupted
  }

  log(rig, :stop_failed, driver, cause)
  "can't be checked: {cause}"
}

// Returns false if the kernel can't be asked, since a thaw has to work with no descriptor free.
fn has_died(rig: Rig, driver: Size) -> Bool {
  claim after Drivers.probe(asked) returned :dead { is_logged(:found_dead, asked) }

  if Drivers.probe(driver) is not :dead { return false }
  log(rig, :found_dead, driver)
  true
}

// Returns the driver's new state.
fn resume(rig: Rig, driver: Size) -> State {
  claim before Drivers.resume(asked) { is_logged(:resuming, asked) }
  claim after Drivers.resume(asked) returned answer {
    if answer is :resumed { is_logged(:resumed, asked) } else { is_logged(:found_dead, asked) }
  }

  claim log.calls.size == 2

  log(rig, :resuming, driver)
  match Drivers.resume(driver) {
    :resumed => {
      log(rig, :resumed, driver)
      :running
    }
    :dead => {
      log(rig, :found_dead, driver)
      :down
    }
    :timed_out | :canceled | :malformed => panic("nothing interrupts the resuming of a driver")
  }
}

// Returns why the driver didn't get ready, or none if it did.
fn await_ready(rig: Rig, driver: Size) -> Setback? {
  claim before Drivers.await_ready(asked) { is_logged(:awaiting, asked) }
  claim after Drivers.await_ready(asked) returned answer {
    if answer is :ready { is_logged(:ready, asked) } else { is_logged(:not_ready, asked) }
  }

  claim log.calls.size == 2

  log(rig, :awaiting, driver)
  match Drivers.await_ready(driver) {
    :ready => {
      log(rig, :ready, driver)
      none
    }
    :not_ready(setback, last_try) => {
      log(rig, :not_ready, driver, "it {setback.reason()}, and {last_try}")
      setback
    }
    :timed_out | :canceled | :malformed => panic("nothing cancels the wait for a driver")
  }
}

fn cancel_stop(rig: Rig, driver: Size) {
  claim after Drivers.cancel_stop(asked) returned _ { is_logged(:stop_canceled, asked) }

  if Drivers.cancel_stop(driver) is not :done { panic("nothing interrupts a rollback") }
  log(rig, :stop_canceled, driver)
}

// Its result is the exit, which the provider of Drivers logs.
fn end(rig: Rig, driver: Size) {
  claim before Drivers.end(asked) { is_logged(:ending, asked) }

  log(rig, :ending, driver)
  if Drivers.end(driver) is not :ended { panic("nothing interrupts the ending of a driver") }
}

spec fn is_logged(event: Event, driver: Size) -> Bool { log(_, event, driver) called }

fn log(rig: Rig, event: Event, driver: Size, detail: Str? = none) {
  events.log(event, rig.drivers[driver].name, detail)
}
