// Decides which driver is stopped or resumed when. The port Drivers does the work.
import ./events { Event }
import ./rig { Rig }

// Each operation acts on one driver, which is named by its position in the rig.
pub port Drivers {
  start(driver: Size) within forever -> started(pid: Int) | failed(Text)

  // Only :stopped and :dead confirm that it isn't running. After any other answer it may be partly
  // stopped, or may stop later, until `cancel_stop` is called.
  stop(driver: Size) within forever -> stopped | dead | too_slow | failed(Text)
  cancel_stop(driver: Size)
  resume(driver: Size) -> resumed | dead

  // Ends the driver's processes, and waits for them to go. If they're frozen, they never run again.
  end(driver: Size) within forever -> ended
  is_alive(driver: Size) readonly -> Bool
}

// A driver is down if it has no process.
pub type State = running | frozen | down

// The driver that a freeze or a thaw couldn't get past.
pub data Obstacle { driver: Size, reason: Text }

pub type Freezer { pub readonly rig: Rig, pub readonly states: List<State> }
  where states.size == rig.drivers.size

// Every driver begins down, so the first thaw starts the rig.
pub fn Freezer.new(take rig: Rig) -> Freezer {
  states = List.filled(rig.drivers.size, State.down)
  Freezer { rig, states }
}

// Stops the running drivers, consumers first. If one doesn't stop, this undoes its own work and
// returns that driver.
pub fn Freezer.freeze(edit self) -> Obstacle? {
  var newly_frozen = List<Size>()
  for driver in reverse 0..@states.size {
    if @states[driver] is not :running { continue }
    log(@rig, :stopping, driver)
    match Drivers.stop(driver) {
      :stopped => {
        log(@rig, :stopped, driver)
        @states[driver] = :frozen
        newly_frozen.push(driver)
      }
      :dead => {
        log(@rig, :found_dead, driver)
        @states[driver] = :down
      }
      :too_slow | :timed_out => {
        log(@rig, :timed_out, driver)
        return @roll_back(Obstacle { driver, reason: "didn't stop in time" }, newly_frozen)
      }
      :failed(cause) => {
        log(@rig, :stop_failed, driver, cause)
        return @roll_back(Obstacle { driver, reason: "can't be stopped: {cause}" }, newly_frozen)
      }
      :canceled | :malformed => {
        log(@rig, :stop_failed, driver, interrupted)
        return @roll_back(
          Obstacle { driver, reason: "can't be stopped: {interrupted}" },
          newly_frozen,
        )
      }
    }
  }

  none
}

const interrupted = "the attempt was interrupted"

fn Freezer.roll_back(edit self, take obstacle: Obstacle, newly_frozen: [Size]) -> Obstacle {
  // This comes first, or the pending stop could take effect under a consumer that's running again.
  Drivers.cancel_stop(obstacle.driver)
  log(@rig, :stop_canceled, obstacle.driver)
  for driver in reverse newly_frozen { @states[driver] = resume(@rig, driver) }
  obstacle
}

// Gets every driver running, providers first, by resuming those that are frozen and starting those
// that are down. If one can't be started, this returns it, and leaves the later ones as they are.
pub fn Freezer.thaw(edit self) -> Obstacle? {
  for driver in 0..@states.size {
    if @states[driver] is :frozen { @states[driver] = resume(@rig, driver) }
    if @states[driver] is :down {
      if start(@rig, driver) is some(cause) {
        return Obstacle { driver, reason: "can't be started: {cause}" }
      }

      @states[driver] = :running
    }
  }

  none
}

// Ends a frozen driver, so that the next thaw starts whatever build is then on the disk. Returns
// false if it's running, since its consumers may be too.
pub fn Freezer.swap(edit self, driver: Size) -> Bool {
  require driver < @states.size

  if @states[driver] is :running { return false }
  if @states[driver] is :frozen { end(@rig, driver) }
  @states[driver] = :down
  true
}

// Ends every driver, consumers first.
pub fn Freezer.shut_down(edit self) {
  for driver in reverse 0..@states.size {
    if Drivers.is_alive(driver) { end(@rig, driver) }
    @states[driver] = :down
  }
}

// Marks the drivers that have exited as down.
pub fn Freezer.note_exits(edit self) {
  for driver in 0..@states.size {
    if not Drivers.is_alive(driver) { @states[driver] = :down }
  }
}

// Returns the driver's new state.
fn resume(rig: Rig, driver: Size) -> State {
  log(rig, :resuming, driver)
  match Drivers.resume(driver) {
    :resumed => {
      log(rig, :resumed, driver)
      :running
    }
    :dead => {
      log(rig, :found_dead, driver)
      :down
    }
  }
}

// Returns why the driver didn't start, or none if it did.
fn start(rig: Rig, driver: Size) -> Text? {
  log(rig, :starting, driver)
  cause: Text = match Drivers.start(driver) {
    :started(pid) => {
      log(rig, :started, driver, "pid {pid}")
      return none
    }
    :failed(reason) => reason
    :timed_out | :canceled | :malformed => interrupted
  }

  log(rig, :start_failed, driver, cause)
  cause
}

fn end(rig: Rig, driver: Size) {
  log(rig, :ending, driver)
  if Drivers.end(driver) is not :ended { panic("nothing interrupts the ending of a driver") }
}

fn log(rig: Rig, event: Event, driver: Size, detail: Str? = none) {
  events.log(event, rig.drivers[driver].name, detail)
}
