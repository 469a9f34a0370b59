// Decides which driver is stopped or resumed when. The port Drivers does the work.
part freezer/freeze, freezer/thaw, freezer/turn, freezer/thaw_proof, freezer/requests

import ./events { Event }
import ./rig { Rig, providers_come_first }

// Each operation acts on one driver, which is named by its position in the rig. A driver is dead
// from when it's killed or begins to exit, but has only gone once all of its processes have.
pub port Drivers {
  // Waits for a dead driver to go, and resumes it if it can't act on its fatal signal until then.
  // If it shakes that signal off, it has survived, and is still running.
  let_die(driver: Size) within forever -> gone | survived

  // The driver has to have gone.
  start(driver: Size) within forever -> started(pid: Int) | failed(Text)

  // Tries the ready command of a driver that has just been started, until it passes. Every try has
  // gone by the time that this returns. `last_try` says how the last one ended.
  await_ready(driver: Size) within forever -> ready | not_ready(Setback, last_try: Text)

  // Only :stopped and :dead confirm that it isn't running. After any other answer it may be partly
  // stopped, or may stop later, until `cancel_stop` is called.
  stop(driver: Size) within forever -> stopped | dead | too_slow | failed(Text)
  cancel_stop(driver: Size) within forever -> done

  // Looks again at a driver that has stopped or died. Anything may have sent it SIGCONT, or killed
  // its watcher, and what it started may not have gone.
  recheck(driver: Size) within forever -> still | running | failed(Text)

  // A driver that has been killed is dead, even if its processes have yet to go.
  resume(driver: Size) within forever -> resumed | dead

  // Ends the driver's processes, and waits for them to go. If they're frozen, they never run again.
  end(driver: Size) within forever -> ended

  // This is true from a driver's start until it has gone, even if it's dead.
  has_processes(driver: Size) readonly -> Bool

  // Asks the kernel whether the driver is dead.
  probe(driver: Size) within forever -> present | dead | unknown
}

// Why a wait for a driver to be ready was given up.
pub type Setback = exited | too_slow | unstartable(reason: Text) | signaled

// This follows the driver's name.
fn Setback.reason(self) -> Text {
  match self {
    :exited => "exited before it was ready"
    :too_slow => "wasn't ready in time"
    :unstartable(cause) => "has a ready command that can't be started: {cause}"
    :signaled => "wasn't ready when a signal came"
  }
}

// A driver is down if it has no process, or is only waiting to be ended.
pub type State = running | frozen | down

// The driver that a freeze or a thaw couldn't get past.
pub data Obstacle { driver: Size, reason: Text }

pub type Freezer { pub readonly rig: Rig, pub readonly states: List<State> }
  where states.size == rig.drivers.size
  claim is_none_stranded(@rig, @states)

// Whatever commands came before, no consumer is left running on a frozen provider.
spec fn is_none_stranded(rig: Rig, states: [State]) -> Bool {
  every consumer in 0..states.size {
    every provider in 0..states.size {
      not (rig.depends(consumer, provider)
        and states[consumer] is :running
        and states[provider] is :frozen)
    }
  }
}

// Every driver begins down, so the first thaw starts the rig.
pub fn Freezer.new(take rig: Rig) -> Freezer {
  states = List.filled(rig.drivers.size, State.down)
  Freezer { rig, states }
}

// Ends a frozen driver, so that the next thaw starts whatever build is then on the disk. Returns
// false if it's running, since its consumers may be too.
pub fn Freezer.swap(edit self, driver: Size) -> Bool {
  require driver < @states.size
  claim before Drivers.end(ended) { ended == driver and (old @states)[driver] is :frozen }
  claim result == ((old @states)[driver] is not :running)
  claim every at in 0..@states.size {
    @states[at] == if result and at == driver { :down } else { (old @states)[at] }
  }

  if @states[driver] is :running { return false }
  if @states[driver] is :frozen { end(@rig, driver) }
  @states[driver] = :down
  true
}

// Ends every driver, consumers first.
pub fn Freezer.shut_down(edit self) {
  // A provider is only ended once its consumers have gone, and in the end they all have.
  claim before Drivers.end(provider) {
    every consumer in 0..(old @states).size {
      if (old @rig).depends(consumer, provider) { has_gone(consumer) }
    }
  }

  claim every driver in 0..@states.size { has_gone(driver) }
  claim Drivers.resume never called
    and Drivers.cancel_stop never called
    and Drivers.start never called

  proof providers_come_first(@rig)
  for driver in reverse 0..@states.size {
    if Drivers.has_processes(driver) { end(@rig, driver) }
    @states[driver] = :down
  }
}

// The current command has ended the driver, or has seen that nothing is left of it.
spec fn has_gone(driver: Size) -> Bool {
  Drivers.end(driver) returned :ended or Drivers.has_processes(driver) returned false
}

// Marks the drivers that have exited as down.
pub fn Freezer.note_exits(edit self) {
  claim every driver in 0..@states.size {
    @states[driver]
      == if Drivers.has_processes(driver) returned false { :down } else { (old @states)[driver] }
  }

  for driver in 0..@states.size {
    if not Drivers.has_processes(driver) { @states[driver] = :down }
  }
}
