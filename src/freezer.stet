// Decides which driver is stopped or resumed when. The port Drivers does the work.
import ./events { Event }
import ./rig { Rig, providers_come_first }

// Each operation acts on one driver, which is named by its position in the rig.
pub port Drivers {
  // Waits for the processes of a driver that has died to go, and ends it if it outlives its signal.
  await_gone(driver: Size) within forever -> gone

  // The driver mustn't be alive.
  start(driver: Size) within forever -> started(pid: Int) | failed(Text)

  // Tries the ready command of a driver that has just been started, until it passes. Every try has
  // gone by the time that this returns. `last_try` says how the last one ended.
  await_ready(driver: Size) within forever -> ready | not_ready(Setback, last_try: Text)

  // Only :stopped and :dead confirm that it isn't running. After any other answer it may be partly
  // stopped, or may stop later, until `cancel_stop` is called.
  stop(driver: Size) within forever -> stopped | dead | too_slow | failed(Text)
  cancel_stop(driver: Size) within forever -> done

  // Looks again at a driver that has stopped or died. Anything may have sent it SIGCONT, or killed
  // its watcher, and what it started may not have gone.
  recheck(driver: Size) within forever -> still | running | failed(Text)

  // A driver that has been killed is dead, even if its processes have yet to go.
  resume(driver: Size) within forever -> resumed | dead

  // Ends the driver's processes, and waits for them to go. If they're frozen, they never run again.
  end(driver: Size) within forever -> ended

  // A driver is alive until its exit has been reported, which waits for all of its processes to go.
  is_alive(driver: Size) readonly -> Bool

  // Asks the kernel about the driver, which may have exited or been killed while it counts as
  // alive.
  probe(driver: Size) within forever -> present | dead | unknown
}

// Why a wait for a driver to be ready was given up.
pub type Setback = exited | too_slow | unstartable(reason: Text) | signaled

// This follows the driver's name.
fn Setback.reason(self) -> Text {
  match self {
    :exited => "exited before it was ready"
    :too_slow => "wasn't ready in time"
    :unstartable(cause) => "has a ready command that can't be started: {cause}"
    :signaled => "wasn't ready when a signal came"
  }
}

// A driver is down if it has no process, or is only waiting to be ended.
pub type State = running | frozen | down

// The driver that a freeze or a thaw couldn't get past.
pub data Obstacle { driver: Size, reason: Text }

pub type Freezer { pub readonly rig: Rig, pub readonly states: List<State> }
  where states.size == rig.drivers.size
  claim is_none_stranded(@rig, @states)

// Whatever commands came before, no consumer is left running on a frozen provider.
spec fn is_none_stranded(rig: Rig, states: [State]) -> Bool {
  every consumer in 0..states.size {
    every provider in 0..states.size {
      not (rig.depends(consumer, provider)
        and states[consumer] is :running
        and states[provider] is :frozen)
    }
  }
}

// These say what the drivers have answered during the current command.
spec fn has_frozen(driver: Size) -> Bool { Drivers.stop(driver) returned :stopped }

spec fn has_halted(driver: Size) -> Bool {
  has_frozen(driver) or Drivers.stop(driver) returned :dead
}

// A driver that's down is included, since what it started may not have gone.
spec fn are_rechecked(states: [State]) -> Bool {
  every driver in 0..states.size {
    if states[driver] is not :running { Drivers.recheck(driver) returned :still }
  }
}

spec fn has_failed_recheck(driver: Size) -> Bool {
  any Drivers.recheck(asked) returned answer { asked == driver and answer is not :still }
}

spec fn has_ready_command(rig: Rig, driver: Size) -> Bool {
  driver < rig.drivers.size and rig.drivers[driver].ready is not none
}

spec fn has_woken(rig: Rig, driver: Size) -> Bool {
  Drivers.resume(driver) returned :resumed
    or (Drivers.start(driver) returned :started(_)
      and (not has_ready_command(rig, driver) or Drivers.await_ready(driver) returned :ready))
}

spec fn is_up(rig: Rig, before: State, driver: Size) -> Bool {
  has_woken(rig, driver)
    or (before is :running and Drivers.probe(driver) called and not is_found_dead(driver))
}

spec fn has_gone(driver: Size) -> Bool {
  Drivers.end(driver) returned :ended or Drivers.is_alive(driver) returned false
}

// Every driver begins down, so the first thaw starts the rig.
pub fn Freezer.new(take rig: Rig) -> Freezer {
  states = List.filled(rig.drivers.size, State.down)
  Freezer { rig, states }
}

// Stops the running drivers, consumers first. If one doesn't stop, or doesn't stay stopped, this
// undoes its own work and returns that driver.
pub fn Freezer.freeze(edit self) -> Obstacle? {
  // **Consumers stop first.** A provider is only asked once its running consumers have confirmed.
  claim before Drivers.stop(provider) {
    every consumer in 0..(old @states).size {
      if (old @rig).depends(consumer, provider) and (old @states)[consumer] is :running {
        has_halted(consumer)
      }
    }
  }

  // The running drivers are asked once each, from last to first, and none is asked after a failure.
  claim before Drivers.stop(driver) {
    driver < (old @states).size
      and (old @states)[driver] is :running
      and Drivers.stop(driver) never called
      and Drivers.cancel_stop never called
      and every later in driver + 1..(old @states).size {
        if (old @states)[later] is :running { has_halted(later) }
      }
  }

  // None is asked until those that were already frozen or down have been seen to be still.
  claim before Drivers.stop(_) { are_rechecked(old @states) }

  // **Frozen means frozen.** Each driver has confirmed, and was still after the last had stopped.
  claim if result is none {
    Drivers.cancel_stop never called
      and not @states.has(:running)
      and every driver in 0..@states.size {
        if (old @states)[driver] is :running { has_halted(driver) }
      }
  }

  claim if result is none {
    are_rechecked(@states) and after Drivers.stop(_) returned _ { are_rechecked(@states) }
  }

  // **An exact rollback.** It only begins when a stop wasn't confirmed, and takes that one back, or
  // when a driver hasn't stayed still.
  claim before Drivers.cancel_stop(driver) {
    Drivers.stop(driver) called and not has_halted(driver)
  }

  claim if result is some(obstacle) {
    Drivers.cancel_stop(obstacle.driver) called
      or (has_failed_recheck(obstacle.driver)
        and every Drivers.stop(driver) returned _ { has_halted(driver) })
  }

  // It then resumes what this freeze froze and nothing else, once each and newest first.
  claim before Drivers.resume(driver) {
    (Drivers.cancel_stop called or any Drivers.recheck(_) returned answer { answer is not :still })
      and has_frozen(driver)
      and Drivers.resume(driver) never called
      and every newer in 0..driver {
        if has_frozen(newer) { Drivers.resume(newer) called }
      }
  }

  claim if result is not none {
    every driver in 0..@states.size { not has_frozen(driver) or Drivers.resume(driver) called }
  }

  claim Drivers.start never called and Drivers.end never called

  // Later commands rely on the states, so those follow the drivers' answers.
  claim @rig == old @rig
  claim every driver in 0..@states.size {
    @states[driver] == after_freeze((old @states)[driver], driver)
  }

  if @find_woken() is some(woken) { return woken }

  proof providers_come_first(@rig)
  at_first = copy @states
  var obstacle: Obstacle? = none
  for driver in reverse 0..at_first.size {
    invariant Drivers.resume never called and Drivers.cancel_stop never called
    invariant every at in 0..at_first.size {
      not (has_frozen(at) and Drivers.stop(at) returned :dead)
    }

    invariant every at in 0..at_first.size { @states[at] == after_freeze(at_first[at], at) }
    invariant every at in 0..at_first.size {
      if at >= driver and at_first[at] is :running {
        has_halted(at)
      } else {
        Drivers.stop(at) never called
      }
    }

    if @states[driver] is not :running { continue }
    match stop(@rig, driver) {
      :frozen => @states[driver] = :frozen
      :dead => @states[driver] = :down
      :unconfirmed(reason) => {
        // This comes first, or the pending stop could take effect under a resumed consumer.
        cancel_stop(@rig, driver)
        obstacle = Obstacle { driver, reason }
        break
      }
    }
  }

  // Until it stopped, any driver could have woken one that had stopped before it.
  if obstacle is none { obstacle = @find_woken() }
  if obstacle is none { return none }

  for driver in 0..at_first.size {
    invariant every at in 0..at_first.size { @states[at] == after_freeze(at_first[at], at) }
    invariant every at in 0..at_first.size {
      (Drivers.resume(at) called) == (at < driver and has_frozen(at))
    }

    if at_first[driver] is :running and @states[driver] is :frozen {
      @states[driver] = resume(@rig, driver)
    }
  }

  prove every at in 0..at_first.size { @states[at] == at_first[at] or @states[at] is :down }
  obstacle
}

// Returns a driver that's frozen or down but can't be seen to be still, if there is one.
fn Freezer.find_woken(self) -> Obstacle? {
  claim if result is none { are_rechecked(@states) }
  claim if result is some(obstacle) { has_failed_recheck(obstacle.driver) }

  for driver, state in @states {
    if state is not :running and recheck(@rig, driver) is some(reason) {
      return Obstacle { driver, reason }
    }
  }

  none
}

spec fn after_freeze(before: State, driver: Size) -> State {
  if Drivers.stop(driver) returned :dead or Drivers.resume(driver) returned :dead {
    :down
  } else if Drivers.resume(driver) returned :resumed {
    :running
  } else if has_frozen(driver) {
    :frozen
  } else {
    before
  }
}

// Gets every driver running, providers first, by resuming those that are frozen and starting those
// that are down. If one can't be started, doesn't get ready or has lost a provider during a wait,
// this returns it, and leaves the later ones as they are.
pub fn Freezer.thaw(edit self) -> Obstacle? {
  // **Providers resume first.** So does every other driver that's earlier in the start order.
  claim before Drivers.resume(driver) {
    driver < (old @states).size
      and (old @states)[driver] is :frozen
      and every earlier in 0..driver { is_up(old @rig, (old @states)[earlier], earlier) }
  }

  claim before Drivers.start(driver) {
    driver < (old @states).size
      and ((old @states)[driver] is :down or is_found_dead(driver))
      and every earlier in 0..driver { is_up(old @rig, (old @states)[earlier], earlier) }
  }

  // **No consumer meets a provider that isn't ready.** A pass always follows the latest start.
  claim before Drivers.resume(consumer) { are_providers_ready(old @rig, consumer) }
  claim before Drivers.start(consumer) { are_providers_ready(old @rig, consumer) }
  claim before Drivers.start(driver) { Drivers.await_ready(driver) never called }

  // **No consumer meets a provider that died during a wait.**
  claim before Drivers.resume(consumer) { have_providers_outlived_waits(old @rig, consumer) }
  claim before Drivers.start(consumer) { have_providers_outlived_waits(old @rig, consumer) }

  // A driver is awaited once, and only if it has a ready command and has just been started.
  claim before Drivers.await_ready(driver) {
    has_ready_command(old @rig, driver)
      and Drivers.start(driver) returned :started(_)
      and Drivers.await_ready(driver) never called
  }

  // One that doesn't get ready has gone by the end, unless a signal came.
  claim after Drivers.await_ready(driver) returned answer {
    answer is :ready | :not_ready(:signaled, _) or has_gone(driver)
  }

  // Only a driver that didn't start or get ready, or lost a provider after a wait, keeps the rest
  // from running.
  claim if result is none {
    every driver in 0..@states.size {
      @states[driver] is :running and is_up(old @rig, (old @states)[driver], driver)
    }
  }

  claim if result is some(obstacle) {
    not has_woken(old @rig, obstacle.driver)
      and (Drivers.start(obstacle.driver) called or has_lost_provider(self, obstacle.driver))
      and @states[obstacle.driver] is not :running
  }

  claim Drivers.stop never called and Drivers.cancel_stop never called

  // It only waits for a driver to go if that has died.
  claim before Drivers.await_gone(driver) {
    driver < (old @states).size and ((old @states)[driver] is :down or is_found_dead(driver))
  }

  // It only ends a driver that it has started, and that didn't get ready.
  claim before Drivers.end(driver) {
    Drivers.start(driver) returned :started(_)
      and Drivers.await_ready(driver) returned :not_ready(_, _)
  }

  claim @rig == old @rig
  claim every driver in 0..@states.size {
    @states[driver] == after_thaw(old @rig, (old @states)[driver], driver)
  }

  proof providers_come_first(@rig)
  var is_seen = List.filled(@states.size, false)
  for driver in 0..@states.size {
    invariant are_running(@states, is_seen)
    invariant every at in driver..@states.size { not is_seen[at] }
    invariant every at in 0..driver {
      if is_seen[at] { is_looked_at_since_waits(at) }
    }

    invariant every at in 0..driver { is_seen[at] or has_waited() }
    invariant every at in 0..@states.size {
      @states[at] == after_thaw(old @rig, (old @states)[at], at)
    }

    invariant every at in 0..driver { not is_unready(old @rig, at) and is_restarted_if_dead(at) }
    invariant every at in 0..@states.size {
      if at < driver {
        @states[at] is :running and is_up(old @rig, (old @states)[at], at)
      } else {
        Drivers.probe(at) never called
          and Drivers.resume(at) never called
          and Drivers.start(at) never called
          and Drivers.await_ready(at) never called
      }
    }

    if @wake(driver, edit is_seen) is some(reason) { return Obstacle { driver, reason } }
    is_seen[driver] = true
  }

  none
}

// Gives one driver its turn in a thaw, and leaves the others as they are. So it's refused if the
// driver would have to be resumed or started while one of its providers isn't running.
pub fn Freezer.thaw_one(edit self, driver: Size) -> Obstacle? {
  require driver < @states.size

  // **No other driver is touched.** This one gets what it would at its turn in a thaw.
  claim before Drivers.resume(asked) { asked == driver and (old @states)[driver] is :frozen }
  claim before Drivers.start(asked) {
    asked == driver and ((old @states)[driver] is :down or is_found_dead(driver))
  }

  claim before Drivers.await_gone(asked) {
    asked == driver and ((old @states)[driver] is :down or is_found_dead(driver))
  }

  claim before Drivers.end(asked) {
    asked == driver and Drivers.await_ready(driver) returned :not_ready(_, _)
  }

  claim Drivers.stop never called and Drivers.cancel_stop never called

  // **No consumer meets a provider that's frozen, dead or has yet to be ready.**
  claim before Drivers.resume(consumer) { are_providers_up(old self, consumer) }
  claim before Drivers.start(consumer) { are_providers_up(old self, consumer) }

  // Nor does it meet one that died during a wait.
  claim before Drivers.resume(consumer) { have_providers_outlived_waits(old @rig, consumer) }
  claim before Drivers.start(consumer) { have_providers_outlived_waits(old @rig, consumer) }

  // It's only awaited once it has been started, and has gone by the end if it doesn't get ready.
  claim before Drivers.start(_) { Drivers.await_ready never called }
  claim before Drivers.await_ready(asked) {
    has_ready_command(old @rig, asked) and Drivers.start(asked) returned :started(_)
  }

  claim after Drivers.await_ready(asked) returned answer {
    answer is :ready | :not_ready(:signaled, _) or has_gone(asked)
  }

  // It succeeds just if the driver is up. Only a provider keeps it from being tried.
  claim (result is none) == is_up(old @rig, (old @states)[driver], driver)
  claim if result is some(obstacle) {
    obstacle.driver == driver
      and (Drivers.start(driver) called or any provider in 0..@states.size {
        @rig.depends(driver, provider) and @states[provider] is not :running
      })
  }

  claim @rig == old @rig
  claim every at in 0..@states.size { @states[at] == after_thaw(old @rig, (old @states)[at], at) }

  proof providers_come_first(@rig)
  var is_seen = List.filled(@states.size, false)
  Obstacle { driver, reason: try @wake(driver, edit is_seen) }
}

// Resumes the driver if it's frozen, or starts it if it's down. Returns why it isn't running, if it
// isn't. `is_seen` marks the drivers that this command has found running since its latest wait.
fn Freezer.wake(edit self, driver: Size, edit is_seen: List<Bool>) -> Text? {
  proved require driver < @states.size and are_running(@states, is_seen)
  proved require not is_seen[driver]

  // Only this driver is acted on, and only once its providers have been seen.
  claim before Drivers.resume(asked) {
    asked == driver and (old @states)[driver] is :frozen and may_run(old self, old is_seen, driver)
  }

  claim before Drivers.start(asked) {
    asked == driver
      and ((old @states)[driver] is :down or is_found_dead(driver))
      and may_run(old self, old is_seen, driver)
      and Drivers.await_ready never called
  }

  claim before Drivers.await_gone(asked) {
    asked == driver and ((old @states)[driver] is :down or is_found_dead(driver))
  }

  claim before Drivers.await_ready(asked) {
    asked == driver
      and has_ready_command(old @rig, driver)
      and Drivers.start(driver) returned :started(_)
      and Drivers.await_ready never called
  }

  claim before Drivers.end(asked) {
    asked == driver
      and Drivers.start(driver) returned :started(_)
      and Drivers.await_ready(driver) returned :not_ready(_, _)
  }

  claim before Drivers.probe(asked) { asked == driver or (old @rig).depends(driver, asked) }
  claim after Drivers.await_ready(asked) returned answer {
    answer is :ready | :not_ready(:signaled, _) or has_gone(asked)
  }

  claim @rig == old @rig and are_running(@states, is_seen)
  claim every at in 0..@states.size { @states[at] == after_thaw(old @rig, (old @states)[at], at) }
  claim (result is none) == is_up(old @rig, (old @states)[driver], driver)
  claim (result is none) == (@states[driver] is :running)
  claim every at in driver..@states.size { (old is_seen)[at] or not is_seen[at] }
  claim if result is none {
    not is_unready(old @rig, driver)
      and is_looked_at(driver)
      and is_looked_at_since_waits(driver)
      and is_restarted_if_dead(driver)
      and every at in 0..@states.size {
        at == driver
          or (Drivers.probe(at) never returned :dead
            and if is_seen[at] {
              ((old is_seen)[at] or Drivers.probe(at) called) and is_looked_at_since_waits(at)
            } else {
              not (old is_seen)[at] or has_waited()
            })
      }
  } else {
    Drivers.start(driver) called or any provider in 0..driver {
      @rig.depends(driver, provider)
        and @states[provider] is not :running
        and (not (old is_seen)[provider] or has_waited())
    }
  }

  proof providers_come_first(@rig)
  if @states[driver] is :running { @note_death(driver) }
  if @states[driver] is :running { return none }
  if @check_providers(driver, edit is_seen) is some(reason) { return reason }
  if @states[driver] is :frozen { @states[driver] = resume(@rig, driver) }
  if @states[driver] is :running { return none }
  if @start(driver, edit is_seen) is some(reason) { return reason }

  if @rig.drivers[driver].ready is not none {
    is_seen = List.filled(@states.size, false)
    if await_ready(@rig, driver) is some(setback) {
      // After a signal it's left for the shutdown, which ends its consumers first.
      if setback is not :signaled and Drivers.is_alive(driver) { end(@rig, driver) }
      return setback.reason()
    }
  }

  prove is_restarted_if_dead(driver)
  prove has_woken(@rig, driver)
  prove every at in 0..@states.size {
    at == driver
      or (not has_woken(@rig, at) and not is_found_dead(at) and @states[at] == (old @states)[at])
  }

  @states[driver] = :running
  none
}

// Looks at the driver's providers that haven't been seen, and names the first that isn't running.
fn Freezer.check_providers(edit self, driver: Size, edit is_seen: List<Bool>) -> Text? {
  proved require driver < @states.size and are_running(@states, is_seen)
  claim has_checked(old self, self, old is_seen, is_seen, driver)
  claim if result is none {
    Drivers.probe never returned :dead and every provider in 0..driver {
      if @rig.depends(driver, provider) { is_seen[provider] }
    }
  } else {
    any provider in 0..driver {
      @rig.depends(driver, provider)
        and not (old is_seen)[provider]
        and @states[provider] is not :running
    }
  }

  for provider in 0..driver {
    invariant has_checked(old self, self, old is_seen, is_seen, driver)
    invariant Drivers.probe never returned :dead
    invariant every at in 0..provider {
      if @rig.depends(driver, at) { is_seen[at] }
    }

    name = @rig.drivers[provider].name
    if is_seen[provider] or not @rig.drivers[driver].needs.has(name) { continue }
    @note_death(provider)
    if @states[provider] is not :running {
      return "needs {name}, which is {@states[provider].name}"
    }

    is_seen[provider] = true
  }

  none
}

spec fn may_run(before: Freezer, was_seen: [Bool], consumer: Size) -> Bool {
  every provider in 0..before.states.size {
    provider == consumer
      or (Drivers.probe(provider) never returned :dead
        and if before.rig.depends(consumer, provider) {
          before.states[provider] is :running
            and provider < was_seen.size
            and (was_seen[provider] or Drivers.probe(provider) called)
            and is_looked_at_since_waits(provider)
        })
  }
}

spec fn has_waited() -> Bool { Drivers.await_ready called or Drivers.await_gone called }

spec fn are_running(states: [State], is_seen: [Bool]) -> Bool {
  is_seen.size == states.size and every driver in 0..states.size {
    if is_seen[driver] { states[driver] is :running }
  }
}

// Only the driver's providers have been looked at, and only what that showed has changed.
spec fn has_checked(
  before: Freezer,
  after: Freezer,
  was_seen: [Bool],
  is_seen: [Bool],
  driver: Size,
) -> Bool {
  after.rig == before.rig
    and was_seen.size == is_seen.size
    and are_running(after.states, is_seen)
    and every at in 0..after.states.size {
      after.states[at] == (if Drivers.probe(at) returned :dead { :down } else { before.states[at] })
        and (Drivers.probe(at) never called or (at < driver and before.rig.depends(driver, at)))
        and (if is_seen[at] { was_seen[at] or Drivers.probe(at) called } else { not was_seen[at] })
    }
}

// Marks a driver as down if it has died, even if its exit has yet to be reported.
fn Freezer.note_death(edit self, driver: Size) {
  if @states[driver] is not :down and has_died(@rig, driver) { @states[driver] = :down }
}

spec fn has_lost_provider(freezer: Freezer, consumer: Size) -> Bool {
  has_waited() and any provider in 0..freezer.states.size {
    freezer.rig.depends(consumer, provider) and Drivers.probe(provider) returned :dead
  }
}

spec fn is_found_dead(driver: Size) -> Bool {
  Drivers.resume(driver) returned :dead or Drivers.probe(driver) returned :dead
}

spec fn are_providers_ready(rig: Rig, consumer: Size) -> Bool {
  every provider in 0..rig.drivers.size {
    if rig.depends(consumer, provider) { not is_unready(rig, provider) }
  }
}

spec fn are_providers_up(before: Freezer, consumer: Size) -> Bool {
  every provider in 0..before.states.size {
    if before.rig.depends(consumer, provider) {
      is_up(before.rig, before.states[provider], provider)
    }
  }
}

spec fn have_providers_outlived_waits(rig: Rig, consumer: Size) -> Bool {
  every provider in 0..rig.drivers.size {
    if rig.depends(consumer, provider) {
      is_looked_at_since_waits(provider) and is_restarted_if_dead(provider)
    }
  }
}

// A wait for the driver's own readiness ends with a look at it.
spec fn is_looked_at_since_waits(driver: Size) -> Bool {
  after Drivers.await_ready(awaited) returned _ { awaited == driver or is_looked_at(driver) }
    and after Drivers.await_gone(_) returned _ { is_looked_at(driver) }
}

spec fn is_looked_at(driver: Size) -> Bool {
  Drivers.probe(driver) called or Drivers.resume(driver) called or Drivers.start(driver) called
}

// Each time that a probe has found the driver dead, it has been started afterward.
spec fn is_restarted_if_dead(driver: Size) -> Bool {
  after Drivers.probe(probed) returned :dead { probed != driver or Drivers.start(driver) called }
}

spec fn is_unready(rig: Rig, driver: Size) -> Bool {
  has_ready_command(rig, driver)
    and Drivers.start(driver) called
    and not (Drivers.await_ready(driver) returned :ready)
}

spec fn after_thaw(rig: Rig, before: State, driver: Size) -> State {
  if has_woken(rig, driver) and is_restarted_if_dead(driver) {
    :running
  } else if is_found_dead(driver) {
    :down
  } else {
    before
  }
}

// Ends a frozen driver, so that the next thaw starts whatever build is then on the disk. Returns
// false if it's running, since its consumers may be too.
pub fn Freezer.swap(edit self, driver: Size) -> Bool {
  require driver < @states.size
  claim before Drivers.end(ended) { ended == driver and (old @states)[driver] is :frozen }
  claim result == ((old @states)[driver] is not :running)
  claim every at in 0..@states.size {
    @states[at] == if result and at == driver { :down } else { (old @states)[at] }
  }

  if @states[driver] is :running { return false }
  if @states[driver] is :frozen { end(@rig, driver) }
  @states[driver] = :down
  true
}

// Ends every driver, consumers first.
pub fn Freezer.shut_down(edit self) {
  // A provider is only ended once its consumers have gone, and in the end they all have.
  claim before Drivers.end(provider) {
    every consumer in 0..(old @states).size {
      if (old @rig).depends(consumer, provider) { has_gone(consumer) }
    }
  }

  claim every driver in 0..@states.size { has_gone(driver) }
  claim Drivers.resume never called
    and Drivers.cancel_stop never called
    and Drivers.start never called

  proof providers_come_first(@rig)
  for driver in reverse 0..@states.size {
    if Drivers.is_alive(driver) { end(@rig, driver) }
    @states[driver] = :down
  }
}

// Marks the drivers that have exited as down.
pub fn Freezer.note_exits(edit self) {
  claim every driver in 0..@states.size {
    @states[driver]
      == if Drivers.is_alive(driver) returned false { :down } else { (old @states)[driver] }
  }

  for driver in 0..@states.size {
    if not Drivers.is_alive(driver) { @states[driver] = :down }
  }
}

const interrupted = "the attempt was interrupted"

type StopOutcome = frozen | dead | unconfirmed(reason: Text)

fn stop(rig: Rig, driver: Size) -> StopOutcome {
  // **The log is complete.** Here and below, a request is logged first, and then its true result.
  claim before Drivers.stop(asked) { is_logged(:stopping, asked) }
  claim after Drivers.stop(asked) returned answer {
    match answer {
      :stopped => is_logged(:stopped, asked)
      :dead => is_logged(:found_dead, asked)
      :too_slow | :timed_out => is_logged(:timed_out, asked)
      :failed(_) | :canceled | :malformed => is_logged(:stop_failed, asked)
    }
  }

  claim log.calls.size == 2

  log(rig, :stopping, driver)
  cause: Text = match Drivers.stop(driver) {
    :stopped => {
      log(rig, :stopped, driver)
      return :frozen
    }
    :dead => {
      log(rig, :found_dead, driver)
      return :dead
    }
    :too_slow | :timed_out => {
      log(rig, :timed_out, driver)
      return :unconfirmed("didn't stop in time")
    }
    :failed(reason) => reason
    :canceled | :malformed => interrupted
  }

  log(rig, :stop_failed, driver, cause)
  :unconfirmed("can't be stopped: {cause}")
}

// Returns why the driver no longer counts as stopped, or none if it does.
fn recheck(rig: Rig, driver: Size) -> Text? {
  claim after Drivers.recheck(asked) returned answer {
    match answer {
      :still => true
      :running => is_logged(:found_running, asked)
      else => is_logged(:stop_failed, asked)
    }
  }

  cause: Text = match Drivers.recheck(driver) {
    :still => return none
    :running => {
      log(rig, :found_running, driver)
      return "was resumed by something else"
    }
    :failed(reason) => reason
    :timed_out | :canceled | :malformed => interrupted
  }

  log(rig, :stop_failed, driver, cause)
  "can't be checked: {cause}"
}

// Returns false if the kernel can't be asked, since a thaw has to work with no descriptor free.
fn has_died(rig: Rig, driver: Size) -> Bool {
  claim after Drivers.probe(asked) returned :dead { is_logged(:found_dead, asked) }

  if Drivers.probe(driver) is not :dead { return false }
  log(rig, :found_dead, driver)
  true
}

// Returns the driver's new state.
fn resume(rig: Rig, driver: Size) -> State {
  claim before Drivers.resume(asked) { is_logged(:resuming, asked) }
  claim after Drivers.resume(asked) returned answer {
    if answer is :resumed { is_logged(:resumed, asked) } else { is_logged(:found_dead, asked) }
  }

  claim log.calls.size == 2

  log(rig, :resuming, driver)
  match Drivers.resume(driver) {
    :resumed => {
      log(rig, :resumed, driver)
      :running
    }
    :dead => {
      log(rig, :found_dead, driver)
      :down
    }
    :timed_out | :canceled | :malformed => panic("nothing interrupts the resuming of a driver")
  }
}

// Starts the driver once its old processes have gone. Returns why it didn't, or none if it did.
fn Freezer.start(edit self, driver: Size, edit is_seen: List<Bool>) -> Text? {
  proved require driver < @states.size and are_running(@states, is_seen)
  claim before Drivers.start(asked) {
    Drivers.is_alive(asked) returned false or Drivers.await_gone(asked) returned :gone
  }

  claim before Drivers.await_gone(asked) { is_logged(:starting, asked) }
  claim before Drivers.start(asked) { is_logged(:starting, asked) }
  claim after Drivers.start(asked) returned answer {
    if answer is :started(_) { is_logged(:started, asked) } else { is_logged(:start_failed, asked) }
  }

  claim Drivers.start called or is_logged(:start_failed, driver)
  claim log(_, _, driver).calls.size == 2

  log(@rig, :starting, driver)
  if Drivers.is_alive(driver) {
    if Drivers.await_gone(driver) is not :gone { panic("nothing cancels the wait for a driver") }
    is_seen = List.filled(@states.size, false)
    if @check_providers(driver, edit is_seen) is some(reason) {
      log(@rig, :start_failed, driver, "it {reason}")
      return reason
    }
  }

  cause: Text = match Drivers.start(driver) {
    :started(pid) => {
      log(@rig, :started, driver, "pid {pid}")
      return none
    }
    :failed(reason) => reason
    :timed_out | :canceled | :malformed => interrupted
  }

  log(@rig, :start_failed, driver, cause)
  "can't be started: {cause}"
}

// Returns why the driver didn't get ready, or none if it did.
fn await_ready(rig: Rig, driver: Size) -> Setback? {
  claim before Drivers.await_ready(asked) { is_logged(:awaiting, asked) }
  claim after Drivers.await_ready(asked) returned answer {
    if answer is :ready { is_logged(:ready, asked) } else { is_logged(:not_ready, asked) }
  }

  claim log.calls.size == 2

  log(rig, :awaiting, driver)
  match Drivers.await_ready(driver) {
    :ready => {
      log(rig, :ready, driver)
      none
    }
    :not_ready(setback, last_try) => {
      log(rig, :not_ready, driver, "it {setback.reason()}, and {last_try}")
      setback
    }
    :timed_out | :canceled | :malformed => panic("nothing cancels the wait for a driver")
  }
}

fn cancel_stop(rig: Rig, driver: Size) {
  claim after Drivers.cancel_stop(asked) returned _ { is_logged(:stop_canceled, asked) }

  if Drivers.cancel_stop(driver) is not :done { panic("nothing interrupts a rollback") }
  log(rig, :stop_canceled, driver)
}

// Its result is the exit, which the provider of Drivers logs.
fn end(rig: Rig, driver: Size) {
  claim before Drivers.end(asked) { is_logged(:ending, asked) }

  log(rig, :ending, driver)
  if Drivers.end(driver) is not :ended { panic("nothing interrupts the ending of a driver") }
}

spec fn is_logged(event: Event, driver: Size) -> Bool { log(_, event, driver) called }

fn log(rig: Rig, event: Event, driver: Size, detail: Str? = none) {
  events.log(event, rig.drivers[driver].name, detail)
}
