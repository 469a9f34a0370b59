// Provides Drivers with real child processes.
import exec
import net
import tasks
import ./attempt { Attempt, Ending, describe }
import ./freezer { Drivers, Setback }
import ./interrupt { Interrupt }
import ./lives { Lives }
import ./process_tree { Progress, ProcessTree }
import ./rig { Rig }

pub type Processes {
  rig: Rig,
  timeout: Duration,   // How long a driver has to stop, or to exit after SIGTERM.
  output: net.ConnId,  // Where the drivers print.
  interrupt: Interrupt,
  consumers: Map<Text, List<Size>>,  // This is by the provider's name.
  lives: Lives,
}

pub fn Processes.new(
  take rig: Rig,
  timeout: Duration,
  output: net.ConnId,
  interrupt: Interrupt,
) -> Processes {
  var consumers = Map<Text, List<Size>>()
  for consumer, driver in rig.drivers {
    for provider in driver.needs { consumers.get_or_insert(provider, []).push(consumer) }
  }

  lives = Lives.new(rig.drivers.map(driver => driver.name))
  Processes { rig, timeout, output, interrupt, consumers, lives }
}

// Only its parent is told when a process stops, so /proc is polled, with pauses that double.
const first_pause = 100us
const longest_pause = 20ms

pub Processes is Drivers {
  fn let_die(edit self, driver: Size) -> Drivers.let_die {
    claim if result is :gone { @lives.has_gone(driver) }

    // Once its own process has gone, the watcher kills the rest without asking them to exit.
    while @lives.tree(driver) is some(tree) and not tasks.is_canceled() {
      tree.resume_to_die() catch _ {}  // It's tried again.
      @watch(longest_pause)

      // The handler of another signal may have run first, and blocked or ignored the fatal one.
      if @look_at(driver) is :present { return :survived }
    }

    if @lives.wait_until_gone(driver) { :gone } else { :canceled }
  }

  fn start(edit self, driver: Size) -> Drivers.start {
    claim before exec.start(_, _) { (old @lives).has_gone(driver) }

    pid = @lives.start(driver, @rig.drivers[driver].run, @output) catch e {
      return :failed(e.reason)
    }

    :started(pid)
  }

  fn await_ready(edit self, driver: Size) -> Drivers.await_ready {
    // **Ready means that the last try passed,** and that the driver was alive once it had gone.
    claim if result is :ready {
      last Attempt.finish returned :exited(0)
        and last Processes.look_at(_, driver) returned :present
    }

    claim if result is :ready {
      after Attempt.finish(_) returned _ { Processes.look_at(_, driver) called }
    }

    claim if result is :ready { last Interrupt.has_come returned false }

    // Tries come one at a time, and each that has started is finished.
    claim before Attempt.start(_) { Attempt.finish.calls.size == Attempt.start.calls.size }
    claim Attempt.start failed _ or Attempt.finish.calls.size == Attempt.start.calls.size

    // No pause is longer than 100 ms.
    claim before Lives.watch(_, wait) { wait <= 100ms }

    command = copy @rig.drivers[driver].ready else panic("only a driver that has one is awaited")
    deadline = Clock.monotonic() + @rig.drivers[driver].time_to_get_ready()
    var setback = @find_setback(driver, deadline), last: Ending? = none, previous: Ending? = none
    loop {
      if setback is some(found) { return :not_ready(found, describe(last, previous)) }
      current = Attempt.start(command) catch e {
        return :not_ready(:unstartable(e.reason), describe(last, previous))
      }

      while setback is none and not current.wait(next_look(deadline)) {
        @watch(0s)
        setback = @find_setback(driver, deadline)
      }

      previous = last
      last = current.finish()
      if setback is not none { continue }
      has_passed = last is some(:exited(0)) and @look_at(driver) is :present
      if has_passed and not @interrupt.has_come() { return :ready }
      @watch(next_look(deadline))
      setback = @find_setback(driver, deadline)
    }
  }

  fn stop(edit self, driver: Size) -> Drivers.stop {
    claim last Processes.poll_until_stopped(_, driver) returned answer and answer == result

    // A consumer's watcher may have been killed since it stopped, and the kernel then wakes what's
    // left. Only those are asked, as after a stop `watch` takes time in proportion to the rig.
    for consumer in copy @consumers.get(@rig.drivers[driver].name) else [] {
      if @lives.child(consumer) is some(child) and Exec.has_ended(child) {
        @lives.end_tree(consumer, @timeout)
      }
    }

    @poll_until_stopped(driver)
  }

  fn cancel_stop(edit self, driver: Size) -> Drivers.cancel_stop {
    claim (ProcessTree.release called) == (old @lives).has_tree(driver)

    if edit @lives.tree(driver) is some(tree) { _ = tree.release() }
    :done
  }

  fn recheck(edit self, driver: Size) -> Drivers.recheck {
    claim if result is :still {
      @lives.has_gone(driver) or ProcessTree.is_still returned true
    }

    // One look isn't enough, since a stopped process shows as running while it's being killed, or
    // while a debugger passes SIGSTOP on to it.
    deadline = Clock.monotonic() + @timeout
    while @lives.has_processes(driver) {
      time_left = deadline - Clock.monotonic()
      tree: read ProcessTree? = @lives.tree(driver)
      {
        if tree?.is_still() == true { return :still }
        if time_left <= 0s {
          return if tree?.has_died() == false { :running } else { :failed("it has yet to go") }
        }

        if tree is some(found) { found.resume_to_die() }
      } catch e {
        return :failed(e.unquoted())
      }

      if not pause_for(min(longest_pause, time_left)) { return :canceled }
      @watch(0s)
    }

    :still
  }

  fn resume(edit self, driver: Size) -> Drivers.resume {
    // **A provider that has died doesn't count as resumed,** even if it can still be signaled.
    claim (result is :resumed)
      == (ProcessTree.release returned true and not (ProcessTree.has_died returned true))
    claim before ProcessTree.release(_) { ProcessTree.has_died called }
    claim (ProcessTree.release called) == (old @lives).has_tree(driver)

    edit tree = @lives.tree(driver) else return :dead
    has_died = tree.has_died() catch _ { false }  // A rollback has to work without /proc.
    if tree.release() and not has_died { :resumed } else { :dead }
  }

  fn end(edit self, driver: Size) -> Drivers.end {
    claim if result is :ended { @lives.has_gone(driver) }

    @lives.end_tree(driver, @timeout)
    if @lives.wait_until_gone(driver) { :ended } else { :canceled }
  }

  fn has_processes(self, driver: Size) -> Bool { @lives.has_processes(driver) }

  fn probe(self, driver: Size) -> Drivers.probe {
    claim (result is :present) == (ProcessTree.has_died returned false)
    claim (result is :unknown) == (ProcessTree.has_died failed _)

    @look_at(driver)
  }
}

fn Processes.look_at(self, driver: Size) -> Drivers.probe {
  tree = @lives.tree(driver) else return :dead
  if (tree.has_died() catch _ { return :unknown }) { :dead } else { :present }
}

// Returns why it's no use waiting any longer for the driver to be ready, if that's so.
fn Processes.find_setback(self, driver: Size, deadline: MonotonicTime) -> Setback? {
  if @interrupt.has_come() { return :signaled }
  if @look_at(driver) is :dead { return :exited }
  if Clock.monotonic() >= deadline { :too_slow } else { none }
}

// A driver that has been killed is dead before its exit is reported, so a wait polls for that.
fn next_look(deadline: MonotonicTime) -> Duration {
  min(longest_pause, deadline - Clock.monotonic())
}

// Signals the driver and looks at it in turn, until it has stopped or gone, or the timeout passes.
fn Processes.poll_until_stopped(edit self, driver: Size) -> Drivers.stop {
  // **Only the kernel confirms a stop,** and an error is never taken for an answer.
  claim (result is :stopped) == (ProcessTree.advance_stop returned :stopped)
  claim (result is :failed(_)) == (ProcessTree.advance_stop failed _)
  claim if result is :dead {
    @lives.has_gone(driver)
      and (not (old @lives).has_tree(driver) or ProcessTree.advance_stop returned :dead)
  }

  // **The timeout.** No pause reaches past it, and a driver is only too slow once it has passed.
  claim before pause_for(time) {
    time_to_spare(old @timeout) is some(spare) and spare > 0s and time <= spare
  }

  claim if result is :too_slow { time_to_spare(old @timeout) is some(spare) and spare <= 0s }

  deadline = Clock.monotonic() + @timeout
  var pause = first_pause
  while @lives.has_processes(driver) {
    invariant if not @lives.has_tree(driver) {
      not (old @lives).has_tree(driver) or ProcessTree.advance_stop returned :dead
    }

    // The clock is read first, so that there's always one last look after the deadline.
    time_left = deadline - Clock.monotonic()

    // Nothing is signaled while there's something left of a driver that may be a consumer.
    if not @lives.has_remains_at_or_after(driver) {
      progress: Progress = if edit @lives.tree(driver) is some(tree) {
        tree.advance_stop() catch e { return :failed(e.unquoted()) }
      } else {
        :dead
      }

      match progress {
        :stopped => return :stopped
        :stopping => {}
        :dead => {
          @end_dead_tree(driver)
          if tasks.is_canceled() { return :canceled }
          continue
        }
      }
    }

    if time_left <= 0s { return :too_slow }

    // `watch` would do, but after a stop it takes time in proportion to the size of the rig.
    if not pause_for(min(pause, time_left)) { return :canceled }
    pause = min(pause * 2, longest_pause)
    @lives.clear_remains()
  }

  :dead
}

fn Processes.end_dead_tree(edit self, driver: Size) {
  // With no watcher, nothing will kill a process that has left the group, so it isn't kept stopped.
  if edit @lives.tree(driver) is some(tree) and not tree.seems_watched() { _ = tree.release() }
  @lives.end_tree(driver, @timeout)
}

// Returns false if it was interrupted. Claims can name this function, but not `tasks.sleep`.
fn pause_for(time: Duration) -> Bool { tasks.sleep(time) is :woke }

// What the latest reading of the clock leaves of a timeout that began at the first.
spec fn time_to_spare(timeout: Duration) -> Duration? {
  if Clock.monotonic.calls.first()?.result is some(began) and last Clock.monotonic returned now {
    began + timeout - now
  } else {
    none
  }
}

// Waits at most this long for a driver to exit, and logs those that have gone.
pub fn Processes.watch(edit self, wait: Duration) { @lives.watch(wait) }

pub fn Processes.pid(self, driver: Size) -> Int? { @lives.pid(driver) }
