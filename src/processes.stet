// Provides Drivers with real child processes.
import children { Children }
import exec
import io
import net
import tasks
import ./attempt { Attempt, Ending, describe }
import ./events
import ./freezer { Drivers, Setback }
import ./interrupt { Interrupt }
import ./process_group { ProcessGroup }
import ./process_tree { Pid, ProcessTree }
import ./rig { Rig }

pub type Processes {
  rig: Rig,
  timeout: Duration,   // How long a driver has to stop, or to exit after SIGTERM.
  output: net.ConnId,  // Where the drivers print.
  interrupt: Interrupt,
  consumers: Map<Text, List<Size>>,  // This is by the provider's name.
  children: Children<Size>,
  trees: Map<Size, ProcessTree> = Map(),
  groups: Map<Size, ProcessGroup> = Map(),  // A driver is alive until its group has gone.

  // A killed watcher looks just like a killed driver, but leaves the group behind. So an exit by a
  // signal waits here, with its cause, until the group has been cleared.
  uncleared: Map<Size, Text> = Map(),
}

pub fn Processes.new(
  take rig: Rig,
  timeout: Duration,
  output: net.ConnId,
  interrupt: Interrupt,
) -> Processes {
  var consumers = Map<Text, List<Size>>()
  for consumer, driver in rig.drivers {
    for provider in driver.needs { consumers.get_or_insert(provider, []).push(consumer) }
  }

  // The drivers are sent no input, so they need no room to queue it.
  Processes { rig, timeout, output, interrupt, consumers, children: Children<Size>.new(0) }
}

// Only its parent is told when a process stops, so /proc is polled, with pauses that double.
const first_pause = 100us
const longest_pause = 20ms

pub Processes is Drivers {
  fn let_die(edit self, driver: Size) -> Drivers.let_die {
    claim if result is :gone { not @groups.has(driver) }

    // Once its own process has gone, the watcher kills the rest without asking them to exit.
    while @trees.get(driver) is some(tree) and not tasks.is_canceled() {
      tree.let_die() catch _ {}  // It's tried again.
      @watch(longest_pause)

      // The handler of another signal may have run first, and blocked or ignored the fatal one.
      if @look_at(driver) is :present { return :survived }
    }

    if @wait_until_gone(driver) { :gone } else { :canceled }
  }

  fn start(edit self, driver: Size) -> Drivers.start {
    claim before exec.start(_, _) { not (old @groups).has(driver) }

    if @groups.has(driver) {
      panic("a driver is only started once its old processes have gone")
    }

    run = @rig.drivers[driver].run
    child = process_group.launch(run, output: :conn(@output), error: :inherit) catch e {
      return :failed(e.reason)
    }

    pid = Exec.pid(child)
    leader = Pid.of(pid) else panic("a child has a pid until it's waited for")
    (group, found) = (ProcessGroup.of(leader), ProcessTree.of(leader)) catch e {
      return :failed(e.unquoted())
    }

    @groups[driver] = group
    if found is some(tree) { @trees[driver] = tree }

    // With a grace period, one that had used the terminal would be woken, even in a frozen rig.
    if not @children.add(driver, :started(child), stop: exec.StopOptions { grace: 0s }) {
      panic("the driver's last process has been reaped")
    }

    :started(pid)
  }

  fn await_ready(edit self, driver: Size) -> Drivers.await_ready {
    // **Ready means that the last try passed,** and that the driver was alive once it had gone.
    claim if result is :ready {
      last Attempt.finish returned :exited(0)
        and last Processes.look_at(_, driver) returned :present
    }

    claim if result is :ready {
      after Attempt.finish(_) returned _ { Processes.look_at(_, driver) called }
    }

    claim if result is :ready { last Interrupt.has_come returned false }

    // Tries come one at a time, and each that has started is finished.
    claim before Attempt.start(_) { Attempt.finish.calls.size == Attempt.start.calls.size }
    claim Attempt.start failed _ or Attempt.finish.calls.size == Attempt.start.calls.size

    // No pause is longer than 100 ms.
    claim before Processes.watch(_, wait) { wait <= 100ms }

    command = copy @rig.drivers[driver].ready else panic("only a driver that has one is awaited")
    deadline = Clock.monotonic() + @rig.drivers[driver].time_to_get_ready()
    var setback = @find_setback(driver, deadline), last: Ending? = none, previous: Ending? = none
    loop {
      if setback is some(found) { return :not_ready(found, describe(last, previous)) }
      current = Attempt.start(command) catch e {
        return :not_ready(:unstartable(e.reason), describe(last, previous))
      }

      while setback is none and not current.wait(next_look(deadline)) {
        @watch(0s)
        setback = @find_setback(driver, deadline)
      }

      previous = last
      last = current.finish()
      if setback is not none { continue }
      has_passed = last is some(:exited(0)) and @look_at(driver) is :present
      if has_passed and not @interrupt.has_come() { return :ready }
      @watch(next_look(deadline))
      setback = @find_setback(driver, deadline)
    }
  }

  fn stop(edit self, driver: Size) -> Drivers.stop {
    claim last Processes.halt(_, driver) returned answer and answer == result

    // A consumer's watcher may have been killed since it stopped, and the kernel then wakes what's
    // left. Only those are asked, as after a stop `watch` takes time in proportion to the rig.
    for consumer in copy @consumers.get(@rig.drivers[driver].name) else [] {
      if @children.child(consumer) is some(child) and Exec.has_ended(child) { @finish(consumer) }
    }

    @halt(driver)
  }

  fn cancel_stop(edit self, driver: Size) -> Drivers.cancel_stop {
    claim (ProcessTree.release called) == (old @trees).has(driver)

    if edit @trees.get(driver) is some(tree) { _ = tree.release() }
    :done
  }

  fn recheck(edit self, driver: Size) -> Drivers.recheck {
    claim if result is :still {
      not @groups.has(driver) or ProcessTree.is_still returned true
    }

    // One look isn't enough, since a stopped process shows as running while it's being killed, or
    // while a debugger passes SIGSTOP on to it.
    deadline = Clock.monotonic() + @timeout
    while @groups.has(driver) {
      time_left = deadline - Clock.monotonic()
      tree: read ProcessTree? = @trees.get(driver)
      {
        if tree?.is_still() == true { return :still }
        if time_left <= 0s {
          return if tree?.has_died() == false { :running } else { :failed("it has yet to go") }
        }

        if tree is some(found) { found.let_die() }
      } catch e {
        return :failed(e.unquoted())
      }

      if not pause_for(min(longest_pause, time_left)) { return :canceled }
      @watch(0s)
    }

    :still
  }

  fn resume(edit self, driver: Size) -> Drivers.resume {
    // **A provider that has died doesn't count as resumed,** even if it can still be signaled.
    claim (result is :resumed)
      == (ProcessTree.release returned true and not (ProcessTree.has_died returned true))
    claim before ProcessTree.release(_) { ProcessTree.has_died called }
    claim (ProcessTree.release called) == (old @trees).has(driver)

    edit tree = @trees.get(driver) else return :dead
    has_died = tree.has_died() catch _ { false }  // A rollback has to work without /proc.
    if tree.release() and not has_died { :resumed } else { :dead }
  }

  fn end(edit self, driver: Size) -> Drivers.end {
    claim if result is :ended { not @groups.has(driver) }

    @finish(driver)
    if @wait_until_gone(driver) { :ended } else { :canceled }
  }

  fn has_processes(self, driver: Size) -> Bool { @groups.has(driver) }

  fn probe(self, driver: Size) -> Drivers.probe {
    claim (result is :present) == (ProcessTree.has_died returned false)
    claim (result is :unknown) == (ProcessTree.has_died failed _)

    @look_at(driver)
  }
}

fn Processes.look_at(self, driver: Size) -> Drivers.probe {
  tree = @trees.get(driver) else return :dead
  if (tree.has_died() catch _ { return :unknown }) { :dead } else { :present }
}

// Returns why it's no use waiting any longer for the driver to be ready, if that's so.
fn Processes.find_setback(self, driver: Size, deadline: MonotonicTime) -> Setback? {
  if @interrupt.has_come() { return :signaled }
  if @look_at(driver) is :dead { return :exited }
  if Clock.monotonic() >= deadline { :too_slow } else { none }
}

// A driver that has been killed is dead before its exit is reported, so a wait polls for that.
fn next_look(deadline: MonotonicTime) -> Duration {
  min(longest_pause, deadline - Clock.monotonic())
}

fn Processes.halt(edit self, driver: Size) -> Drivers.stop {
  // **Only the kernel confirms a stop,** and an error is never taken for an answer.
  claim (result is :stopped) == (ProcessTree.advance_stop returned :stopped)
  claim (result is :failed(_)) == (ProcessTree.advance_stop failed _)
  claim if result is :dead {
    not @groups.has(driver)
      and ((old self).has_exited(driver) or ProcessTree.advance_stop returned :dead)
  }

  // **The timeout.** No pause reaches past it, and a driver is only too slow once it has passed.
  claim before pause_for(time) {
    time_to_spare(old @timeout) is some(spare) and spare > 0s and time <= spare
  }

  claim if result is :too_slow { time_to_spare(old @timeout) is some(spare) and spare <= 0s }

  deadline = Clock.monotonic() + @timeout
  var pause = first_pause
  while @groups.has(driver) {
    invariant if @has_exited(driver) {
      (old self).has_exited(driver) or ProcessTree.advance_stop returned :dead
    }

    // The clock is read first, so that there's always one last look after the deadline.
    time_left = deadline - Clock.monotonic()

    // Nothing is signaled while there's something left of a driver that may be a consumer.
    if not @uncleared.any((other, _) => other >= driver) {
      match (@advance_stop(driver) catch e { return :failed(e.unquoted()) }) {
        :stopped => return :stopped
        :stopping => {}
        :dead => {
          @finish(driver)
          if tasks.is_canceled() { return :canceled }
          continue
        }
      }
    }

    if time_left <= 0s { return :too_slow }

    // `watch` would do, but after a stop it takes time in proportion to the size of the rig.
    if not pause_for(min(pause, time_left)) { return :canceled }
    pause = min(pause * 2, longest_pause)
    @clear_groups()
  }

  :dead
}

spec fn Processes.has_exited(self, driver: Size) -> Bool {
  not @groups.has(driver) or not @trees.has(driver) or @uncleared.has(driver)
}

fn Processes.advance_stop(edit self, driver: Size) -> process_tree.Progress {
  edit tree = @trees.get(driver) else return :dead
  progress = tree.advance_stop()

  // With no watcher, nothing will kill a process that has left the group, so it isn't kept stopped.
  if progress is :dead and not is_watched(tree) { _ = tree.release() }
  progress
}

fn is_watched(tree: ProcessTree) -> Bool {
  tree.is_watched() catch _ { true }
}

// Returns false if it was interrupted. Claims can name this function, but not `tasks.sleep`.
fn pause_for(time: Duration) -> Bool { tasks.sleep(time) is :woke }

// What the latest reading of the clock leaves of a timeout that began at the first.
spec fn time_to_spare(timeout: Duration) -> Duration? {
  if Clock.monotonic.calls.first()?.result is some(began) and last Clock.monotonic returned now {
    began + timeout - now
  } else {
    none
  }
}

// Ends the driver's processes, if it has any, and waits for its watcher to go.
fn Processes.finish(edit self, driver: Size) {
  if edit @trees.get(driver) is some(tree) and is_watched(tree) {
    tree.kill_held() catch _ {
      // The watcher kills the rest once the driver's own process has gone.
      if @children.child(driver) is some(child) { _ = Exec.signal(child, :kill, group: true) }
    }
  }

  if @children.child(driver) is some(child) {
    _ = Exec.signal(child, :term, group: true)
    _ = Exec.signal(child, :cont, group: true)                // Someone may have paused it.
    @children.set_time_limit(driver, min(@timeout, forever))  // It panics on a far longer one.
  }

  while @children.has(driver) and not tasks.is_canceled() { @watch(forever) }
}

// Waits for as long as it takes. Returns false if it was interrupted.
fn Processes.wait_until_gone(edit self, driver: Size) -> Bool {
  claim result == not @groups.has(driver)

  while @groups.has(driver) and not tasks.is_canceled() { @watch(forever) }
  not @groups.has(driver)
}

// Waits at most this long for a driver to exit, and logs those that have gone.
pub fn Processes.watch(edit self, wait: Duration) {
  limit = if @uncleared.is_empty() { wait } else { min(wait, longest_pause) }
  tasks.limit_waits(limit, () => @children.wait())
  while @children.next() is some(event) {
    :exited(driver, result) = event else panic("a driver has no pipes")
    @trees.swap_remove(driver)
    match (result.status, result.stop_result) {
      // std/children kills a child that the terminal has stopped, since it could never go on.
      (:needs_terminal, _) => {
        cause = "ended because it used the terminal"
        io.print_error("freezer: {@rig.drivers[driver].name} was {cause}")
        @uncleared[driver] = cause
      }
      (:exited(code), _) | (_, some(:exited(code))) => @note_gone(driver, "exit code {code}")
      (:killed(signal), _) | (_, some(:killed(signal))) => @uncleared[driver] = "signal {signal}"
      else => @note_gone(driver, "its exit wasn't seen")
    }
  }

  @clear_groups()
}

fn Processes.clear_groups(edit self) {
  claim every driver: Size {
    if @has_exited(driver) { (old self).has_exited(driver) }
  }

  // A command's arrival cancels `watch`, which mustn't keep /proc from being read.
  groups = @uncleared.map((driver, _) => @groups[driver])
  occupied = tasks.uncanceled(forever, () => process_group.clear(groups))
  for driver, cause in copy @uncleared {
    if not occupied.has(@groups[driver].id) { @note_gone(driver, cause) }
  }
}

fn Processes.note_gone(edit self, driver: Size, cause: Str) {
  @groups.swap_remove(driver)
  @uncleared.swap_remove(driver)
  events.log(:exited, @rig.drivers[driver].name, cause)
}

pub fn Processes.pid(self, driver: Size) -> Int? { @groups.get(driver)?.id }
