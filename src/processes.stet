// Provides Drivers with real child processes.
import children { Children }
import exec
import net
import tasks
import ./events
import ./freezer { Drivers }
import ./process_tree { Pid, ProcessTree }
import ./rig { Rig }

pub type Processes {
  rig: Rig,
  timeout: Duration,   // How long a driver has to stop, or to exit after SIGTERM.
  output: net.ConnId,  // Where the drivers print.
  children: Children<Size>,
  trees: Map<Size, ProcessTree> = Map(),
}

pub fn Processes.new(take rig: Rig, timeout: Duration, output: net.ConnId) -> Processes {
  // The drivers are sent no input, so they need no room to queue it.
  Processes { rig, timeout, output, children: Children<Size>.new(0) }
}

// Only its parent is told when a process stops, so /proc is polled, with pauses that double.
const first_pause = 100us
const longest_pause = 20ms

pub Processes is Drivers {
  fn start(edit self, driver: Size) -> Drivers.start {
    // The old processes go first, however long they take. The driver has died, so its watcher kills
    // the rest, and a SIGTERM would only give them time to run on.
    while @children.has(driver) {
      if tasks.is_canceled() { return :canceled }
      @watch(forever)
    }

    run = @rig.drivers[driver].run
    options = exec.Start { output: :conn(@output), error: :inherit, group: :tree(0s) }
    child = match exec.start(exec.any_program(run[0], run[1..]), options) {
      :started(started) => started
      :not_runnable => return :failed("{run[0]}: it isn't a program")
      :failed(reason) => return :failed("{run[0]}: {reason}")
    }

    pid = Exec.pid(child)
    if Pid.of(pid) is some(leader) {
      found = ProcessTree.of(leader) catch e { return :failed(e.unquoted()) }
      if found is some(tree) { @trees[driver] = tree }
    }

    if not @children.add(driver, :started(child), stop: exec.StopOptions { grace: @timeout }) {
      panic("the driver's last process has been reaped")
    }

    :started(pid)
  }

  fn stop(edit self, driver: Size) -> Drivers.stop {
    // **Only the kernel confirms a stop,** and an error is never taken for an answer.
    claim (result is :stopped) == (ProcessTree.advance_stop returned :stopped)
    claim (result is :failed(_)) == (ProcessTree.advance_stop failed _)
    claim if result is :dead {
      (not (old @trees).has(driver) or ProcessTree.advance_stop returned :dead)
        and Processes.finish(_, driver) called
    }

    // **The timeout.** No pause reaches past it, and a driver is only too slow once it has passed.
    claim before pause_for(time) {
      time_to_spare(old @timeout) is some(spare) and spare > 0s and time <= spare
    }

    claim if result is :too_slow { time_to_spare(old @timeout) is some(spare) and spare <= 0s }

    deadline = Clock.monotonic() + @timeout
    var pause = first_pause
    while edit @trees.get(driver) is some(tree) {
      // The clock is read first, so that there's always one last look after the deadline.
      time_left = deadline - Clock.monotonic()
      match (tree.advance_stop() catch e { return :failed(e.unquoted()) }) {
        :stopped => return :stopped
        :dead => break
        :stopping => if time_left <= 0s { return :too_slow }
      }

      // `watch` would do, but after a stop it takes time in proportion to the size of the rig.
      if not pause_for(min(pause, time_left)) { return :canceled }
      pause = min(pause * 2, longest_pause)
    }

    @finish(driver)  // What it started may not have gone yet.
    :dead
  }

  fn cancel_stop(edit self, driver: Size) {
    claim (ProcessTree.release called) == (old @trees).has(driver)

    if edit @trees.get(driver) is some(tree) { _ = tree.release() }
  }

  fn recheck(self, driver: Size) -> Drivers.recheck {
    claim if result is :still { not @trees.has(driver) or ProcessTree.is_still returned true }

    // One look isn't enough, since a stopped process shows as running while it's being killed, or
    // while a debugger passes SIGSTOP on to it.
    tree = @trees.get(driver) else return :still
    deadline = Clock.monotonic() + @timeout
    loop {
      time_left = deadline - Clock.monotonic()
      if (tree.is_still() catch e { return :failed(e.unquoted()) }) { return :still }
      if time_left <= 0s { return :running }
      if not pause_for(min(longest_pause, time_left)) { return :canceled }
    }
  }

  fn resume(edit self, driver: Size) -> Drivers.resume {
    // **A provider that has died doesn't count as resumed,** even if it can still be signaled.
    claim (result is :resumed)
      == (ProcessTree.release returned true and not (ProcessTree.has_died returned true))
    claim before ProcessTree.release(_) { ProcessTree.has_died called }
    claim (ProcessTree.release called) == (old @trees).has(driver)

    edit tree = @trees.get(driver) else return :dead
    has_died = tree.has_died() catch _ { false }  // A rollback has to work without /proc.
    if tree.release() and not has_died { :resumed } else { :dead }
  }

  fn end(edit self, driver: Size) -> Drivers.end {
    @finish(driver)
    :ended
  }

  fn is_alive(self, driver: Size) -> Bool { @children.has(driver) }

  fn probe(self, driver: Size) -> Drivers.probe {
    tree = @trees.get(driver) else return :dead
    if (tree.has_died() catch _ { return :unknown }) { :dead } else { :present }
  }
}

// Returns false if it was interrupted. Claims can name this function, but not `tasks.sleep`.
fn pause_for(time: Duration) -> Bool { tasks.sleep(time) is :woke }

// What the latest reading of the clock leaves of a timeout that began at the first.
spec fn time_to_spare(timeout: Duration) -> Duration? {
  if Clock.monotonic.calls.first()?.result is some(began) and last Clock.monotonic returned now {
    began + timeout - now
  } else {
    none
  }
}

// Ends the driver's processes, if it has any, and waits for them to go.
fn Processes.finish(edit self, driver: Size) {
  if edit @trees.get(driver) is some(tree) {
    tree.kill_held() catch _ {
      // The watcher kills the rest once the driver's own process has gone.
      if @children.child(driver) is some(child) { _ = Exec.signal(child, :kill, group: true) }
    }
  }

  @children.stop(driver)
  while @children.has(driver) and not tasks.is_canceled() { @watch(forever) }
}

// Waits at most this long for a driver to exit, and logs those that have.
pub fn Processes.watch(edit self, wait: Duration) {
  tasks.limit_waits(wait, () => @children.wait())
  while @children.next() is some(event) {
    :exited(driver, result) = event else panic("a driver has no pipes")
    @trees.swap_remove(driver)
    events.log(:exited, @rig.drivers[driver].name, describe_exit(result))
  }
}

pub fn Processes.pid(self, driver: Size) -> Int? { Exec.pid(try @children.child(driver)) }

fn describe_exit(result: exec.RunResult) -> Text {
  match (result.status, result.stop_result) {
    (:exited(code), _) | (_, some(:exited(code))) => "exit code {code}"
    (:killed(signal), _) | (_, some(:killed(signal))) => "signal {signal}"
    else => "its exit wasn't seen"
  }
}
