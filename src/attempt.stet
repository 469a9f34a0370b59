// One try of a ready command. Like a driver, it runs below a watcher, in a group of its own.
import exec
import tasks
import ./process_group { ProcessGroup, Unstartable }
import ./process_tree { Pid }
import ./rig { CommandLine }

// Dropping a child would kill it, but wouldn't wait for it to go.
pub unique type Attempt { child: exec.Child, group: ProcessGroup } must finish

pub type Ending = exited(Int) | killed(signal: Int) | cut_short | unseen

pub fn Attempt.start(command: CommandLine) -> Attempt {
  child = process_group.launch(command, output: :discard, error: :discard)
  leader = Pid.of(Exec.pid(child)) else panic("a child has a pid until it's waited for")
  group = ProcessGroup.of(leader) catch e {
    _ = Attempt { child, group: ProcessGroup.of_unknown(leader) }.finish()
    fail Unstartable { reason: e.unquoted() }
  }

  Attempt { child, group }
}

// Waits at most this long, and returns true if the try has ended.
pub fn Attempt.wait(self, time: Duration) -> Bool {
  _ = tasks.limit_waits(time, () => Exec.wait_without_reaping(@child))
  Exec.has_ended(@child)
}

const pause = 5ms

// Kills the try if it's still going, and waits for as long as it and what it started take to go.
pub fn Attempt.finish(take self) -> Ending {
  Attempt { child, group } = take self
  tasks.uncanceled(forever, () => {
    is_going = not Exec.has_ended(child)
    if is_going { _ = Exec.signal(child, :kill, group: true) }
    status = exec.wait_for_end(child)

    // The watcher has seen to this, unless it was killed or gave up waiting.
    while not process_group.clear([group]).is_empty() { _ = tasks.sleep(pause) }

    match status {
      :exited(code) => :exited(code)
      :killed(signal) => if is_going { :cut_short } else { :killed(signal) }
      :gone | :timed_out => :unseen
    }
  })
}
