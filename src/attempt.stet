// One try of a ready command. Like a driver, it runs below a watcher, in a group of its own.
import exec
import tasks
import ./proc { Pid }
import ./process_group { ProcessGroup, Unstartable }
import ./rig { CommandLine }

// Dropping a child would kill it, but wouldn't wait for it to go.
pub unique type Attempt { child: exec.Child, group: ProcessGroup } must finish

pub type Ending = exited(Int) | killed(signal: Int) | cut_short | unseen

fn Ending.text(self) -> Text {
  match self {
    :exited(code) => "ended with exit code {code}"
    :killed(signal) => "ended with signal {signal}"
    :cut_short => "was cut short"
    :unseen => "wasn't seen to end"
  }
}

// Says how the last try ended. If it was cut short, the one before it says more about the driver.
pub fn describe(last: Ending?, previous: Ending?) -> Text {
  match (last, previous) {
    (none, _) => "no try was made"
    (some(:cut_short), some(earlier)) =>
      "the last try was cut short, after one that {earlier.text()}"
    (some(ending), _) => "the last try {ending.text()}"
  }
}

pub fn Attempt.start(command: CommandLine) -> Attempt {
  child = process_group.launch(command, output: :discard, error: :discard)
  leader = Pid.of(Exec.pid(child)) else panic("a child has a pid until it's waited for")
  group = ProcessGroup.of(leader) catch e {
    _ = Attempt { child, group: ProcessGroup.of_unknown(leader) }.finish()
    fail Unstartable { reason: e.unquoted() }
  }

  Attempt { child, group }
}

// Waits at most this long, and returns true if the try has ended.
pub fn Attempt.wait(self, time: Duration) -> Bool {
  _ = tasks.limit_waits(time, () => Exec.wait_without_reaping(@child))
  Exec.has_ended(@child)
}

const pause = 5ms

// Kills the try if it's still going, and waits for as long as it and what it started take to go.
pub fn Attempt.finish(take self) -> Ending {
  // **Nothing is left.** It waits for the watcher, and then until its group is seen to be empty.
  claim exec.wait_for_end called
  claim last process_group.clear(groups) returned occupied
    and groups == [old @group]
    and occupied.is_empty()

  // Unless it's asked about what the try left, the runtime warns of that on standard error.
  claim before exec.wait_for_end(_) { exec.wait_and_kill_leftovers called }

  // Only the try's own exit gives an exit code.
  claim if result is :exited(code) { exec.wait_for_end returned :exited(code) }

  Attempt { child, group } = take self
  tasks.uncanceled(forever, () => {
    is_going = not Exec.has_ended(child)
    if is_going { _ = Exec.signal(child, :kill, group: true) }
    _ = exec.wait_and_kill_leftovers(child)
    status = exec.wait_for_end(child)

    // The watcher has seen to this, unless it was killed or gave up waiting.
    while not process_group.clear([group]).is_empty() { _ = tasks.sleep(pause) }

    match status {
      :exited(code) => :exited(code)
      :killed(signal) => if is_going { :cut_short } else { :killed(signal) }
      :gone | :timed_out => :unseen
    }
  })
}
