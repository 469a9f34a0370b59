// test/freeze.py tries this module on real processes.
import unix
import ./kernel {
  Action, FakeKernel, Kernel, Move, SystemCalls, Task, Tear, ThreadState, watcher_pid,
}
import ./proc { status_text }

with Kernel = FakeKernel {}
with Fs, Process, ProcessControl = SystemCalls {}

const leader = 11
const child = 12
const grandchild = 13

// Returns a driver whose processes have these threads, and are each the child of the one before.
fn lineage(processes: [List<ThreadState>]) -> ProcessTree {
  var parent = watcher_pid
  for threads in processes { parent = Kernel.spawn(parent, threads) }
  ProcessTree.of(leader) else panic("the leader is there")
}

// Tries for longer than any of these drivers needs, unless it's stuck.
fn ProcessTree.try_to_stop(edit self) -> Progress {
  for _ in 0..12 {
    progress = @advance_stop()
    if progress is not :stopping { return progress }
  }

  :stopping
}

fn is_any_running() -> Bool { Kernel.tasks.any((_, task) => task.is_running()) }

// Returns the processes that a signal has reached, in the order that it first did.
fn reached_by(signal: Str) -> List<Int> {
  Set.of(Kernel.signals.filter_map(sent => sent.strip_prefix("{signal} ")?.to_int())).keys()
}

test "parents are stopped first, and children are resumed or killed first" {
  var tree = lineage([[:running], [:running], [:running]])
  expect tree.try_to_stop() == :stopped and not is_any_running()
  expect reached_by("stop") == [leader, child, grandchild]
  Kernel.signals.clear()
  if each(false, true) {
    expect tree.release()
    expect Kernel.signals == ["cont 13", "cont 12", "cont 11"]
  } else {
    tree.kill_held()
    expect Kernel.signals == ["kill 13", "kill 12", "kill 11"]
  }

  // Nothing is held now, so a driver that's ended later gets its chance to exit.
  tree.kill_held()
  expect Kernel.signals.size == 3
}

test "one thread that hasn't stopped holds up the driver, and its children are left to run" {
  (pid, thread) = (each(leader, child, grandchild), each(0..3))
  var tree = lineage(List.filled(3, List.filled(3, ThreadState.running)))
  Kernel.act(:block, pid, thread)
  expect tree.try_to_stop() == :stopping
  expect reached_by("stop").last() == pid
  Kernel.act(:finish, pid, thread)
  expect tree.try_to_stop() == :stopped and not is_any_running()
}

test "a release takes back a stop that's still pending, and touches nothing else" {
  var tree = lineage([[:running], [:busy], [:running]])
  expect tree.try_to_stop() == :stopping
  expect tree.release() and reached_by("cont") == [child, leader]
  Kernel.act(:finish, child)
  expect Kernel.tasks.all((_, task) => task.threads == [:running])
}

test "an orphan is stopped, whenever its parent exits" {
  var tree = lineage([[:running], [:busy], [:running]])
  Kernel.moves = [Move { delay: each(0..50), action: :die, pid: child }]
  expect tree.try_to_stop() == :stopped and not is_any_running()
}

test "a process that has been woken again is stopped again" {
  var tree = lineage([[:running], [:running], [:busy]])
  expect tree.try_to_stop() == :stopping
  expect ProcessControl.signal_exact(child, 1000 + child, :cont) is :done
  Kernel.act(:finish, grandchild)
  expect tree.try_to_stop() == :stopped and not is_any_running()
}

test "a driver is dead once its own process is, even if its pid has been given to another" {
  var tree = lineage([[:running], [:running]])
  expect tree.try_to_stop() == :stopped
  if each(false, true) { Kernel.act(:die, leader) } else { Kernel.tasks[leader].start_time += 1 }
  Kernel.signals.clear()
  expect not tree.release() and tree.advance_stop() == :dead
  expect Kernel.signals == ["cont 12"]
}

test "a driver has exited once all of its own threads have, reaped or not" {
  tree = lineage([[:running, :running], [:running]])
  first = each(0, 1)
  Kernel.act(:exit_thread, leader, first)
  expect not tree.has_died()
  Kernel.act(:exit_thread, leader, 1 - first)
  expect tree.has_died()
  Kernel.act(:reap, leader)
  expect tree.has_died()
  Kernel.tasks[leader] = Task { parent: 2, start_time: 2000, threads: [:running] }
  expect tree.has_died()
}

test "a driver hasn't died, wherever the steps of its next two execs fall among the reads" {
  tree = lineage([[:running]])
  Kernel.tear = each(Tear.all)
  for _ in 0..each(0..4) { Kernel.act(:exec, leader) }
  at_first = copy Kernel.tasks
  first_delay = each(0..8)
  for later_delays in 0..3.pow(5) {
    Kernel.tasks = at_first
    delays = [first_delay] + List.filled_by(5, step => later_delays / 3.pow(step) % 3)
    Kernel.moves = delays.map(delay => Move { delay, action: :exec, pid: leader })
    expect not tree.has_died()
  }
}

test "a driver hasn't died when its exec has killed a thread, whatever state that's seen in" {
  tree = lineage([[:running]])
  status = status_text([("SigPnd", 0x100)], state: each("R", "S", "D", "T", "t"))
  Kernel.read.answer_next(:ok(status.into_bytes()))
  expect not tree.has_died()
}

test "a driver with a killed thread gets a second look, in case its exit doesn't show at first" {
  tree = lineage([[:running]])
  Kernel.read.answer_next(:ok(status_text([("SigPnd", 0x100)], state: "R").into_bytes()))
  Kernel.moves = [Move { delay: each(0..=2), action: :begin_exit, pid: leader }]
  expect tree.has_died()
}

test "a process that /proc hides isn't taken for dead" {
  tree = lineage([[:running]])
  for _ in 0..proc.max_reads + 2 { Kernel.read.answer_next(:failed(:missing)) }
  expect tree.has_died() fails io.Error { reason: :missing, .. }
}

test "an orphan is stopped, whenever its parent and its grandparent exit" {
  var tree = lineage([[:running], [:running], [:busy], [:running]])
  expect tree.try_to_stop() == :stopping
  Kernel.moves = [
    Move { delay: each(0..16), action: :die, pid: child },
    Move { delay: each(0..32), action: :die, pid: grandchild },
  ]

  expect tree.try_to_stop() == :stopped and not is_any_running()
}

type Delay = Int where 0 <= it < 24
type SomePid = Int where leader <= it < leader + 6
type SomeThread = Int where 0 <= it < 2
type Moves = List<(Delay, Action, SomePid, SomeThread)> where it.size <= 24

test "whatever a driver does meanwhile, nothing runs once it counts as stopped" (
  busy: List<(SomePid, SomeThread)>,
  moves: Moves,
) {
  var tree = lineage([[:running], [:running, :running], [:running], [:running]])
  for (pid, thread) in busy { Kernel.act(:block, pid, thread) }
  Kernel.moves = moves.map(((delay, action, pid, thread)) => Move { delay, action, pid, thread })
  var progress = Progress.stopping
  while progress is :stopping and not Kernel.moves.is_empty() { progress = tree.advance_stop() }

  // A driver that has settled down, and isn't stuck, does stop.
  Kernel.moves.clear()
  if progress is :stopping {
    for pid, task in Kernel.tasks {
      for thread in 0..task.threads.size { Kernel.act(:finish, pid, thread) }
    }

    progress = tree.try_to_stop()
  }

  is_alive = Kernel.tasks.get(leader)?.has_exited() == false
  expect if progress is :dead {
    not is_alive
  } else {
    progress is :stopped and not is_any_running()
  }

  // A release leaves nothing stopped, or about to stop.
  expect tree.release() == is_alive
  expect Kernel.tasks.all((_, task) => task.has_exited() or not task.must_stop)
}

test "a process that goes in the middle of a read isn't an error, but other failures are" {
  var tree = lineage([[:running]])
  has_gone = each(false, true)
  (esrch, eio) = (3, 5)
  Kernel.read.answer_next(:failed(:other))
  FileInfo.take_cause.answer_next(unix.SystemError { number: if has_gone { esrch } else { eio } })
  if has_gone {
    expect tree.advance_stop() == :stopping
  } else {
    expect tree.advance_stop() fails io.Error { reason: :other, .. }
  }
}

test "a stranger that has been given a child's pid isn't signaled" {
  var tree = lineage([[:running]])
  stranger = Kernel.spawn(parent: 2)
  Kernel.read.answer_next(:ok(copy "{leader} {stranger} ".bytes))  // The watcher's children.
  expect tree.try_to_stop() == :stopped and reached_by("stop") == [leader]
}

test "a process that was found stopped is held with the rest" {
  var tree = lineage([[:running], [:stopped]])
  expect tree.try_to_stop() == :stopped and reached_by("stop") == [leader, child]
}

test "a stranger that has adopted a driver isn't taken for its watcher" {
  stranger = Kernel.spawn(parent: 2)
  expect ProcessTree.of(Pid(Kernel.spawn(stranger))) is none
}
