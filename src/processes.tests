// These tests run one driver on a model of the kernel, and in simulated time.
import exec { FakeExec, FakeStreams, Script, Scripts }
import sim
import sockets { FakeSignals }
import system { FakeDisk, FakeLog }
import unix { SignalKind, first_child_pid }
import ./interrupt { Interrupt, until_signal }
import ./kernel { Action, FakeKernel, Kernel, Move, SystemCalls, Task, Tear, watcher_pid }
import ./rig { Driver }

with Exec, Scripts = FakeExec.new(), Net = FakeStreams.new(), Log = FakeLog.new()
with Kernel = FakeKernel { last_pid: first_child_pid - 1 }
with Fs, Process, ProcessControl = SystemCalls {}
with FileInfo = FakeDisk.new(), Signals = FakeSignals.new()

const bus = 0
const leader = first_child_pid
const helper = leader + 1
const idle = Script { steps: [:sleep(24h)] }
const no_signals = Interrupt { level: none }

fn unstarted(
  timeout: Duration = 5s,
  script: Script = idle,
  interrupt: Interrupt = no_signals,
) -> Processes {
  sim.set_max_delay(0ms)  // Only its own pauses take time, so the deadline can be checked exactly.
  Exec.register("sim", script)
  Exec.streams = ["output"]
  :ok(output) = Exec.open_stream("output", :writes) else panic("the fake has that stream")
  rig = Rig.of([Driver { name: "bus", run: ["sim"], ready: ["ping"], ready_within: "1s" }])
  _ = Kernel.spawn(Kernel.spawn(watcher_pid))
  Processes.new(rig, timeout, output.into_id(), interrupt)
}

// Starts a driver that has one process below its own.
fn started(
  timeout: Duration = 5s,
  script: Script = idle,
  interrupt: Interrupt = no_signals,
) -> Processes {
  var processes = unstarted(timeout, script, interrupt)
  expect processes.start(bus) == :started(leader)
  Kernel.call_count = 0
  processes
}

fn is_frozen() -> Bool { Kernel.tasks.all((_, task) => task.threads == [:stopped]) }

fn is_still() -> Bool { not Kernel.tasks.any((_, task) => task.is_running()) }

fn is_free() -> Bool {
  Kernel.tasks.all((_, task) => task.is_running() and not task.must_stop)
}

test "a driver is stopped and resumed, with what it started" {
  var processes = started()
  began = Clock.monotonic()
  expect processes.stop(bus) is :stopped and is_frozen()
  expect Clock.monotonic() - began <= 5ms
  expect processes.resume(bus) is :resumed and is_free()
}

test "a driver that's stuck is given just the timeout" {
  timeout = each(1ms, 35ms, 1s, 7777ms)
  var processes = started(timeout)
  Kernel.act(:block, each(leader, helper))
  began = Clock.monotonic()
  expect processes.stop(bus) is :too_slow
  expect Clock.monotonic() - began == timeout
  expect processes.cancel_stop(bus) is :done
  expect is_free()
}

test "a slow driver is noticed soon after it stops, even at the last moment" {
  delay = each(1ms, 110ms, 700ms, 999ms)
  var processes = started(timeout: 1s)
  Kernel.act(:block, helper)
  began = Clock.monotonic()
  (answer, _) = tasks.all(
    () => processes.stop(bus),
    () => {
      _ = tasks.sleep(delay)
      Kernel.act(:finish, helper)
    },
  )

  expect answer is :stopped and is_frozen()
  expect Clock.monotonic() - began <= delay + 20ms
}

test "a stop isn't confirmed if any read or signal fails, and it can still be taken back" {
  var processes = started()
  expect processes.stop(bus) is :stopped
  calls_needed = Kernel.call_count
  expect processes.resume(bus) is :resumed

  failing = Kernel.call_count + each(1..=calls_needed)
  is_lasting = each(false, true)
  if is_lasting { Kernel.calls_until_shortage = failing - 1 } else { Kernel.denied_call = failing }
  cause = if is_lasting { "too many files are open" } else { "access is denied" }
  expect processes.stop(bus) is :failed(reason) and reason.ends_with(cause)
  expect processes.cancel_stop(bus) is :done
  expect is_free()
}

test "a recheck finds any process that has been woken, after just the timeout" {
  var processes = started(timeout: 35ms)
  expect processes.stop(bus) is :stopped
  expect processes.recheck(bus) is :still
  expect Kernel.signal_by_pid(each(leader, helper), :cont) is :done
  Kernel.signals.clear()
  began = Clock.monotonic()
  expect processes.recheck(bus) is :running and Kernel.signals.is_empty()
  expect Clock.monotonic() - began == 35ms
}

test "a recheck doesn't take a process that's on its way out for one that has been woken" {
  var processes = started()
  expect processes.stop(bus) is :stopped
  Kernel.tasks[helper].threads = [:busy]
  Kernel.moves = [Move { delay: each(0..30), action: :die, pid: helper }]
  expect processes.recheck(bus) is :still
}

test "a recheck fails if any read does" {
  var processes = started()
  expect processes.stop(bus) is :stopped
  Kernel.call_count = 0
  expect processes.recheck(bus) is :still
  Kernel.denied_call = Kernel.call_count + each(1..=Kernel.call_count)
  expect processes.recheck(bus) is :failed(reason) and reason.ends_with("access is denied")
}

test "a driver that dies instead of stopping is only dead once what it started has gone" {
  var processes = started()
  Kernel.act(:block, leader)
  Kernel.moves = [Move { delay: each(0..20), action: :die, pid: leader }]
  answer = processes.stop(bus)
  expect answer is :dead and not processes.has_processes(bus)
}

test "a driver that died while frozen isn't resumed, whether or not its exit has been seen" {
  var processes = started()
  expect processes.stop(bus) is :stopped
  if each(false, true) { Kernel.act(:die, leader) } else { _ = processes.end(bus) }
  expect processes.resume(bus) is :dead
}

type Delay = Int where 0 <= it < 6
type SomePid = Int where leader <= it <= helper
type SomeThread = Int where 0 <= it < 2

fn is_doomed() -> Bool { Kernel.tasks.get(leader)?.is_doomed() != false }

test "at its turn in a thaw, a driver is dead if it was doomed before, and only if it's doomed" (
  earlier: List<(Action, SomePid, SomeThread)>,
  meanwhile: List<(Delay, Action, SomePid, SomeThread)>,
) {
  var processes = started()
  Kernel.act(:add_thread, leader)
  is_held = each(false, true)
  if is_held { expect processes.stop(bus) is :stopped }
  for (action, pid, thread) in earlier { Kernel.act(action, pid, thread) }
  was_doomed = is_doomed()
  Kernel.moves =
    meanwhile.map(((delay, action, pid, thread)) => Move { delay, action, pid, thread })
  is_dead = if is_held { processes.resume(bus) is :dead } else { processes.probe(bus) is :dead }
  expect if is_dead { is_doomed() } else { not was_doomed }
}

type Pause = Int where 0 <= it < 3

// The driver's own process and its helper keep calling exec. `pauses` are between the steps.
fn keep_calling_exec(steps_done: Int, pauses: [Pause]) {
  Kernel.tear = each(Tear.all)
  for _ in 0..steps_done {
    for pid in [leader, helper] { Kernel.act(:exec, pid) }
  }

  for delay in pauses {
    Kernel.moves.push(Move { delay, action: :exec, pid: leader })
    Kernel.moves.push(Move { delay: 0, action: :exec, pid: helper })
  }
}

test "a driver that keeps calling exec from a second thread is never taken for dead" (
  pauses: List<Pause>,
) {
  var processes = unstarted(timeout: 1s)
  is_launcher = each(false, true)
  if is_launcher { keep_calling_exec(each(0..4), pauses) }
  expect processes.start(bus) is :started(_)
  if not is_launcher { keep_calling_exec(each(0..4), pauses) }

  if each(false, true) { expect processes.probe(bus) is :present }
  match processes.stop(bus) {
    :stopped => expect is_still() and processes.resume(bus) is :resumed
    :too_slow => expect processes.cancel_stop(bus) is :done
    else => expect false
  }

  expect is_free() and Exec.signals.is_empty() and processes.probe(bus) is :present
}

test "a stop is taken back from a process that's in the middle of an exec" (pauses: List<Pause>) {
  var processes = started(timeout: 1ms)
  pid = each(leader, helper)
  for _ in 0..2 { Kernel.act(:exec, pid) }
  expect processes.stop(bus) is :too_slow
  keep_calling_exec(0, pauses)
  expect processes.cancel_stop(bus) is :done
  expect is_free()
}

test "an exit is seen before it has been reported, but isn't assumed if /proc can't be read" {
  processes = started()
  expect processes.probe(bus) is :present
  Kernel.denied_call = Kernel.call_count + 1
  expect processes.probe(bus) is :unknown
  Kernel.act(:die, leader)
  expect processes.probe(bus) is :dead and processes.has_processes(bus)
}

test "a frozen driver is killed without being resumed, and a running one is asked to exit" {
  var processes = started()
  was_frozen = each(false, true)
  if was_frozen { expect processes.stop(bus) is :stopped }
  Kernel.signals.clear()
  expect processes.end(bus) is :ended and not processes.has_processes(bus)
  if was_frozen {
    expect Kernel.signals == ["kill {helper}", "kill {leader}"]
  } else {
    expect Kernel.signals.is_empty() and Exec.signals.first() == :term
  }
}

test "a frozen driver can be resumed when no file descriptor is free, unless it has gone" {
  var processes = started()
  expect processes.stop(bus) is :stopped
  Kernel.calls_until_shortage = 0
  has_gone = each(false, true)
  if has_gone { Kernel.tasks.swap_remove(leader) }
  expect processes.resume(bus) == if has_gone { :dead } else { :resumed }
  expect is_free()
}

test "a frozen driver can be resumed when the kernel has no memory to check its start time" {
  var processes = started()
  expect processes.stop(bus) is :stopped
  Kernel.signal.answer_next(:failed(:other))
  expect processes.resume(bus) is :resumed and is_free()
}

test "a frozen driver can be killed when no file descriptor is free, but not by its pid alone" {
  var processes = started()
  expect processes.stop(bus) is :stopped
  Kernel.signals.clear()
  Kernel.calls_until_shortage = 0
  expect processes.end(bus) is :ended and not processes.has_processes(bus)
  expect Kernel.signals.is_empty() and Exec.signals.first() == :kill
}

test "a driver that ignores SIGTERM is killed after just the timeout" {
  var processes = started(3s, Script { ..idle, ignores_signals: true })
  began = Clock.monotonic()
  expect processes.end(bus) is :ended
  expect 3s <= Clock.monotonic() - began <= 3s + 1ms  // A wait may be rounded up by a millisecond.
  expect Log.lines == [`info: exited driver="bus" detail="signal 9"`]
}

test "a driver is ended under the longest timeout" {
  var processes = started(24h * 365 * 36_000)
  expect processes.end(bus) is :ended
}

test "a driver's exit is logged, and what it started is given no time to run on" {
  var processes = started(script: Script { code: 7, steps: [:sleep(1s)] })
  processes.watch(forever)
  expect not processes.has_processes(bus) and processes.stop(bus) is :dead
  expect Log.lines == [`info: exited driver="bus" detail="exit code 7"`]
  expect Exec.start_settings[0].group is :tree(grace) and grace == 0s
}

test "a driver whose processes can't be looked up doesn't count as started" {
  var processes = unstarted()
  Kernel.denied_call = 1
  expect processes.start(bus) == :failed("/proc/{leader}/stat: access is denied")
  expect not processes.has_processes(bus)
}

// Does `work` while the doomed processes go, at one step in each `tick`.
fn as_time_passes(edit processes: Processes, tick: Duration, work: fn(edit Processes)) {
  child = processes.lives.child(bus) else panic("the driver has been started")
  tasks.race(
    () => work(edit processes),
    () => while tasks.sleep(tick) is :woke {
      if Kernel.pass_time() { _ = Exec.signal(child, :kill, group: false) }
    },
  )
}

type Request = stop | recheck | resume | probe | end
type Tick = Int where 1 <= it <= 100
type AnyPid = Int where leader <= it < leader + 4

test "after a watcher is killed, no request is done until its group has gone, and no other has" (
  tick_ms: Tick,
  is_watcher_quick: Bool,
  earlier: List<(Action, AnyPid)>,
  meanwhile: List<(Delay, Action, AnyPid)>,
) {
  var processes = started()
  _ = Kernel.spawn(parent: 2)  // This one is a stranger.
  request = each(Request.all)
  if request is :recheck | :resume or each(false, true) { expect processes.stop(bus) is :stopped }
  for (action, pid) in earlier { Kernel.act(action, pid) }
  Kernel.act(:kill, watcher_pid)
  if is_watcher_quick { Kernel.act(:die, watcher_pid) }
  Kernel.moves = meanwhile.map(((delay, action, pid)) => Move { delay, action, pid })
  as_time_passes(edit processes, Duration.from_ms(tick_ms), (edit timed) => {
    match request {
      :stop => expect timed.stop(bus) is :dead
      :recheck => expect timed.recheck(bus) is :still
      :resume => expect timed.resume(bus) is :dead
      :probe => expect timed.probe(bus) is :dead
      :end => expect timed.end(bus) is :ended
    }

    if request is :resume | :probe {
      expect timed.let_die(bus) is :gone and timed.start(bus) is :started(_)
    }
  })

  for pid, task in Kernel.tasks {
    expect if task.group == leader { task.has_exited() } else { not was_killed(pid) }
  }
}

fn was_killed(pid: Int) -> Bool { Kernel.signals.has("kill {pid}") }

test "a driver doesn't count as stopped while its helper runs, whenever its watcher goes" {
  var processes = started()
  Kernel.act(:block, helper)
  Kernel.moves = [Move { delay: each(0..40), action: :die, pid: watcher_pid }]
  as_time_passes(edit processes, 50ms, (edit timed) => { expect timed.stop(bus) is :dead })
  expect Kernel.tasks.all((_, task) => task.has_exited())
}

test "a stranger's group that has been given the driver's number isn't killed" {
  var processes = started()
  Kernel.act(:die, watcher_pid)
  Kernel.tasks.clear()
  stranger = Task { parent: 2, start_time: 2000, threads: [:running], group: leader }

  // It's either led by a later process, or is what a daemon's first process left behind.
  if each(false, true) {
    Kernel.tasks[leader] = stranger
    Kernel.tasks[helper] = stranger
  } else {
    Kernel.tasks[helper] = Task { ..stranger, session: leader }
  }

  expect processes.end(bus) is :ended and not processes.has_processes(bus)
  expect not was_killed(leader) and not was_killed(helper)
}

test "a killed watcher's group is killed, and waited for, even if /proc can't be read" {
  var processes = started()
  Kernel.act(:die, watcher_pid)
  Kernel.calls_until_shortage = 0
  (answer, _) = tasks.all(
    () => processes.end(bus),
    () => {
      _ = tasks.sleep(1s)
      expect was_killed(helper) and Log.lines.is_empty()
      Kernel.tasks.clear()
    },
  )

  expect answer is :ended and not processes.has_processes(bus) and Log.lines.size == 1
}

const refusing = Script { code: 1, steps: [:sleep(3ms)] }

test "a ready command is tried until it passes, with short pauses" {
  var processes = started()
  failures = each(0, 1, 8)
  for _ in 0..failures { Exec.register_once("ping", refusing) }
  Exec.register("ping", Script {})
  began = Clock.monotonic()
  expect processes.await_ready(bus) is :ready and Exec.calls.size == 1 + failures + 1
  expect Clock.monotonic() - began <= 25ms * failures
}

test "a driver has just its time to get ready, even in the middle of a try" {
  var processes = started()
  (first, later, last_try) = each(
    (idle, idle, "the last try was cut short"),
    (refusing, idle, "the last try was cut short, after one that ended with exit code 1"),
    (refusing, Script { code: 2 }, "the last try ended with exit code 2"),
  )
  Exec.register_once("ping", first)
  Exec.register("ping", later)
  began = Clock.monotonic()
  expect processes.await_ready(bus) == :not_ready(:too_slow, last_try)
  expect 1s <= Clock.monotonic() - began <= 1s + 1ms
}

test "a wait ends soon after the driver or its watcher is killed, and before that's reported" {
  var processes = started()
  Exec.register("ping", each(idle, refusing))
  (victim, delay) = (each(leader, watcher_pid), each(1ms, 110ms, 500ms))
  began = Clock.monotonic()
  (answer, _) = tasks.all(
    () => processes.await_ready(bus),
    () => {
      _ = tasks.sleep(delay)
      Kernel.act(:kill, victim)
    },
  )

  expect answer is :not_ready(:exited, _) and Clock.monotonic() - began <= delay + 25ms
}

test "a pass doesn't count if the driver has died by the end of it" {
  var processes = started()
  Exec.register("ping", Script { steps: [:sleep(5ms)] })
  action = each(Action.kill, Action.begin_exit, Action.die)
  (answer, _) = tasks.all(
    () => processes.await_ready(bus),
    () => {
      _ = tasks.sleep(4ms)
      Kernel.act(action, leader)
    },
  )

  expect answer == :not_ready(:exited, "the last try ended with exit code 0")
}

test "a pass doesn't count if the driver can't be seen to be alive" {
  var processes = started()
  Exec.register_once("ping", Script { steps: [:sleep(5ms)] })
  Exec.register("ping", Script {})
  (answer, _) = tasks.all(
    () => processes.await_ready(bus),
    () => {
      _ = tasks.sleep(4ms)
      Kernel.denied_call = Kernel.call_count + 1
    },
  )

  expect answer is :ready and Exec.calls.size == 3
}

test "a ready command that can't be started ends the wait, even after other tries" {
  var processes = started()
  was_there = each(false, true)
  if was_there { Exec.register_once("ping", refusing) }
  last_try = if was_there { "the last try ended with exit code 1" } else { "no try was made" }
  expect processes.await_ready(bus)
    == :not_ready(:unstartable("ping: no such file or folder"), last_try)
}

test "a signal cuts a wait short inside a command, even if it came earlier" {
  Exec.register("ping", each(idle, refusing, Script { steps: [:sleep(15ms)] }))
  signal = each(SignalKind.int, SignalKind.term, SignalKind.hup)
  is_early = each(false, true)
  (answer, received) = until_signal(interrupt => tasks.uncanceled(forever, () => {
    var processes = started(interrupt: interrupt)
    began = Clock.monotonic()
    Signals.after(10ms, signal)
    if is_early { expect tasks.sleep(12ms) is :woke }
    found = processes.await_ready(bus)
    expect Clock.monotonic() - began <= 10ms + 25ms
    found
  }))

  expect answer is :not_ready(:signaled, _) and received == signal
  expect Exec.calls.size == if is_early { 1 } else { 2 }
}
