// These tests run one try on a model of the kernel, and in simulated time.
import exec { FakeExec, FakeStreams, Script, Scripts }
import sim
import system { FakeDisk }
import unix { first_child_pid }
import ./kernel { FakeKernel, Kernel, Move, SystemCalls, watcher_pid }

with Exec, Scripts = FakeExec.new(), Net = FakeStreams.new()
with Kernel = FakeKernel { last_pid: first_child_pid - 1 }
with Fs, Process, ProcessControl = SystemCalls {}
with FileInfo = FakeDisk.new()

const leader = first_child_pid
const helper = leader + 1

// Sets up a try that has one process below its own, and exits with 3 after a second.
fn prepare() {
  sim.set_max_delay(0ms)
  Exec.register("ping", Script { code: 3, steps: [:sleep(1s)], ignores_signals: true })
  _ = Kernel.spawn(Kernel.spawn(watcher_pid))
}

test "a try gives its exit code, and what it prints or leaves behind is dropped" {
  prepare()
  attempt = Attempt.start(["ping", "bus"])
  expect not attempt.wait(900ms) and attempt.wait(forever)
  expect attempt.finish() == :exited(3)
  expect Exec.calls == [["ping", "bus"]] and Exec.signals.is_empty()
  options = Exec.start_settings[0]
  expect options.output is :discard and options.error is :discard
  expect options.group is :tree(grace) and grace == 0s
}

test "a try that's still going is killed at once" {
  prepare()
  began = Clock.monotonic()
  expect Attempt.start(["ping"]).finish() is :cut_short
  expect Exec.signals == [:kill] and Clock.monotonic() == began
}

test "a try isn't finished until its killed watcher's group has gone, and no other has" {
  prepare()
  stranger = Kernel.spawn(parent: 2)
  attempt = Attempt.start(["ping"])
  Kernel.act(:kill, watcher_pid)
  _ = Exec.signal(attempt.child, :kill, group: false)
  expect attempt.wait(forever)
  Kernel.moves = [
    Move { delay: each(0..40), action: :die, pid: leader },
    Move { delay: 40, action: :die, pid: helper },
  ]
  expect attempt.finish() == :killed(9)
  expect Kernel.signals.has("kill {helper}") and not Kernel.signals.has("kill {stranger}")
  expect Kernel.tasks.all((pid, task) => task.has_exited() == (pid != stranger))
}

fn run(program: Text) -> Ending { Attempt.start([program]).finish() }

test "a try that can't be started says why, as a driver does" {
  Exec.register("notes", Script { runnable: false })
  expect run("notes") fails Unstartable { reason: "notes: it isn't a program" }
  expect run("absent") fails Unstartable { reason: "absent: no such file or folder" }
}

test "a try whose process can't be looked up is ended, and doesn't count as started" {
  prepare()
  Kernel.denied_call = 1
  expect run("ping") fails Unstartable { reason }
    and reason == "/proc/{leader}/stat: access is denied"
  expect Exec.signals == [:kill] and Kernel.tasks.is_empty()
}
