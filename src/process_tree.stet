// Stops and resumes all the processes of one driver.
//
// A signal to the driver's process group wouldn't do. It misses a process that has left the group,
// as `timeout` and `setsid` do. It can also stop a child between vfork and exec, and the parent
// then waits for that child and never stops. So a process is only signaled once its parent has
// stopped.
import io
import system
import unix
import ./death
import ./proc { Pid, ProcessId, children_of, live_stat, stat_of, threads_of }

// `watcher` is the process that std/exec puts above a child with `group: :tree`. It adopts the
// driver's orphans, so everything that the driver starts stays below it.
pub type ProcessTree {
  watcher: ProcessId,
  leader: ProcessId,
  signaled: Set<ProcessId> = Set(),  // These were sent SIGSTOP, with parents before children.
}

// Returns the tree of a child that has just been started, or none if it or its watcher has gone.
pub fn ProcessTree.of(leader: Pid) -> ProcessTree? {
  stat = try stat_of(leader)
  watcher = try Pid.of(stat.parent)
  watcher_stat = try stat_of(watcher)
  if watcher_stat.parent != Process.pid() { return none }  // A stranger has adopted the child.
  ProcessTree {
    watcher: ProcessId { pid: watcher, start_time: watcher_stat.start_time },
    leader: ProcessId { pid: leader, start_time: stat.start_time },
  }
}

// Returns false once the watcher has been killed, or has exited. The driver's own process then
// dies too, and what it started can't be found from here.
pub fn ProcessTree.is_watched(self) -> Bool { not death.is_exiting_or_gone(@watcher) }

// The same, but it's true if /proc can't be read, since killing has to work without that.
pub fn ProcessTree.seems_watched(self) -> Bool {
  @is_watched() catch _ { true }
}

// Returns true if the driver's own process has exited or is bound to, by either of death.stet's
// signs or by losing its watcher. It may take a second.
pub fn ProcessTree.has_died(self) -> Bool {
  death.confirm_fatal_signal(@leader) or death.is_exiting_or_gone(@leader) or not @is_watched()
}

// Resumes the driver's own process if it has been killed, since only SIGKILL ends a stopped one.
pub fn ProcessTree.resume_to_die(self) {
  if death.confirm_fatal_signal(@leader) { _ = send(@leader, :cont) }
}

pub type Progress = stopping | stopped | dead

// Sends SIGSTOP to each process that's ready for it. Call it until it no longer returns :stopping.
pub fn ProcessTree.advance_stop(edit self) -> Progress {
  // **Stopped means stopped.** Two passes have met the same processes, and found them all still.
  claim if succeeds and result is :stopped {
    ProcessTree.stop_pass.calls.size == 2
      and last ProcessTree.stop_pass returned some(met)
      and every ProcessTree.stop_pass returned other { other == met }
  }

  // The watcher was still there afterward, so no process had been handed to init.
  claim if succeeds and result is :stopped {
    after ProcessTree.stop_pass(_) returned _ { ProcessTree.is_watched returned true }
  }

  // Only the kernel says that the driver has died, or that it hasn't.
  claim if succeeds {
    if result is :dead {
      send(old @leader, :stop) returned false or ProcessTree.is_watched returned false
    } else {
      send(old @leader, :stop) returned true
    }
  }

  // Even after a failure, `release` can take back every stop that was sent.
  claim before send(_, signal) { signal is :stop }
  claim has_recorded_signals(old @signaled, @signaled)

  // What an error hides may still be running, so none is ignored.
  claim if succeeds { has_met_no_error() }

  if not send(@leader, :stop) { return :dead }
  @signaled.add(@leader)

  // A pass misses the orphans of a process that exits in the middle of it. The second pass finds
  // those. It can miss theirs in turn, so it only counts if it meets nothing new.
  first = @stop_pass() else return :stopping
  if @stop_pass() != first { return :stopping }
  if @is_watched() { :stopped } else { :dead }
}

spec fn has_recorded_signals(before: Set<ProcessId>, after: Set<ProcessId>) -> Bool {
  (every process in before { after.has(process) })
    and every send(process, _) returned was_there { not was_there or after.has(process) }
}

spec fn has_met_no_error() -> Bool { send never failed and proc.has_read_without_error() }

// Returns the processes that it met, or none unless they had all stopped.
fn ProcessTree.stop_pass(edit self) -> List<Pid>? {
  // A process is only signaled once its parent has stopped.
  claim before ProcessTree.stop_child(_, parent, _) {
    parent == old @watcher.pid or are_threads_still(parent) returned true
  }

  // It has gone from the watcher down through every process's children, and each one was still.
  claim if succeeds and result is some(met) {
    children_of(old @watcher.pid) called
      and every children_of(_) returned children {
        children is some(pids) and every pid in pids { met.has(pid) }
      }
      and every pid in met {
        are_threads_still(pid) returned true and children_of(pid) called
      }
  }

  claim has_recorded_signals(old @signaled, @signaled)
  claim if succeeds { has_met_no_error() }

  var has_stopped = true, met = List<Pid>(), parents: List<Pid> = [@watcher.pid]
  while parents.pop() is some(parent) {
    invariant every pid in parents { pid == @watcher.pid or are_threads_still(pid) returned true }
    invariant has_recorded_signals(old @signaled, @signaled) and has_met_no_error()
    invariant parents.has(@watcher.pid) or children_of(@watcher.pid) called
    invariant every children_of(_) returned children {
      children is some(pids) and every pid in pids { met.has(pid) }
    }

    invariant if has_stopped {
      every pid in met {
        are_threads_still(pid) returned true and (parents.has(pid) or children_of(pid) called)
      }
    }

    for pid in try children_of(parent) {
      invariant has_recorded_signals(old @signaled, @signaled) and has_met_no_error()

      met.push(pid)
      if @stop_child(parent, pid) { parents.push(pid) } else { has_stopped = false }
    }
  }

  if has_stopped { met } else { none }
}

// Returns true if an earlier pass signaled this process, and all its threads have stopped.
fn ProcessTree.stop_child(edit self, parent: Pid, pid: Pid) -> Bool {
  claim if succeeds and result { are_threads_still(pid) returned true }
  claim has_recorded_signals(old @signaled, @signaled)
  claim if succeeds { has_met_no_error() }

  stat = stat_of(pid) else return false
  if stat.parent != parent { return false }  // It has been adopted, or its pid reused.
  process = ProcessId { pid, start_time: stat.start_time }
  if @signaled.has(process) and are_threads_still(pid) { return true }
  _ = send(process, :stop)
  @signaled.add(process)
  false
}

// Looks at all of the driver's processes, and signals none. Returns false if one is running, or
// goes in the middle of this, or if they can't be found.
pub fn ProcessTree.is_still(self) -> Bool {
  claim send never called

  var pending = children_of(@watcher.pid) else return false
  while pending.pop() is some(pid) {
    if not are_threads_still(pid) { return false }
    pending.append(children_of(pid) else return false)
  }

  @is_watched()
}

// Resumes what has stopped, and discards each SIGSTOP that's still pending. Returns false if the
// driver's own process has exited.
pub fn ProcessTree.release(edit self) -> Bool {
  claim before send(_, signal) { signal is :cont }
  claim every process in old @signaled { send(process, :cont) called }
  claim result == (send(old @leader, :cont) returned true)

  @signal_held(:cont) catch e { panic("a process that took SIGSTOP can be resumed: {e}") }
}

// Kills what was sent SIGSTOP, without letting it run again.
pub fn ProcessTree.kill_held(edit self) { _ = @signal_held(:kill) }

// Returns whether the signal reached the driver's own process. Children go first, so that a parent
// doesn't wake to find one stopped.
fn ProcessTree.signal_held(edit self, signal: unix.SignalKind) -> Bool {
  // Only what was sent SIGSTOP is signaled, and each one after all that were sent it later.
  claim before send(process, sent) { sent == signal and (old @signaled).has(process) }
  claim before send(process, _) {
    every at in 0..(old @signaled).size {
      if (old @signaled).keys()[at] == process {
        every later in (old @signaled).keys()[at + 1..] { send(later, signal) called }
      }
    }
  }

  claim if succeeds {
    @signaled.is_empty() and every process in old @signaled { send(process, signal) called }
  }

  claim if succeeds { result == send(old @leader, signal) returned true }

  var has_reached_leader = false
  for process in reverse @signaled.keys() {
    was_there = send(process, signal)
    if was_there and process == @leader { has_reached_leader = true }
  }

  @signaled = Set()
  has_reached_leader
}

// Returns false if the process has exited.
fn send(process: ProcessId, signal: unix.SignalKind) -> Bool {
  claim if succeeds {
    result
      == (ProcessControl.signal_exact(process.pid, process.start_time, signal) returned :done
        or ProcessControl.signal(process.pid, signal) returned :done)
  }

  claim if succeeds and not result {
    (ProcessControl.signal_exact returned :failed(:missing) and live_stat(process) returned none)
      or ProcessControl.signal returned :failed(:missing)
  }

  // **A rig isn't lost needlessly.** A resume only fails if the kernel refuses a plain SIGCONT.
  claim if fails and signal is :cont {
    ProcessControl.signal(process.pid, :cont) returned :failed(_)
  }

  claim if succeeds and signal is not :cont { has_met_no_error() }

  // No other signal can reach a stranger that has been given the pid.
  claim before ProcessControl.signal(_, sent) { sent is :cont }

  send_exact(process, signal) catch e {
    if signal is :cont { resume_by_pid(process.pid) } else { fail e }
  }
}

fn send_exact(process: ProcessId, signal: unix.SignalKind) -> Bool {
  loop {
    match ProcessControl.signal_exact(process.pid, process.start_time, signal) {
      :done => return true
      :failed(:missing) => if live_stat(process) is none { return false }
      :failed(reason) => fail io.error("/proc/{process.pid}", reason)
    }
  }
}

// Checking a start time takes a file descriptor and some memory, and a rollback has to work without
// them. If the pid has been reused, a stray SIGCONT does little harm, unlike SIGSTOP or SIGKILL.
fn resume_by_pid(pid: Pid) -> Bool {
  match ProcessControl.signal(pid, :cont) {
    :done => true
    :failed(:missing) => false
    :failed(reason) => fail io.error("/proc/{pid}", reason)
  }
}

fn are_threads_still(pid: Pid) -> Bool {
  claim if succeeds and result {
    last threads_of(pid) returned some(threads)
      and every thread in threads { is_thread_still(pid, thread) returned true }
  }

  threads = threads_of(pid) else return false
  threads.all(thread => is_thread_still(pid, thread))
}

fn is_thread_still(pid: Pid, thread: Str) -> Bool {
  claim if succeeds and result {
    last proc.thread_stat_of(pid, thread) returned some(stat) and stat.is_still
  }

  proc.thread_stat_of(pid, thread) is some(stat) and stat.is_still
}
