// Stops and resumes all the processes of one driver, which it finds in /proc.
//
// A signal to the driver's process group wouldn't do. It misses a process that has left the group,
// as `timeout` and `setsid` do. It can also stop a child between vfork and exec, and the parent
// then waits for that child and never stops. So a process is only signaled once its parent has
// stopped.
import io
import system
import unix

pub type Pid = Int where it > 1

// The start time tells a process from a later one that's given the same pid.
data ProcessId { pid: Pid, start_time: Int }

// `watcher` is the process that std/exec puts above a child with `group: :tree`. It adopts the
// driver's orphans, so everything that the driver starts stays below it.
pub type ProcessTree {
  watcher: Pid,
  leader: ProcessId,
  signaled: Set<ProcessId> = Set(),  // These were sent SIGSTOP, with parents before children.
}

// Fails unless this kernel lists each thread's children.
pub fn check_support() { _ = io.read("/proc/thread-self/children") }

// Returns the tree of a child that has just been started, or none if it has already exited.
pub fn ProcessTree.of(leader: Pid) -> ProcessTree? {
  stat = try read_stat("/proc/{leader}/stat")

  // Its parent is only init if the watcher has been killed, which kills the child too.
  watcher = try Pid.of(stat.parent)
  ProcessTree { watcher, leader: ProcessId { pid: leader, start_time: stat.start_time } }
}

pub type Progress = stopping | stopped | dead

// Sends SIGSTOP to each process that's ready for it. Call it until it no longer returns :stopping.
pub fn ProcessTree.advance_stop(edit self) -> Progress {
  if not send(@leader, :stop) { return :dead }
  @signaled.add(@leader)

  // A pass misses the orphans of a process that exits in the middle of it. The second pass finds
  // those. It can miss theirs in turn, so it only counts if it meets nothing new.
  first = @stop_pass() else return :stopping
  if @stop_pass() == first { :stopped } else { :stopping }
}

// Returns the processes that it met, or none unless they had all stopped.
fn ProcessTree.stop_pass(edit self) -> List<Pid>? {
  var has_stopped = true, met = List<Pid>(), parents: List<Pid> = [@watcher]
  while parents.pop() is some(parent) {
    for pid in try children_of(parent) {
      met.push(pid)
      if @stop_child(parent, pid) { parents.push(pid) } else { has_stopped = false }
    }
  }

  if has_stopped { met } else { none }
}

// Returns true if an earlier pass signaled this process, and all its threads have stopped.
fn ProcessTree.stop_child(edit self, parent: Pid, pid: Pid) -> Bool {
  stat = read_stat("/proc/{pid}/stat") else return false
  if stat.parent != parent { return false }  // It has been adopted, or its pid reused.
  process = ProcessId { pid, start_time: stat.start_time }
  if @signaled.has(process) and are_threads_still(pid) { return true }
  _ = send(process, :stop)
  @signaled.add(process)
  false
}

// Resumes what has stopped, and discards each SIGSTOP that's still pending. Returns false if the
// driver's own process has exited.
pub fn ProcessTree.release(edit self) -> Bool {
  @signal_held(:cont) catch e { panic("a process that took SIGSTOP can be resumed: {e}") }
}

// Kills what was sent SIGSTOP, without letting it run again.
pub fn ProcessTree.kill_held(edit self) { _ = @signal_held(:kill) }

// Returns whether the signal reached the driver's own process. Children go first, so that a parent
// doesn't wake to find one stopped.
fn ProcessTree.signal_held(edit self, signal: unix.SignalKind) -> Bool {
  var has_reached_leader = false
  for process in reverse @signaled.keys() {
    was_there = send(process, signal)
    if was_there and process == @leader { has_reached_leader = true }
  }

  @signaled = Set()
  has_reached_leader
}

// Returns false if the process has exited.
fn send(process: ProcessId, signal: unix.SignalKind) -> Bool {
  match ProcessControl.signal_exact(process.pid, process.start_time, signal) {
    :done => true
    :failed(:missing) => false
    :failed(:too_many) if signal is :cont => resume_by_pid(process.pid)
    :failed(reason) => fail io.error("/proc/{process.pid}", reason)
  }
}

// Checking a start time takes a file descriptor, and a rollback has to work when none is free. If
// the pid has been reused, a stray SIGCONT does little harm, unlike a SIGSTOP or a SIGKILL.
fn resume_by_pid(pid: Pid) -> Bool {
  match ProcessControl.signal(pid, :cont) {
    :done => true
    :failed(:missing) => false
    :failed(reason) => fail io.error("/proc/{pid}", reason)
  }
}

fn are_threads_still(pid: Pid) -> Bool {
  threads = threads_of(pid) else return false
  threads.all(thread => read_stat("/proc/{pid}/task/{thread}/stat") is some(stat) and stat.is_still)
}

// This and the functions below return none if the process, or a thread of it, has just gone.
fn children_of(pid: Pid) -> List<Pid>? {
  var children = List<Pid>()
  for thread in try threads_of(pid) {
    listing = try read_if_there("/proc/{pid}/task/{thread}/children")
    for word in listing.words() {
      children.push(parse_pid(word) else panic("/proc lists pids"))
    }
  }

  children
}

fn threads_of(pid: Pid) -> List<Text>? {
  io.list_names("/proc/{pid}/task") catch e {
    if means_gone(e) { return none } else { fail e }
  }
}

fn read_stat(path: Path) -> Stat? {
  parse_stat(try read_if_there(path)) else panic("a stat file is as proc(5) describes")
}

fn read_if_there(path: Path) -> List<u8>? {
  io.read(path) catch e {
    if means_gone(e) { return none } else { fail e }
  }
}

// A process that goes in the middle of a call gives ESRCH, and not a missing file.
fn means_gone(error: io.Error) -> Bool {
  error.reason is :missing or FileInfo.take_cause(error.reason)?.name() == "ESRCH"
}

// A thread is still if it has been stopped, by a signal or a debugger, or has exited.
data Stat { is_still: Bool, parent: Int, start_time: Int }

fn parse_stat(line: [u8]) -> Stat? {
  // The program's name comes in parentheses, and may contain any byte.
  (_, after_name) = line.cut_last(')')
  fields = (try after_name).words().list()
  state = try fields.first()
  Stat {
    is_still: state[0] is 'T' | 't' | 'Z' | 'X',
    parent: try (try fields.get(1)).to_int(),
    start_time: try (try fields.get(19)).to_int(),
  }
}

fn parse_pid(word: [u8]) -> Pid? { Pid.of(try word.to_int()) }
