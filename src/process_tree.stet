// Stops and resumes all the processes of one driver, which it finds in /proc.
//
// A signal to the driver's process group wouldn't do. It misses a process that has left the group,
// as `timeout` and `setsid` do. It can also stop a child between vfork and exec, and the parent
// then waits for that child and never stops. So a process is only signaled once its parent has
// stopped.
//
// While an exec from a second thread replaces a process's first thread, a read or a signal can find
// the old one, which has exited, or nothing at all. So no single answer shows that a process has
// gone.
import codec
import io
import system
import tasks
import unix

pub type Pid = Int where it > 1

// The start time tells a process from a later one that's given the same pid.
data ProcessId { pid: Pid, start_time: Int }

// `watcher` is the process that std/exec puts above a child with `group: :tree`. It adopts the
// driver's orphans, so everything that the driver starts stays below it.
pub type ProcessTree {
  watcher: ProcessId,
  leader: ProcessId,
  signaled: Set<ProcessId> = Set(),  // These were sent SIGSTOP, with parents before children.
}

// Fails unless this kernel lists each thread's children.
pub fn check_support() { _ = io.read("/proc/thread-self/children") }

// Returns the tree of a child that has just been started, or none if it or its watcher has gone.
pub fn ProcessTree.of(leader: Pid) -> ProcessTree? {
  stat = try stat_of(leader)
  watcher = try Pid.of(stat.parent)
  watcher_stat = try stat_of(watcher)
  if watcher_stat.parent != Process.pid() { return none }  // A stranger has adopted the child.
  ProcessTree {
    watcher: ProcessId { pid: watcher, start_time: watcher_stat.start_time },
    leader: ProcessId { pid: leader, start_time: stat.start_time },
  }
}

// Returns false once the watcher has been killed, or has exited. The driver's own process then
// dies too, and what it started can't be found from here.
pub fn ProcessTree.is_watched(self) -> Bool { not is_doomed(@watcher) }

// The same, but it's true if /proc can't be read, since killing has to work without that.
pub fn ProcessTree.seems_watched(self) -> Bool {
  @is_watched() catch _ { true }
}

// Returns true if the driver's own process has exited, or is bound to.
pub fn ProcessTree.has_died(self) -> Bool {
  has_fatal_signal(@leader) or is_doomed(@leader) or not @is_watched()
}

// Resumes the driver's own process if it has been killed, since only SIGKILL ends a stopped one.
pub fn ProcessTree.let_die(self) {
  if has_fatal_signal(@leader) { _ = send(@leader, :cont) }
}

pub type Progress = stopping | stopped | dead

// Sends SIGSTOP to each process that's ready for it. Call it until it no longer returns :stopping.
pub fn ProcessTree.advance_stop(edit self) -> Progress {
  // **Stopped means stopped.** Two passes have met the same processes, and found them all still.
  claim if succeeds and result is :stopped {
    ProcessTree.stop_pass.calls.size == 2
      and last ProcessTree.stop_pass returned some(met)
      and every ProcessTree.stop_pass returned other { other == met }
  }

  // The watcher was still there afterward, so no process had been handed to init.
  claim if succeeds and result is :stopped {
    after ProcessTree.stop_pass(_) returned _ { ProcessTree.is_watched returned true }
  }

  // Only the kernel says that the driver has died, or that it hasn't.
  claim if succeeds {
    if result is :dead {
      send(old @leader, :stop) returned false or ProcessTree.is_watched returned false
    } else {
      send(old @leader, :stop) returned true
    }
  }

  // Even after a failure, `release` can take back every stop that was sent.
  claim before send(_, signal) { signal is :stop }
  claim has_recorded_signals(old @signaled, @signaled)

  // What an error hides may still be running, so none is ignored.
  claim if succeeds { has_met_no_error() }

  if not send(@leader, :stop) { return :dead }
  @signaled.add(@leader)

  // A pass misses the orphans of a process that exits in the middle of it. The second pass finds
  // those. It can miss theirs in turn, so it only counts if it meets nothing new.
  first = @stop_pass() else return :stopping
  if @stop_pass() != first { return :stopping }
  if @is_watched() { :stopped } else { :dead }
}

spec fn has_recorded_signals(before: Set<ProcessId>, after: Set<ProcessId>) -> Bool {
  (every process in before { after.has(process) })
    and every send(process, _) returned was_there { not was_there or after.has(process) }
}

spec fn has_met_no_error() -> Bool {
  send never failed and read_if_there never failed and threads_of never failed
}

// Returns the processes that it met, or none unless they had all stopped.
fn ProcessTree.stop_pass(edit self) -> List<Pid>? {
  // A process is only signaled once its parent has stopped.
  claim before ProcessTree.stop_child(_, parent, _) {
    parent == old @watcher.pid or are_threads_still(parent) returned true
  }

  // It has gone from the watcher down through every process's children, and each one was still.
  claim if succeeds and result is some(met) {
    children_of(old @watcher.pid) called
      and every children_of(_) returned children {
        children is some(pids) and every pid in pids { met.has(pid) }
      }
      and every pid in met {
        are_threads_still(pid) returned true and children_of(pid) called
      }
  }

  claim has_recorded_signals(old @signaled, @signaled)
  claim if succeeds { has_met_no_error() }

  var has_stopped = true, met = List<Pid>(), parents: List<Pid> = [@watcher.pid]
  while parents.pop() is some(parent) {
    invariant every pid in parents { pid == @watcher.pid or are_threads_still(pid) returned true }
    invariant has_recorded_signals(old @signaled, @signaled) and has_met_no_error()
    invariant parents.has(@watcher.pid) or children_of(@watcher.pid) called
    invariant every children_of(_) returned children {
      children is some(pids) and every pid in pids { met.has(pid) }
    }

    invariant if has_stopped {
      every pid in met {
        are_threads_still(pid) returned true and (parents.has(pid) or children_of(pid) called)
      }
    }

    for pid in try children_of(parent) {
      invariant has_recorded_signals(old @signaled, @signaled) and has_met_no_error()

      met.push(pid)
      if @stop_child(parent, pid) { parents.push(pid) } else { has_stopped = false }
    }
  }

  if has_stopped { met } else { none }
}

// Returns true if an earlier pass signaled this process, and all its threads have stopped.
fn ProcessTree.stop_child(edit self, parent: Pid, pid: Pid) -> Bool {
  claim if succeeds and result { are_threads_still(pid) returned true }
  claim has_recorded_signals(old @signaled, @signaled)
  claim if succeeds { has_met_no_error() }

  stat = stat_of(pid) else return false
  if stat.parent != parent { return false }  // It has been adopted, or its pid reused.
  process = ProcessId { pid, start_time: stat.start_time }
  if @signaled.has(process) and are_threads_still(pid) { return true }
  _ = send(process, :stop)
  @signaled.add(process)
  false
}

// Looks at all of the driver's processes, and signals none. Returns false if one is running, or
// goes in the middle of this, or if they can't be found.
pub fn ProcessTree.is_still(self) -> Bool {
  claim send never called

  var pending = children_of(@watcher.pid) else return false
  while pending.pop() is some(pid) {
    if not are_threads_still(pid) { return false }
    pending.append(children_of(pid) else return false)
  }

  @is_watched()
}

// Resumes what has stopped, and discards each SIGSTOP that's still pending. Returns false if the
// driver's own process has exited.
pub fn ProcessTree.release(edit self) -> Bool {
  claim before send(_, signal) { signal is :cont }
  claim every process in old @signaled { send(process, :cont) called }
  claim result == (send(old @leader, :cont) returned true)

  @signal_held(:cont) catch e { panic("a process that took SIGSTOP can be resumed: {e}") }
}

// Kills what was sent SIGSTOP, without letting it run again.
pub fn ProcessTree.kill_held(edit self) { _ = @signal_held(:kill) }

// Returns whether the signal reached the driver's own process. Children go first, so that a parent
// doesn't wake to find one stopped.
fn ProcessTree.signal_held(edit self, signal: unix.SignalKind) -> Bool {
  // Only what was sent SIGSTOP is signaled, and each one after all that were sent it later.
  claim before send(process, sent) { sent == signal and (old @signaled).has(process) }
  claim before send(process, _) {
    every at in 0..(old @signaled).size {
      if (old @signaled).keys()[at] == process {
        every later in (old @signaled).keys()[at + 1..] { send(later, signal) called }
      }
    }
  }

  claim if succeeds {
    @signaled.is_empty() and every process in old @signaled { send(process, signal) called }
  }

  claim if succeeds { result == send(old @leader, signal) returned true }

  var has_reached_leader = false
  for process in reverse @signaled.keys() {
    was_there = send(process, signal)
    if was_there and process == @leader { has_reached_leader = true }
  }

  @signaled = Set()
  has_reached_leader
}

// Returns false if the process has exited.
fn send(process: ProcessId, signal: unix.SignalKind) -> Bool {
  claim if succeeds {
    result
      == (ProcessControl.signal_exact(process.pid, process.start_time, signal) returned :done
        or ProcessControl.signal(process.pid, signal) returned :done)
  }

  claim if succeeds and not result {
    (ProcessControl.signal_exact returned :failed(:missing) and live_stat(process) returned none)
      or ProcessControl.signal returned :failed(:missing)
  }

  // **A rig isn't lost needlessly.** A resume only fails if the kernel refuses a plain SIGCONT.
  claim if fails and signal is :cont {
    ProcessControl.signal(process.pid, :cont) returned :failed(_)
  }

  claim if succeeds and signal is not :cont { has_met_no_error() }

  // No other signal can reach a stranger that has been given the pid.
  claim before ProcessControl.signal(_, sent) { sent is :cont }

  send_exact(process, signal) catch e {
    if signal is :cont { resume_by_pid(process.pid) } else { fail e }
  }
}

fn send_exact(process: ProcessId, signal: unix.SignalKind) -> Bool {
  loop {
    match ProcessControl.signal_exact(process.pid, process.start_time, signal) {
      :done => return true
      :failed(:missing) => if live_stat(process) is none { return false }
      :failed(reason) => fail io.error("/proc/{process.pid}", reason)
    }
  }
}

// Checking a start time takes a file descriptor and some memory, and a rollback has to work without
// them. If the pid has been reused, a stray SIGCONT does little harm, unlike SIGSTOP or SIGKILL.
fn resume_by_pid(pid: Pid) -> Bool {
  match ProcessControl.signal(pid, :cont) {
    :done => true
    :failed(:missing) => false
    :failed(reason) => fail io.error("/proc/{pid}", reason)
  }
}

// A killed process may take any time to go, and accepts signals meanwhile.
fn is_doomed(process: ProcessId) -> Bool {
  if read_status("/proc/{process.pid}/status")?.has_pending_kill == true { return true }

  // SIGKILL doesn't show there if it was sent to one thread, or once an exit had begun.
  stat = live_stat(process) else return true
  stat.is_exiting and are_threads_exiting(process)
}

// How long a thread that's awake gets to act on a signal.
const signal_patience = 1s

// Returns true if the process has been sent a signal that will end it as soon as it can run.
fn has_fatal_signal(process: ProcessId) -> Bool {
  deadline = Clock.monotonic() + signal_patience
  loop {
    exposed = statuses_of(process.pid).filter(thread => thread.has_fatal_signal)
    if exposed.is_empty() { return false }
    if exposed.any(thread => thread.is_held) or is_doomed(process) { return true }

    // A thread in sigwait shows no block on the signals that it waits for, so see what it does.
    if Clock.monotonic() >= deadline or tasks.sleep(1ms) is not :woke { return false }
  }
}

// Returns the status of each of the process's threads that's still there.
fn statuses_of(pid: Pid) -> List<Status> {
  first = read_status("/proc/{pid}/status") else return []
  if first.thread_count == 1 { return [first] }
  threads = threads_of(pid) else return []
  threads.filter_map(thread => read_status("/proc/{pid}/task/{thread}/status"))
}

fn are_threads_exiting(process: ProcessId) -> Bool {
  claim if succeeds { has_met_no_error() }

  pid = process.pid
  loop {
    threads = threads_of(pid) else []
    for thread in threads {
      if read_stat("/proc/{pid}/task/{thread}/stat")?.is_exiting == false { return false }
    }

    // One of them may have taken the first's place since, or started another before it went. So the
    // first is read again, and the threads that it counts have to be just those that were read.
    stat = live_stat(process) else return true
    if not stat.is_exiting { return false }
    if Set.of(threads).size == stat.thread_count and threads_of(pid) == threads { return true }
  }
}

fn are_threads_still(pid: Pid) -> Bool {
  claim if succeeds and result {
    last threads_of(pid) returned some(threads)
      and every thread in threads { is_thread_still(pid, thread) returned true }
  }

  threads = threads_of(pid) else return false
  threads.all(thread => is_thread_still(pid, thread))
}

fn is_thread_still(pid: Pid, thread: Str) -> Bool {
  claim if succeeds and result { last read_stat(_) returned some(stat) and stat.is_still }

  read_stat("/proc/{pid}/task/{thread}/stat") is some(stat) and stat.is_still
}

// This and the functions below return none if the process, or a thread of it, has just gone.
fn children_of(pid: Pid) -> List<Pid>? {
  claim if succeeds { has_met_no_error() }

  var children = List<Pid>()
  for thread in try threads_of(pid) {
    listing = try read_if_there("/proc/{pid}/task/{thread}/children")
    for word in listing.words() {
      children.push(parse_pid(word) else panic("/proc lists pids"))
    }
  }

  children
}

fn threads_of(pid: Pid) -> List<Text>? {
  io.list_names("/proc/{pid}/task") catch e {
    if means_gone(e) { return none } else { fail e }
  }
}

// Returns none if the process has exited, whether or not it has been reaped.
fn live_stat(process: ProcessId) -> Stat? {
  claim if succeeds and result is none {
    any stat_of(pid) returned found {
      pid == process.pid and (found?.start_time != process.start_time or found?.has_exited == true)
    }
  }

  stat = try stat_of(process.pid)
  if stat.start_time == process.start_time and not stat.has_exited { stat } else { none }
}

// Only a process that /proc hides could use these up.
const max_reads = 100

// Returns none if no process has this pid.
pub fn stat_of(pid: Pid) -> Stat? {
  // **Gone means gone.** That's never taken from /proc, but from kill(2), which an exec can't fool.
  claim if succeeds and result is none { last Process.is_alive(pid) returned false }

  path: Path = "/proc/{pid}/stat"
  for _ in 0..max_reads {
    // A thread that's reaped in the middle of the read shows no threads, and no parent.
    if read_stat(path) is some(stat) and stat.thread_count > 0 { return stat }
    if not Process.is_alive(pid) { return none }
  }

  fail io.error(path, :missing)
}

fn read_stat(path: Path) -> Stat? {
  parse_stat(try read_if_there(path)) else panic("a stat file is as proc(5) describes")
}

fn read_status(path: Path) -> Status? {
  parse_status(try read_if_there(path)) else panic("a status file is as proc(5) describes")
}

fn read_if_there(path: Path) -> List<u8>? {
  io.read(path) catch e {
    if means_gone(e) { return none } else { fail e }
  }
}

// A process that goes in the middle of a call gives ESRCH, and not a missing file.
fn means_gone(error: io.Error) -> Bool {
  error.reason is :missing or FileInfo.take_cause(error.reason)?.name() == "ESRCH"
}

// A thread is still if it has been stopped, by a signal or a debugger, or has exited. A process
// shows as a zombie once its first thread has exited, but has only exited if no other is left.
pub data Stat {
  is_still: Bool,
  is_exiting: Bool,
  has_exited: Bool,
  thread_count: Int,
  parent: Int,
  group: Int,
  session: Int,
  start_time: Int,
}

const sigkill_bit = 0x100    // This is in a set of signals.
const exiting_flags = 0x404  // These are the kernel's PF_SIGNALED and PF_EXITING.

fn parse_stat(line: [u8]) -> Stat? {
  // The program's name comes in parentheses, and may contain any byte.
  (_, after_name) = line.cut_last(')')
  fields = (try after_name).words().list()
  state = try fields.first()
  flags = try (try fields.get(6)).to_int()
  thread_count = try (try fields.get(17)).to_int()
  pending = try (try fields.get(28)).to_int()
  Stat {
    is_still: state[0] is 'T' | 't' | 'Z' | 'X',
    is_exiting: (flags & exiting_flags) != 0 or (pending & sigkill_bit) != 0,
    has_exited: state[0] is 'Z' | 'X' and thread_count == 1,
    thread_count,
    parent: try (try fields.get(1)).to_int(),
    group: try (try fields.get(2)).to_int(),
    session: try (try fields.get(3)).to_int(),
    start_time: try (try fields.get(19)).to_int(),
  }
}

// This is of one thread.
data Status {
  has_pending_kill: Bool,  // A SIGKILL that's sent to a whole process shows until that's reaped.
  has_fatal_signal: Bool,  // One that's pending would end the process, and this thread can take it.
  is_held: Bool,           // It's stopped, or in a wait that a signal may not end.
  thread_count: Int,
}

// These are SIGCHLD, SIGCONT, the four that stop a process, SIGURG and SIGWINCH.
const harmless_by_default: u64 = 0x087f_0000

fn parse_status(status: [u8]) -> Status? {
  state = try (try field_of(status, "State:")).first()
  shared = try signal_set(status, "ShdPnd:")

  // An exec sends SIGKILL to the process's other threads, so one thread's says nothing of the rest.
  pending = shared | ((try signal_set(status, "SigPnd:")) & ~u64(sigkill_bit))
  var survived = harmless_by_default
  for name in ["SigCgt:", "SigIgn:", "SigBlk:"] { survived |= try signal_set(status, name) }
  Status {
    has_pending_kill: (shared & sigkill_bit) != 0,
    has_fatal_signal: (pending & ~survived) != 0 and state is not 'Z' | 'X',
    is_held: state is 'T' | 't' | 'D',
    thread_count: try (try field_of(status, "Threads:")).to_int(),
  }
}

fn field_of(status: [u8], name: Str) -> [u8]? {
  line = try status.split('\n').first_where(line => line.starts_with(name))
  line[name.size..].trim()
}

// Signal n is bit n - 1.
fn signal_set(status: [u8], name: Str) -> u64? {
  (try codec.from_hex(try field_of(status, name))).be64(0)
}

pub fn parse_pid(word: [u8]) -> Pid? { Pid.of(try word.to_int()) }
