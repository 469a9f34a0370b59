// Reads and parses /proc.
//
// While an exec from a second thread replaces a process's first thread, a read or a signal can find
// the old one, which has exited, or nothing at all. So no single answer shows that a process has
// gone.
import codec
import io
import system
import unix

pub type Pid = Int where it > 1

// The start time tells a process from a later one that's given the same pid.
pub data ProcessId { pid: Pid, start_time: Int }

// Fails unless this kernel lists each thread's children.
pub fn check_support() { _ = io.read("/proc/thread-self/children") }

// A file that's missing isn't an error, but any other failure may hide a running process.
pub spec fn has_read_without_error() -> Bool {
  read_if_there never failed and threads_of never failed
}

pub fn list_processes() -> Map<Pid, Stat> {
  var processes = Map<Pid, Stat>()
  for name in io.list_names("/proc") {
    pid = parse_pid(name) else continue
    if stat_of(pid) is some(stat) { processes[pid] = stat }
  }

  processes
}

// Returns none if the process, or a thread of it, has just gone.
pub fn children_of(pid: Pid) -> List<Pid>? {
  claim if succeeds { has_read_without_error() }

  var children = List<Pid>()
  for thread in try threads_of(pid) {
    listing = try read_if_there("/proc/{pid}/task/{thread}/children")
    for word in listing.words() {
      children.push(parse_pid(word) else panic("/proc lists pids"))
    }
  }

  children
}

// Returns none if the process has just gone.
pub fn threads_of(pid: Pid) -> List<Text>? {
  io.list_names("/proc/{pid}/task") catch e {
    if means_gone(e) { return none } else { fail e }
  }
}

// Returns the status of each of the process's threads that's still there.
pub fn statuses_of(pid: Pid) -> List<Status> {
  first = status_of(pid) else return []
  if first.thread_count == 1 { return [first] }
  threads = threads_of(pid) else return []
  threads.filter_map(thread => read_status("/proc/{pid}/task/{thread}/status"))
}

// Returns none if the process has exited, whether or not it has been reaped.
pub fn live_stat(process: ProcessId) -> Stat? {
  claim if succeeds and result is none {
    any stat_of(pid) returned found {
      pid == process.pid and (found?.start_time != process.start_time or found?.has_exited == true)
    }
  }

  stat = try stat_of(process.pid)
  if stat.start_time == process.start_time and not stat.has_exited { stat } else { none }
}

// Only a process that /proc hides could use these up.
pub const max_reads = 100

// Returns none if no process has this pid.
pub fn stat_of(pid: Pid) -> Stat? {
  // **Gone means gone.** That's never taken from /proc, but from kill(2), which an exec can't fool.
  claim if succeeds and result is none { last Process.is_alive(pid) returned false }

  path: Path = "/proc/{pid}/stat"
  for _ in 0..max_reads {
    // A thread that's reaped in the middle of the read shows no threads, and no parent.
    if read_stat(path) is some(stat) and stat.thread_count > 0 { return stat }
    if not Process.is_alive(pid) { return none }
  }

  fail io.error(path, :missing)
}

// Returns none if the thread has just gone.
pub fn thread_stat_of(pid: Pid, thread: Str) -> Stat? {
  read_stat("/proc/{pid}/task/{thread}/stat")
}

// Returns the status of the process's first thread, or none if that has just gone.
pub fn status_of(pid: Pid) -> Status? { read_status("/proc/{pid}/status") }

fn read_stat(path: Path) -> Stat? {
  parse_stat(try read_if_there(path)) else panic("a stat file is as proc(5) describes")
}

fn read_status(path: Path) -> Status? {
  parse_status(try read_if_there(path)) else panic("a status file is as proc(5) describes")
}

fn read_if_there(path: Path) -> List<u8>? {
  io.read(path) catch e {
    if means_gone(e) { return none } else { fail e }
  }
}

// A process that goes in the middle of a call gives ESRCH, and not a missing file.
fn means_gone(error: io.Error) -> Bool {
  error.reason is :missing or FileInfo.take_cause(error.reason)?.name() == "ESRCH"
}

// A thread is still if it has been stopped, by a signal or a debugger, or has exited. A process
// shows as a zombie once its first thread has exited, but has only exited if no other is left.
pub data Stat {
  is_still: Bool,
  is_exiting: Bool,
  has_exited: Bool,
  thread_count: Int,
  parent: Int,
  group: Int,
  session: Int,
  start_time: Int,
}

const sigkill_bit = 0x100    // This is in a set of signals.
const exiting_flags = 0x404  // These are the kernel's PF_SIGNALED and PF_EXITING.

fn parse_stat(line: [u8]) -> Stat? {
  // The program's name comes in parentheses, and may contain any byte.
  (_, after_name) = line.cut_last(')')
  fields = (try after_name).words().list()
  state = try fields.first()
  flags = try (try fields.get(6)).to_int()
  thread_count = try (try fields.get(17)).to_int()
  pending = try (try fields.get(28)).to_int()
  Stat {
    is_still: state[0] is 'T' | 't' | 'Z' | 'X',
    is_exiting: (flags & exiting_flags) != 0 or (pending & sigkill_bit) != 0,
    has_exited: state[0] is 'Z' | 'X' and thread_count == 1,
    thread_count,
    parent: try (try fields.get(1)).to_int(),
    group: try (try fields.get(2)).to_int(),
    session: try (try fields.get(3)).to_int(),
    start_time: try (try fields.get(19)).to_int(),
  }
}

// This is of one thread.
pub data Status {
  has_pending_kill: Bool,    // A SIGKILL that's sent to a whole process shows until that's reaped.
  has_own_kill: Bool,        // SIGKILL is pending for this thread, and perhaps for no other.
  shows_fatal_signal: Bool,  // A pending one would end the process, and this thread can take it.
  is_held: Bool,             // It's stopped, or in a wait that a signal may not end.
  thread_count: Int,
}

// These are SIGCHLD, SIGCONT, the four that stop a process, SIGURG and SIGWINCH.
const harmless_by_default: u64 = 0x087f_0000

fn parse_status(status: [u8]) -> Status? {
  state = try (try field_of(status, "State:")).first()
  shared = try signal_set(status, "ShdPnd:")
  own = try signal_set(status, "SigPnd:")
  var survived = harmless_by_default
  for name in ["SigCgt:", "SigIgn:", "SigBlk:"] { survived |= try signal_set(status, name) }
  Status {
    has_pending_kill: (shared & sigkill_bit) != 0,
    has_own_kill: (own & sigkill_bit) != 0,
    shows_fatal_signal: ((shared | own) & ~survived) != 0 and state is not 'Z' | 'X',
    is_held: state is 'T' | 't' | 'D',
    thread_count: try (try field_of(status, "Threads:")).to_int(),
  }
}

fn field_of(status: [u8], name: Str) -> [u8]? {
  line = try status.split('\n').first_where(line => line.starts_with(name))
  line[name.size..].trim()
}

// Signal n is bit n - 1.
fn signal_set(status: [u8], name: Str) -> u64? {
  (try codec.from_hex(try field_of(status, name))).be64(0)
}

fn parse_pid(word: [u8]) -> Pid? { Pid.of(try word.to_int()) }
