// A model of what Linux shows in /proc and does with signals. Unlike a real kernel, it can make a
// process fork or exit between any two of the freezer's calls.
import system
import unix

// A busy thread is in a system call, so it only stops once that has ended.
pub table ThreadState | letter: Str {
  running             | "S"
  busy                | "D"
  stopped             | "T"
  exited              | "Z"
}

pub data Task {
  parent: Int,
  start_time: Int,
  threads: List<ThreadState>,
  group: Int = 0,
  session: Int = freezer_pid,
  must_stop: Bool = false,
  is_killed: Bool = false,   // SIGKILL is pending.
  has_term: Bool = false,    // SIGTERM is pending, and isn't handled, ignored or blocked.
  is_exiting: Bool = false,  // All of its threads are on their way out.
  replaced_at: Int? = none,  // An exec has left the old first thread here, for a moment.
}

pub fn Task.is_running(self) -> Bool { @threads.any(state => state is :running | :busy) }
pub fn Task.has_exited(self) -> Bool { @threads.all(state => state is :exited) }
pub fn Task.is_doomed(self) -> Bool { @has_term or @is_going() }

// SIGTERM does nothing until a thread runs.
fn Task.is_going(self) -> Bool {
  @is_killed or @is_exiting or @has_exited() or (@has_term and @threads.has(:running))
}

// A thread that exits goes at once, but the first is kept until the process is reaped.
fn Task.listed_threads(self) -> List<Int> {
  List.filled_by(@threads.size, thread => thread).filter(thread => {
    thread == 0 or @threads[thread] is not :exited or @replaced_at == thread
  })
}

// How a call about a process goes wrong if an exec replaces its first thread in the middle of it.
// In each, `signal_exact` says that the process is missing.
pub type Tear =
  | stale     // A read shows the old first thread as reaped, and a listing is empty.
  | missing   // There's no such file or folder.
  | repeated  // A read is as in `stale`, and a listing has the first thread twice.

pub type Action =
  | block   // The thread enters a long system call.
  | finish  // Its call ends. So do the next three, which may have been that call.
  | fork
  | add_thread
  | exit_thread
  | exec  // The next step of an exec from a second thread. Four of these make a whole one.
  | leave_group
  | kill       // Someone sends it SIGKILL, which the kernel drops if it's already exiting.
  | terminate  // The same, with SIGTERM.
  | begin_exit
  | die   // The whole process has gone, and the watcher or init adopts its children.
  | reap  // Its parent collects it, if it has exited and the parent is running.

// This happens once the freezer has made `delay` more calls, counted from the move before it.
pub data Move { delay: Int, action: Action, pid: Int, thread: Int = 0 }

pub const watcher_pid = 10
const init_pid = 1
const freezer_pid = 4242  // This is FakeProcess's, and so is its session.

pub shared type FakeKernel {
  pub tasks: Map<Int, Task> = Map(),
  pub watcher: Task = Task { parent: freezer_pid, start_time: 1, threads: [:running] },
  pub moves: List<Move> = [],
  pub signals: List<Text> = [],  // These reached a process, and are written as in "stop 11".
  pub last_pid: Int = watcher_pid,
  pub tear: Tear = :stale,
  pub torn: Set<Int> = Set(),  // The current call goes wrong if it's about one of these processes.
  pub call_count: Int = 0,
  pub denied_call: Int? = none,           // The call that brings `call_count` to this fails.
  pub calls_until_shortage: Int? = none,  // Later calls fail if they need a file descriptor.
}

// Adds a process, and returns its pid. They count up from 11.
pub fn FakeKernel.spawn(
  edit self,
  parent: Int,
  take threads: List<ThreadState> = [:running],
) -> Int {
  @last_pid += 1
  group = @tasks.get(parent)?.group else @last_pid
  @tasks[@last_pid] = Task { parent, start_time: 1000 + @last_pid, threads, group }
  @last_pid
}

pub fn FakeKernel.act(edit self, action: Action, pid: Int, thread: Int = 0) {
  if pid == watcher_pid { return @act_on_watcher(action) }
  task = copy @tasks.get(pid) else return
  is_active = task.threads.get(thread) is some(:running | :busy)
  after_call: ThreadState = if task.must_stop { :stopped } else { :running }
  @tasks[pid].replaced_at = none
  match action {
    :exec => if task.replaced_at is none and not task.is_doomed() { @advance_exec(pid, after_call) }
    :block => if is_active { @tasks[pid].threads[thread] = :busy }
    :finish => if is_active { @tasks[pid].threads[thread] = after_call }
    :fork => if is_active {
      @tasks[pid].threads[thread] = after_call
      _ = @spawn(pid)
    }
    :add_thread => if is_active {
      @tasks[pid].threads[thread] = after_call
      @tasks[pid].threads.push(after_call)
    }
    :exit_thread => if is_active { @tasks[pid].threads[thread] = :exited }
    :leave_group => if is_active and not task.is_doomed() { @tasks[pid].group = pid }
    :kill => if not task.is_exiting { @tasks[pid].is_killed = true }
    :terminate => if not task.is_exiting { @tasks[pid].has_term = true }
    :begin_exit => @tasks[pid].is_exiting = true
    :die => @tasks[pid].threads = [:exited]
    :reap => if task.has_exited() and @can_reap(task.parent) { @tasks.swap_remove(pid) }
  }

  if @tasks.get(pid)?.has_exited() == true {
    adopter = if @watcher.has_exited() { init_pid } else { watcher_pid }
    for child in @children(pid) { @tasks[child].parent = adopter }
  }
}

// The process starts a thread, which ends the others, and then takes the place of the first.
fn FakeKernel.advance_exec(edit self, pid: Int, after_call: ThreadState) {
  edit task = @tasks[pid]
  caller = task.threads.find_last_where(state => state is :running | :busy) else return
  if caller == 0 {
    task.threads[0] = after_call
    task.threads.push(after_call)
  } else if task.threads.count(state => state is not :exited) > 1 {
    task.threads = List.filled(task.threads.size, ThreadState.exited)
    task.threads[caller] = :busy
  } else {
    task.threads[caller] = :exited
    task.threads[0] = after_call
    task.replaced_at = caller
    @torn.add(pid)
  }
}

// The driver's own process is killed once the watcher has gone, and nothing else is.
fn FakeKernel.act_on_watcher(edit self, action: Action) {
  if action is :kill { @watcher.is_killed = true }
  if action is not :die { return }
  @watcher.threads = [:exited]
  for child in @children(watcher_pid) {
    @tasks[child].parent = init_pid
    if child == unix.first_child_pid { @act(:kill, child) }
  }
}

// Lets the doomed processes go, and returns true once the watcher has.
pub fn FakeKernel.pass_time(edit self) -> Bool {
  for pid in @tasks.keys() {
    if @tasks[pid].is_going() { @act(:die, pid) }
  }

  if @watcher.is_killed { @act(:die, watcher_pid) }
  if @tasks.get(unix.first_child_pid)?.has_exited() != false { @clear_up() }
  @watcher.has_exited()
}

// The watcher exits. Unless it has been killed, it first kills and reaps all that's below it.
fn FakeKernel.clear_up(edit self) {
  while not @watcher.is_killed and @children(watcher_pid).first() is some(child) {
    @act(:die, child)
    @act(:reap, child)
  }

  @act(:die, watcher_pid)
}

fn FakeKernel.can_reap(self, pid: Int) -> Bool { @tasks.get(pid)?.is_running() != false }

fn FakeKernel.children(self, pid: Int) -> List<Int> {
  @tasks.keys().filter(child => @tasks[child].parent == pid)
}

// Makes the moves that are due before a call, and returns why that call fails, if it does.
fn FakeKernel.begin_call(edit self) -> system.FsError? {
  @torn = Set()
  while @moves.first()?.delay == 0 {
    move = @moves.remove(0)
    @act(move.action, move.pid, move.thread)
  }

  if not @moves.is_empty() { @moves[0].delay -= 1 }
  @call_count += 1
  if @calls_until_shortage is some(limit) and @call_count > limit { return :too_many }
  if @denied_call == @call_count { :denied } else { none }
}

fn FakeKernel.task(self, pid: Int) -> Task? {
  if pid == watcher_pid { return @watcher }
  @tasks.get(pid)
}

// The threads are named by their positions. A child is listed under the last that hasn't exited.
fn FakeKernel.file(self, path: Str) -> Text? {
  names = (try path.strip_prefix("/proc/")).split('/').list()
  pid = try names[0].to_int()
  task = try @task(pid)
  thread = if names.size == 4 { try names[2].to_int() } else { 0 }
  is_torn = @torn.has(pid)
  if not task.listed_threads().has(thread) or (is_torn and @tear is :missing) { return none }
  state: ThreadState = if is_torn { :exited } else { task.threads[thread] }
  count = if is_torn { 0 } else { task.listed_threads().size }
  if names.last() == "stat" {
    is_exiting = task.is_exiting or (task.has_term and task.is_going())
    flags = if is_exiting or state is :exited { 0x400004 } else { 0x400000 }
    zeros = " 0".repeat(10)
    ids: Text = if is_torn { "0 -1 -1" } else { "{task.parent} {task.group} {task.session}" }
    first_fields = "{pid} (sim) {state.letter} {ids} 0 0 {flags}"
    return "{first_fields}{zeros} {count} 0 {task.start_time}{zeros}\n"
  }

  if names.last() == "status" {
    pending = (if task.is_killed { 0x100 } else { 0 }) + (if task.has_term { 0x4000 } else { 0 })
    empty_sets = ["SigPnd", "SigBlk", "SigIgn", "SigCgt"].map(set => "{set}:\t{0.hex(16)}\n")
    return "Name:\tsim\nState:\t{state.letter}\nThreads:\t{count}\nShdPnd:\t{pending.hex(16)}\n"
      + empty_sets.join("")
  }

  is_parent = task.threads.find_last_where(other => other is not :exited) == thread
  if is_parent { @children(pid).map(child => "{child} ").join("") } else { "" }
}

pub port Kernel {
  read(path: Str) -> Fs.read
  list(path: Str) -> Fs.list
  is_alive(pid: Int) readonly -> Bool
  signal(pid: Int, start_time: Int, what: unix.SignalKind) -> ProcessControl.signal_exact
  signal_by_pid(pid: Int, what: unix.SignalKind) -> ProcessControl.signal
  signal_group(group: Int, what: unix.SignalKind) -> ProcessControl.signal_group
}

pub FakeKernel is Kernel {
  fn read(edit self, path: Str) -> Fs.read {
    if @begin_call() is some(reason) { return :failed(reason) }
    text = @file(path) else return :failed(:missing)
    :ok(text.into_bytes())
  }

  fn list(edit self, path: Str) -> Fs.list {
    if @begin_call() is some(reason) { return :failed(reason) }
    if path == "/proc" { return :ok(["1", "self"] + @tasks.map((pid, _) => "{pid}")) }
    pid = path.trim_prefix("/proc/").trim_suffix("/task").to_int() else panic("it lists threads")
    task = @task(pid) else return :failed(:missing)
    if not @torn.has(pid) { return :ok(task.listed_threads().map(thread => "{thread}")) }
    match @tear {
      :stale => :ok([])
      :missing => :failed(:missing)
      :repeated => :ok(["0", "0"])
    }
  }

  fn is_alive(self, pid: Int) -> Bool { @task(pid) is not none }

  fn signal(
    edit self,
    pid: Int,
    start_time: Int,
    what: unix.SignalKind,
  ) -> ProcessControl.signal_exact {
    if @begin_call() is some(reason) { return :failed(reason) }
    task = @tasks.get(pid) else return :failed(:missing)
    if task.start_time != start_time or task.has_exited() { return :failed(:missing) }
    if @torn.has(pid) { return :failed(:missing) }
    @deliver(pid, what)
    :done
  }

  fn signal_by_pid(edit self, pid: Int, what: unix.SignalKind) -> ProcessControl.signal {
    if not @tasks.has(pid) { return :failed(:missing) }
    @deliver(pid, what)
    :done
  }

  fn signal_group(edit self, group: Int, what: unix.SignalKind) -> ProcessControl.signal_group {
    // This only comes after an exit has been reported, which FakeExec does without the model.
    // The model's one watcher is the first child's.
    if group == unix.first_child_pid { @clear_up() }
    members = @tasks.keys().filter(pid => @tasks[pid].group == group)
    if members.is_empty() { return :failed(:missing) }
    for pid in members {
      @signals.push("{what.name} {pid}")
      if what is :kill { @act(:kill, pid) }
    }

    :done
  }
}

fn FakeKernel.deliver(edit self, pid: Int, what: unix.SignalKind) {
  @signals.push("{what.name} {pid}")
  if what is :kill { return @act(:die, pid) }
  edit task = @tasks[pid]
  task.must_stop = what is :stop
  for edit state in task.threads {
    if state is :running | :stopped {
      state = if what is :stop { :stopped } else { :running }
    }
  }
}

// Passes the freezer's system calls to Kernel.
pub data SystemCalls {}

pub SystemCalls is Fs {
  forward begin, write, list_with_stat, stat_path, prefetch, mkdir, mkdir_above, rename, remove

  fn read(self, at: system.At, _max_bytes: Int) -> Fs.read { Kernel.read(path_of(at)) }
  fn list(self, at: system.At) -> Fs.list { Kernel.list(path_of(at)) }
}

pub SystemCalls is Process {
  forward user, group, groups, resource_limit, priority, host_name, program_name, program_path
  forward system, uname, cpu_count, cpus, resource_usage, read_clock

  fn pid(self) -> Int { freezer_pid }
  fn identity(self) -> unix.Identity { unix.FakeProcess.new().identity() }
  fn is_alive(self, pid: Int) -> Bool { Kernel.is_alive(pid) }
}

pub SystemCalls is ProcessControl {
  forward wait_for_exit, set_resource_limit, nice, set_affinity, lock_memory, umask

  fn signal(self, pid: Int, what: unix.SignalKind) -> ProcessControl.signal {
    Kernel.signal_by_pid(pid, what)
  }

  fn signal_group(self, group: Int, what: unix.SignalKind) -> ProcessControl.signal_group {
    Kernel.signal_group(group, what)
  }

  fn signal_exact(
    self,
    pid: Int,
    start_time: Int,
    what: unix.SignalKind,
  ) -> ProcessControl.signal_exact {
    Kernel.signal(pid, start_time, what)
  }
}

fn path_of(at: system.At) -> Text {
  :path(path) = at else panic("/proc is read by whole paths")
  path.display()
}
