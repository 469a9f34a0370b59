// Follows each driver from its start until nothing is left of it, and logs its exit.
//
// 1. A driver is *watched* until its watcher's exit has been reported. It may be dead well before
//    that, which only `ProcessTree.has_died` can tell.
// 2. If the exit was by a signal, it's dead but may have *remains*, until its group is seen empty.
// 3. It has then *gone*, as it has before its first start.
import children { Children }
import exec
import io
import net
import tasks
import ./events
import ./proc { Pid }
import ./process_group { ProcessGroup, Unstartable }
import ./process_tree { ProcessTree }
import ./rig { CommandLine, Name }

pub type Lives {
  names: List<Name>,
  children: Children<Size>,  // This has a child for each driver that's watched.
  watched: Map<Size, Watched> = Map(),
  remains: Map<Size, Remains> = Map(),
}
  claim every driver: Size { not (@watched.has(driver) and @remains.has(driver)) }

// There's no tree if the driver died so soon that it was never found.
type Watched { group: ProcessGroup, tree: ProcessTree? }
type Remains { group: ProcessGroup, exit: Exit }

pub spec fn Lives.has_gone(self, driver: Size) -> Bool {
  not @watched.has(driver) and not @remains.has(driver)
}

// A driver that has no tree is dead, with no need to ask the kernel.
pub spec fn Lives.has_tree(self, driver: Size) -> Bool {
  @watched.get(driver) is some(life) and life.tree is not none
}

pub fn Lives.new(take names: List<Name>) -> Lives {
  // The drivers are sent no input, so they need no room to queue it.
  Lives { names, children: Children<Size>.new(0) }
}

pub fn Lives.has_processes(self, driver: Size) -> Bool {
  @watched.has(driver) or @remains.has(driver)
}

pub fn Lives.pid(self, driver: Size) -> Pid? {
  @watched.get(driver)?.group.id else @remains.get(driver)?.group.id
}

pub fn Lives.tree(self, driver: Size) -> edit ProcessTree? {
  if edit @watched.get(driver) is some(life) { life.tree } else { none }
}

pub fn Lives.child(self, driver: Size) -> exec.ChildId? { @children.child(driver) }

pub fn Lives.has_remains_at_or_after(self, driver: Size) -> Bool {
  @remains.any((other, _) => other >= driver)
}

pub fn Lives.start(edit self, driver: Size, command: CommandLine, output: net.ConnId) -> Pid {
  if @has_processes(driver) {
    panic("a driver is only started once its old processes have gone")
  }

  child = process_group.launch(command, output: :conn(output), error: :inherit)
  leader = Pid.of(Exec.pid(child)) else panic("a child has a pid until it's waited for")
  life = Watched { group: ProcessGroup.of(leader), tree: ProcessTree.of(leader) } catch e {
    fail Unstartable { reason: e.unquoted() }
  }

  @watched[driver] = life
  if not @children.add(driver, :started(child), stop: kill_at_once) {
    panic("the driver's last process has been reaped")
  }

  leader
}

// std/children ends a child by these options when its time limit passes, and also when the terminal
// stops it. A grace period would wake such a driver for a SIGTERM, even in a frozen rig. So there's
// none, and `end_tree` gives one by hand: it sends the SIGTERM, and then sets the time limit.
const kill_at_once = exec.StopOptions { grace: 0s }

// Ends a driver that's watched, and waits until it no longer is. It may then have remains. What's
// frozen is killed without running again, and the rest gets `grace` to exit.
pub fn Lives.end_tree(edit self, driver: Size, grace: Duration) {
  if edit @tree(driver) is some(tree) and tree.seems_watched() {
    tree.kill_held() catch _ {
      // The watcher kills the rest once the driver's own process has gone.
      if @child(driver) is some(child) { _ = Exec.signal(child, :kill, group: true) }
    }
  }

  if @child(driver) is some(child) {
    _ = Exec.signal(child, :term, group: true)
    _ = Exec.signal(child, :cont, group: true)             // Someone may have paused it.
    @children.set_time_limit(driver, min(grace, forever))  // It panics on a far longer one.
  }

  while @children.has(driver) and not tasks.is_canceled() { @watch(forever) }
}

// Waits for as long as it takes. Returns false if it was interrupted.
pub fn Lives.wait_until_gone(edit self, driver: Size) -> Bool {
  claim result == @has_gone(driver)

  while @has_processes(driver) and not tasks.is_canceled() { @watch(forever) }
  not @has_processes(driver)
}

// Nothing reports that remains have gone, so they're polled this often.
const remains_pause = 20ms

// Waits at most this long for a driver to exit, and logs those that have gone.
pub fn Lives.watch(edit self, wait: Duration) {
  limit = if @remains.is_empty() { wait } else { min(wait, remains_pause) }
  tasks.limit_waits(limit, () => @children.wait())
  while @children.next() is some(event) {
    :exited(driver, result) = event else panic("a driver has no pipes")
    @note_exit(driver, Exit.of(result))
  }

  @clear_remains()
}

fn Lives.note_exit(edit self, driver: Size, exit: Exit) {
  life = @watched.swap_remove(driver) else panic("only a watched driver has a child")
  if exit is :used_terminal {
    io.print_error("freezer: {@names[driver]} was {exit.cause()}")
  }

  if exit.may_leave_remains() {
    @remains[driver] = Remains { group: life.group, exit }
  } else {
    @log_exit(driver, exit)
  }
}

// Kills all the remains, and logs the drivers whose remains have gone. It doesn't wait.
pub fn Lives.clear_remains(edit self) {
  claim every driver: Size {
    if (old self).has_tree(driver) { @has_tree(driver) }
  }

  // A command's arrival cancels `watch`, which mustn't keep /proc from being read.
  groups = @remains.map((_, left) => left.group)
  occupied = tasks.uncanceled(forever, () => process_group.clear(groups))
  for driver, left in copy @remains {
    if occupied.has(left.group.id) { continue }
    @remains.swap_remove(driver)
    @log_exit(driver, left.exit)
  }
}

fn Lives.log_exit(self, driver: Size, exit: Exit) {
  events.log(:exited, @names[driver], exit.cause())
}

// std/children kills a child that the terminal has stopped, since it could never go on.
type Exit = code(Int) | signal(Int) | used_terminal | unseen

fn Exit.of(result: exec.RunResult) -> Exit {
  match (result.status, result.stop_result) {
    (:needs_terminal, _) => :used_terminal
    (:exited(code), _) | (_, some(:exited(code))) => :code(code)
    (:killed(signal), _) | (_, some(:killed(signal))) => :signal(signal)
    else => :unseen
  }
}

fn Exit.cause(self) -> Text {
  match self {
    :code(code) => "exit code {code}"
    :signal(signal) => "signal {signal}"
    :used_terminal => "ended because it used the terminal"
    :unseen => "its exit wasn't seen"
  }
}

// A killed watcher looks just like a killed driver, but leaves the driver's group behind.
fn Exit.may_leave_remains(self) -> Bool { self is :signal(_) | :used_terminal }
