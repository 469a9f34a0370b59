// Starts a driver or a try in a process group, and kills what's left in that, for when its watcher
// was killed before it could.
import exec
import unix
import ./proc { Pid, Stat, list_processes, stat_of }
import ./rig { CommandLine }

pub data Unstartable { reason: Text }

// The watcher kills whatever the child started, as soon as the child has exited.
pub fn launch(command: CommandLine, output: exec.Stdio, error: exec.Stdio) -> exec.Child {
  options = exec.Start { output, error, group: :tree(0s) }
  match exec.start(exec.any_program(command[0], command[1..]), options) {
    :started(child) => child
    :not_runnable => fail Unstartable { reason: "{command[0]}: it isn't a program" }
    :failed(reason) => fail Unstartable { reason: "{command[0]}: {reason}" }
  }
}

// The group's id is the pid of the driver's own process, which is its leader.
pub type ProcessGroup { pub readonly id: Pid, leader_start_time: Int? }

// Returns the group of a child that has just been started, even if it has already exited.
pub fn ProcessGroup.of(leader: Pid) -> ProcessGroup {
  ProcessGroup { id: leader, leader_start_time: stat_of(leader)?.start_time }
}

// This is for when /proc can't be read. The group can still be cleared once its leader has gone.
pub fn ProcessGroup.of_unknown(leader: Pid) -> ProcessGroup {
  ProcessGroup { id: leader, leader_start_time: none }
}

// Kills whatever is in these groups, and returns the ids of those in which something has yet to go.
// It takes many at once, because finding a group's processes means reading all of /proc.
pub fn clear(groups: [ProcessGroup]) -> List<Pid> {
  // A group is only killed just after it has been checked for a stranger.
  claim before send(id, signal) {
    signal is :urg or (last ProcessGroup.is_reused(group, _) returned false and group.id == id)
  }

  // A group is nearly always empty by now. SIGURG finds that out, and is ignored by default.
  occupied = groups.filter(group => send(group.id, :urg))
  if occupied.is_empty() { return [] }

  // Killing has to work without /proc.
  before = list_processes() catch _ { Map<Pid, Stat>() }
  var killed = List<Pid>()
  for group in occupied {
    if not group.is_reused(before) and send(group.id, :kill) { killed.push(group.id) }
  }

  // Nothing can fork once its group has been killed, so this misses none. Zombies have to be left
  // out, since init may never reap them.
  after = list_processes() catch _ { return killed }
  killed.filter(id => after.any((_, stat) => stat.group == id and not stat.has_exited))
}

// Once a group is empty, its id may be given to a stranger. A process can't change its session
// without leaving its group, and a driver starts in the freezer's.
fn ProcessGroup.is_reused(self, processes: Map<Pid, Stat>) -> Bool {
  if processes.get(@id) is some(leader) { return leader.start_time != @leader_start_time }
  session = Process.identity().session
  processes.any((_, stat) => stat.group == @id and stat.session != session)
}

// Returns false if the group has no process that the freezer may signal.
pub fn send(group: Pid, signal: unix.SignalKind) -> Bool {
  ProcessControl.signal_group(group, signal) is :done
}
