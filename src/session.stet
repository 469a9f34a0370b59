// Runs a rig, and answers each line of standard input with one line of standard output.
import io
import streams
import system
import tasks
import ./events
import ./freezer { Drivers, Freezer, Obstacle }
import ./interrupt { Interrupt }
import ./processes { Processes }

type Command = freeze | thaw | thaw_one(Text) | swap(Text) | status | quit

fn parse_command(line: Str) -> Command? {
  match line.words().list() {
    ["freeze"] => :freeze
    ["thaw"] => :thaw
    ["thaw", name] => :thaw_one(name)
    ["swap", name] => :swap(name)
    ["status"] => :status
    ["quit"] => :quit
    else => none
  }
}

expect parse_command("swap \t disk") == :swap("disk")
expect parse_command("thaw bus") == :thaw_one("bus")
expect parse_command(each("swap", "swap a b", "thaw a b", "freeze disk", "Freeze")) is none

type Reply = ok(Text) | failed(Text)

type Session { freezer: Freezer, processes: Processes, interrupt: Interrupt }

// Starts the rig, and serves it until `quit`, the end of the input or a cancel. It then ends the
// drivers, and returns what went wrong, if anything did.
pub fn run(take freezer: Freezer, take processes: Processes, interrupt: Interrupt) -> Text? {
  var session = Session { freezer, processes, interrupt }
  problem: Text? = session.start_and_serve() catch e { e.unquoted() }
  session.shut_down()
  problem
}

fn Session.start_and_serve(edit self) -> Text? {
  reply = @perform(:thaw)
  send(reply)
  if reply is :failed(reason) { return reason }
  @serve()
  none
}

fn Session.serve(edit self) {
  var lines = streams.LineReader.new(system.no_limit)
  while not tasks.is_canceled() {
    (_, input) = tasks.race(() => @processes.watch(forever), () => Stdin.read(4096))
    has_ended = input is :closed
    var bytes: List<u8> = match take input {
      :ok(chunk) => chunk
      :closed | :timed_out | :canceled => []
      :failed(reason) => fail io.Error { path: "standard input", reason }
      :malformed => fail io.Error { path: "standard input", reason: :other }
    }

    while lines.next_from_buffer(edit bytes, has_ended) catch _ { panic("lines have no limit") } {
      if tasks.is_canceled() or not @answer(lines.line().utf8_lossy().trim()) { return }
    }

    if has_ended { return }
  }
}

// Returns false once the operator has quit.
fn Session.answer(edit self, line: Str) -> Bool {
  claim before send(reply) {
    reply is :failed(_) or any Session.perform(_, _) returned performed { performed == reply }
  }

  if line.is_empty() { return true }
  events.log(:command, detail: line)
  command = parse_command(line) else {
    send(:failed("the commands are freeze, thaw, thaw DRIVER, swap DRIVER, status and quit"))
    return true
  }

  send(@perform(command))
  command is not :quit
}

// A signal waits for the command to finish, so it can't interrupt a freeze or its rollback. Only a
// wait for a driver to be ready is cut short.
fn Session.perform(edit self, command: Command) -> Reply {
  // **The reply is true.** It's only ok if the freeze or the thaw got through every driver that
  // it's for.
  claim if command is :freeze { (result is :ok(_)) == (Freezer.freeze returned none) }
  claim if command is :thaw { (result is :ok(_)) == (Freezer.thaw returned none) }
  claim if command is :thaw_one(_) { (result is :ok(_)) == (Freezer.thaw_one returned none) }

  // A provider that has exited mustn't be taken for running.
  claim before Freezer.thaw(_) { Freezer.note_exits called }
  claim before Freezer.thaw_one(_, _) { Freezer.note_exits called }

  reply: Reply = tasks.uncanceled(forever, () => {
    @processes.watch(0s)
    with Drivers = edit @processes { @freezer.note_exits() }
    match command {
      :freeze => @freeze()
      :thaw => @thaw()
      :thaw_one(name) => @thaw_one(name)
      :swap(name) => @swap(name)
      :status => :ok(@status())
      :quit => {
        @shut_down()
        :ok("ended")
      }
    }
  })

  @interrupt.catch_up()
  reply
}

fn Session.freeze(edit self) -> Reply {
  obstacle = with Drivers = edit @processes { @freezer.freeze() }
  found = obstacle else return :ok("frozen")

  // A freeze doesn't undo the work of an earlier one.
  was_frozen = @freezer.states[found.driver] is :frozen
  outcome = if was_frozen { "thaw the rig first" } else { "the freeze was undone" }
  :failed("{@explain(found)}, so {outcome}")
}

fn Session.thaw(edit self) -> Reply {
  obstacle = with Drivers = edit @processes { @freezer.thaw() }
  found = obstacle else return :ok("running")
  :failed(@explain(found))
}

fn Session.thaw_one(edit self, name: Str) -> Reply {
  claim before Freezer.thaw_one(_, thawed) { (old @freezer).rig.drivers[thawed].name == name }

  driver = @freezer.rig.find(name) else return no_such_driver(name)
  obstacle = with Drivers = edit @processes { @freezer.thaw_one(driver) }
  found = obstacle else return :ok("{name} is running")
  :failed(@explain(found))
}

fn Session.swap(edit self, name: Str) -> Reply {
  driver = @freezer.rig.find(name) else return no_such_driver(name)
  is_down = with Drivers = edit @processes { @freezer.swap(driver) }
  if not is_down { return :failed("{name} is running, so freeze the rig first") }
  :ok("the next thaw starts {name} again")
}

fn Session.shut_down(edit self) {
  tasks.uncanceled(forever, () => {
    with Drivers = edit @processes { @freezer.shut_down() }
  })
}

fn Session.explain(self, obstacle: Obstacle) -> Text {
  "{@freezer.rig.drivers[obstacle.driver].name} {obstacle.reason}"
}

fn Session.status(self) -> Text {
  var parts = List<Text>()
  for driver, state in @freezer.states {
    pid: Text = if @processes.pid(driver) is some(number) { " {number}" } else { "" }
    parts.push("{@freezer.rig.drivers[driver].name} {state.name}{pid}")
  }

  parts.join(", ")
}

fn no_such_driver(name: Str) -> Reply { :failed("there's no driver named {name}") }

fn send(reply: Reply) {
  line: Text = match reply {
    :ok(text) => "ok: {text}"
    :failed(text) => "failed: {text.replace("\n", " ")}"  // A program's path may hold a newline.
  }

  events.log(:reply, detail: line)
  io.write_stdout("{line}\n")
}
