// freezer run RIG --log FILE [--timeout DURATION]
// freezer check RIG
// freezer replay LOG
import cli
import exec
import io
import json
import net
import unix
import ./events
import ./freezer { Freezer }
import ./interrupt { until_signal }
import ./log_writer { LogWriter }
import ./proc
import ./process_group
import ./process_tree
import ./processes { Processes }
import ./replay { Replay }
import ./rig { Rig, Timeout }
import ./session

// Freezes and thaws a rig of driver processes in dependency order.
type Command =
  | run(rig: cli.File, RunOptions)  // start a rig, and read commands from standard input
  | check(rig: cli.File)  // check a dependency file, and print the start order
  | replay(log: cli.FileOrDash)  // show a log, check its order, and print the state that it ends in

data RunOptions {
  log: cli.File,          // the file to add the log to
  timeout: Timeout = 5s,  // how long each driver has to stop
}

Command is cli.Cli

RunOptions is cli.Cli {
  log as "--log FILE"
  timeout as "--timeout DURATION"
}

// Nothing is started or signaled until the dependency file has been accepted.
claim before exec.start(_, _) { rig.parse returned _ }
claim before process_tree.send(_, _) { rig.parse returned _ }
claim before process_group.send(_, _) { rig.parse returned _ }
claim never uses unix.ProcessControl except [process_tree.send, process_group.send]

// No driver is reached except by the functions that log it.
claim never uses freezer.Drivers except [
  freezer.Drivers.has_processes,
  freezer.stop,
  freezer.cancel_stop,
  freezer.recheck,
  freezer.has_died,
  freezer.resume,
  freezer.Freezer.start_when_gone,
  freezer.await_ready,
  freezer.end,
]

// Ends the program with this exit code and message.
data Stop { exit_code: u8, message: Text }

fn load_rig(file: cli.File) -> Rig {
  source = io.read(file.path()) catch e { fail Stop { exit_code: 2, message: e.unquoted() } }
  rig.parse(source) catch e {
    reason: Text = match e {
      json.Error(error) => "{error}"
      rig.Problem(problem) => problem.message()
    }

    fail Stop { exit_code: 2, message: "{file}: {reason}" }
  }
}

// In a regular file, a stream and the log would write over each other. A device can be shared.
fn is_file_of(stream: Path, log: cli.File) -> Bool {
  io.stat(stream)?.kind == :file and io.is_same_file(stream, log.path())
}

fn open_log(log: cli.File, rig_file: cli.File) -> LogWriter {
  {
    if io.is_same_file(log.path(), rig_file.path()) {
      fail Stop { exit_code: 2, message: "the log can't be the dependency file" }
    }

    if is_file_of("/dev/stdout", log) or is_file_of("/dev/stderr", log) {
      message = "the log can't be the file of standard output or standard error"
      fail Stop { exit_code: 2, message }
    }

    LogWriter.open(log.path())
  } catch io.Error(e) {
    message: Text = if e.reason is :busy { "another rig is using {log}" } else { e.unquoted() }
    fail Stop { exit_code: 2, message }
  }
}

fn run(file: cli.File, options: RunOptions) {
  loaded = load_rig(file)
  var log = open_log(options.log, file)
  proc.check_support() catch e {
    fail Stop { exit_code: 2, message: "can't list a process's children: {e.unquoted()}" }
  }

  // The drivers print to standard error, so that standard output has nothing but replies.
  :ok(output) = Exec.standard_stream(:error)
    else fail Stop { exit_code: 2, message: "can't share standard error with the drivers" }

  problem = with Log = edit log { supervise(loaded, options.timeout, output) }
  if problem is some(message) { fail Stop { exit_code: 1, message } }
  if log.has_lost_lines { fail Stop { exit_code: 3, message: "the log is incomplete" } }
}

// Runs the rig to its end, and returns what went wrong, if anything did.
fn supervise(loaded: Rig, timeout: Duration, output: net.ConnId) -> Text? {
  // A replay needs no other file, since the log has the dependencies.
  events.log(:run_began, detail: "timeout {timeout}")
  for driver in loaded.drivers {
    for provider in driver.needs { events.log(:depends, driver.name, provider) }
  }

  (problem, received) = until_signal(interrupt => {
    session.run(Freezer.new(loaded), Processes.new(loaded, timeout, output, interrupt), interrupt)
  })

  if received is some(signal) {
    events.log(:run_ended, detail: "signal {signal.number}")
    Signals.exit_with_signal(signal)
    return none  // The signal also makes reads and writes fail, which isn't worth reporting.
  }

  events.log(:run_ended, detail: problem)
  problem
}

fn check(file: cli.File) {
  for driver in load_rig(file).drivers { Console.print(driver.name) }
}

fn replay_log(log: cli.FileOrDash) {
  var replayed = Replay.new(), line_number = 0
  io.reader_or_stdin(log.path()).each_line(line => {
    line_number += 1
    for shown in replayed.step(line_number, line) { Console.print(shown) }
  }) catch e {
    fail Stop { exit_code: 2, message: e.unquoted() }
  }

  Console.print(replayed.summary())
  if replayed.problem_count > 0 {
    fail Stop {
      exit_code: 1,
      message: "the log has {replayed.problem_count.with_noun("problem", "problems")}",
    }
  }
}

fn main() -> u8 {
  command = cli.read<Command>("freezer") catch e { return cli.report(e) }
  {
    match command {
      :run(file, options) => run(file, options)
      :check(file) => check(file)
      :replay(log) => replay_log(log)
    }
  } catch stop {
    io.print_error("freezer: {stop.message}")
    return stop.exit_code
  }

  0
}
