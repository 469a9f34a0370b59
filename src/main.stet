// freezer run RIG [--timeout DURATION]
// freezer check RIG
import cli
import exec
import io
import json
import sockets
import ./freezer { Freezer }
import ./process_tree
import ./processes { Processes }
import ./rig { Rig }
import ./session

// Freezes and thaws a rig of driver processes in dependency order.
type Command =
  | run(rig: cli.File, RunOptions)  // start a rig, and read commands from standard input
  | check(rig: cli.File)            // check a dependency file, and print the start order

data RunOptions {
  timeout: Timeout = 5s,  // how long each driver has to stop
}

type Timeout = Duration where it > 0s

Command is cli.Cli
RunOptions is cli.Cli { timeout as "--timeout DURATION" }

// Ends the program with this exit code and message.
data Stop { exit_code: u8, message: Text }

fn load_rig(file: cli.File) -> Rig {
  source = io.read(file.path()) catch e { fail Stop { exit_code: 2, message: e.unquoted() } }
  rig.parse(source) catch e {
    reason: Text = match e {
      json.Error(error) => "{error}"
      rig.Problem(problem) => problem.message()
    }

    fail Stop { exit_code: 2, message: "{file}: {reason}" }
  }
}

fn run(file: cli.File, options: RunOptions) {
  loaded = load_rig(file)
  process_tree.check_support() catch e {
    fail Stop { exit_code: 2, message: "can't list a process's children: {e.unquoted()}" }
  }

  // The drivers print to standard error, so that standard output has nothing but replies.
  :ok(output) = Exec.standard_stream(:error)
    else fail Stop { exit_code: 2, message: "can't share standard error with the drivers" }

  (outcome, received) = sockets.until_signal([:int, :term, :hup], forever, () => {
    session.run(Freezer.new(loaded), Processes.new(loaded, options.timeout, output)) catch e {
      fail Stop { exit_code: 1, message: e.unquoted() }
    }
  })

  if received is some(signal) { Signals.exit_with_signal(signal) }
  if not outcome { fail Stop { exit_code: 1, message: "the rig didn't start" } }
}

fn check(file: cli.File) {
  for driver in load_rig(file).drivers { Console.print(driver.name) }
}

fn main() -> u8 {
  command = cli.read<Command>("freezer") catch e { return cli.report(e) }
  {
    match command {
      :run(file, options) => run(file, options)
      :check(file) => check(file)
    }
  } catch stop {
    io.print_error("freezer: {stop.message}")
    return stop.exit_code
  }

  0
}
