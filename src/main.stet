// freezer check RIG
import cli
import io
import json
import ./rig { Rig }

// Freezes and thaws a rig of driver processes in dependency order.
type Command =
  | check(rig: cli.File)  // check a dependency file, and print the start order

Command is cli.Cli

// Ends the program with this exit code and message.
data Stop { exit_code: u8, message: Text }

fn load_rig(file: cli.File) -> Rig {
  source = io.read(file.path()) catch e { fail Stop { exit_code: 2, message: e.unquoted() } }
  rig.parse(source) catch e {
    reason: Text = match e {
      json.Error(error) => "{error}"
      rig.Problem(problem) => problem.message()
    }

    fail Stop { exit_code: 2, message: "{file}: {reason}" }
  }
}

fn check(file: cli.File) {
  for driver in load_rig(file).drivers { Console.print(driver.name) }
}

fn main() -> u8 {
  command = cli.read<Command>("freezer") catch e { return cli.report(e) }
  {
    match command {
      :check(file) => check(file)
    }
  } catch stop {
    io.print_error("freezer: {stop.message}")
    return stop.exit_code
  }

  0
}
