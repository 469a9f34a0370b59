// These tests run the real main on a simulated machine. The scripts in test/ use real processes.
import exec
import server/scenarios { CommandResult, read_file, run_command, write_file }

const good = `
  {"drivers": [
    {"name": "disk", "run": ["sim"], "needs": ["bus"]},
    {"name": "bus", "run": ["sim"]}
  ]}
  `

const cyclic = `
  {"drivers": [
    {"name": "clock", "run": ["sim"]},
    {"name": "disk", "run": ["sim"], "needs": ["bus"]},
    {"name": "bus", "run": ["sim"], "needs": ["disk"]}
  ]}
  `

const unknown = `
  {"drivers": [
    {"name": "clock", "run": ["sim"]},
    {"name": "disk", "run": ["sim"], "needs": ["bus"]}
  ]}
  `

fn with_tool(scene: fn()) {
  files: List<(Str, [u8])> = [("good", good), ("cyclic", cyclic), ("unknown", unknown)]
  scenarios.run(main, autostart: false, files: files, scene)
}

table Rejected | reason: Str {
  cyclic       | "there's a cycle: disk needs bus needs disk"
  unknown      | "disk needs bus, which isn't declared"
  missing      | "no such file or folder"
}

fn Rejected.result(self) -> CommandResult {
  CommandResult { exit_code: 2, stderr: "freezer: {@name}: {@reason}\n" }
}

test "check prints the start order" with scenarios {
  with_tool(() => {
    expect run_command("check good") == CommandResult { stdout: "bus\ndisk\n" }
  })
}

test "check says what's wrong with a file" with scenarios {
  file = each(Rejected.all)
  with_tool(() => { expect run_command("check {file.name}") == file.result() })
}

test "check names the unknown driver among those that one needs" with scenarios {
  with_tool(() => {
    write_file(
      "rig",
      `
        {"drivers": [
          {"name": "bus", "run": ["sim"]},
          {"name": "disk", "run": ["sim"], "needs": ["bus", "dma"]}
        ]}
        `,
    )
    stderr = "freezer: rig: disk needs dma, which isn't declared\n"
    expect run_command("check rig") == CommandResult { exit_code: 2, stderr }
  })
}

test "run rejects the same files, before it starts or signals anything" with scenarios {
  file = each(Rejected.all)
  with_tool(() => {
    expect run_command("run {file.name} --log log", input: "freeze\n") == file.result()
    expect Exec.calls.is_empty() and Exec.signals.is_empty()
  })
}

test "a timeout that no driver could meet is refused" with scenarios {
  with_tool(() => {
    expect run_command("run good --log log --timeout 0s").exit_code == 2
    expect read_file("log") is none
  })
}

fn write_rig(fields: Str) {
  write_file("rig", "\{\"drivers\": [\{\"name\": \"bus\", \"run\": [\"sim\"], {fields}}]}")
}

test "check runs no ready command" with scenarios {
  with_tool(() => {
    write_rig(`"ready": ["ping"], "ready_within": "1m30s"`)
    expect run_command("check rig") == CommandResult { stdout: "bus\n" }
    expect Exec.calls.is_empty()
  })
}

test "a bad ready or ready_within rejects the file, and is named" with scenarios {
  (fields, reason) = each(
    (`"ready": []`, `"drivers[0].ready": must name a program`),
    (`"ready": null`, `"drivers[0].ready": is null`),
    (`"ready_within": "10s"`, `"drivers[0]": has ready_within without ready`),
    (`"ready": ["ping"], "ready_within": 10`, `"drivers[0].ready_within": must be a string`),
    (`"ready": ["ping"], "ready_within": null`, `"drivers[0].ready_within": is null`),
    (
      `"ready": ["ping"], "ready_within": "0s"`,
      `"drivers[0].ready_within": must be a time above zero, such as 250ms or 30s`,
    ),
  )

  with_tool(() => {
    write_rig(fields)
    expect run_command("check rig")
      == CommandResult { exit_code: 2, stderr: "freezer: rig: {reason}\n" }
  })
}

test "ready_within takes just the times that --timeout does" with scenarios {
  time = each(
    "1us",
    "1.5s",
    "1h30m",
    "PT1S",
    "1000y",
    "0s",
    "0",
    "5",
    "-1s",
    "1ns",
    "1500ns",
    "30000y",
    "40000y",
    "100000y",
    "soon",
  )
  with_tool(() => {
    write_rig("\"ready\": [\"ping\"], \"ready_within\": \"{time}\"")
    is_refused = run_command("run missing --log log --timeout={time}") != Rejected.missing.result()
    expect run_command("check rig").exit_code == if is_refused { 2 } else { 0 }
  })
}

test "the log can't be written into the dependency file" with scenarios {
  with_tool(() => {
    expect run_command("run good --log ./good")
      == CommandResult { exit_code: 2, stderr: "freezer: the log can't be the dependency file\n" }
    expect read_file("good") == good
  })
}

test "replay shows every line, and fails if one has a problem" with scenarios {
  started = `{"time":"T","level":"info","msg":"started","driver":"bus","detail":"pid 7"}`
  shown = "T started bus (pid 7)\nstate: bus running\n"
  with_tool(() => {
    expect run_command("replay -", input: "{started}\n") == CommandResult { stdout: shown }
    expect run_command("replay -", input: "torn\n{started}\n") == CommandResult {
      exit_code: 1,
      stdout: "problem at line 1: it can't be read\n{shown}",
      stderr: "freezer: the log has 1 problem\n",
    }

    expect run_command("replay missing") == Rejected.missing.result()
  })
}

// Each is an event, its driver and its detail.
const rolled_back: List<(Text, Text?, Text?)> = [
  ("run_began", none, "timeout 1s"),
  ("depends", "disk", "bus"),
  ("depends", "fs", "disk"),
  ("starting", "bus", none),
  ("started", "bus", "pid 11"),
  ("starting", "disk", none),
  ("started", "disk", "pid 12"),
  ("starting", "fs", none),
  ("started", "fs", "pid 13"),
  ("reply", none, "ok: running"),
  ("command", none, "freeze"),
  ("stopping", "fs", none),
  ("stopped", "fs", none),
  ("stopping", "disk", none),
  ("timed_out", "disk", none),
  ("stop_canceled", "disk", none),
  ("resuming", "fs", none),
  ("resumed", "fs", none),
  ("reply", none, "failed: disk didn't stop in time, so the freeze was undone"),
]

test "replay shows a rollback and the state after it, though the last line is torn" with scenarios {
  var log = "", shown = ""
  for second, (event, driver, detail) in rolled_back {
    time = "2027-01-07T09:00:{second.zero_pad(2)}.000Z"
    level = if event == "timed_out" { "error" } else { "info" }
    log.add("\{\"time\":\"{time}\",\"level\":\"{level}\",\"msg\":\"{event}\"")
    shown.add("{time} {event}")
    if driver is some(name) {
      log.add(",\"driver\":\"{name}\"")
      shown.add(" {name}")
    }

    if detail is some(text) {
      log.add(",\"detail\":\"{text}\"")
      shown.add(" ({text})")
    }

    log.add("}\n")
    shown.add("\n")
  }

  with_tool(() => {
    write_file("log", log + `{"time":"2027-01-07T09:00:19.000Z","level":"in` + "\n")
    expect run_command("replay log") == CommandResult {
      exit_code: 1,
      stdout: "{shown}problem at line 20: it can't be read\n"
        + "state: bus running, disk running, fs running\n",
      stderr: "freezer: the log has 1 problem\n",
    }
  })
}
