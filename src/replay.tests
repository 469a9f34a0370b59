// Makes a line of the log from a step such as "stopping bus".
fn log_line(step: Str) -> Text {
  var entry = json.object().put("time", "T")
  for index, word in step.words().list() {
    entry = entry.put(["msg", "driver", "detail"][index], word)
  }

  entry.finish()
}

const begun = "run_began, depends disk bus, started bus, started disk"

// Returns the problems that a replay finds, and then its summary.
fn findings(steps: Str) -> List<Text> {
  var replay = Replay.new(), found = List<Text>()
  for index, step in "{begun}, {steps}".split(',').list() {
    found.extend(replay.step(index + 1, log_line(step))[1..])
  }

  expect replay.problem_count == found.size
  found + [replay.summary()]
}

test "a replay ends in the state that the log does" {
  expect findings("stopping disk, stopped disk, stopping bus")
    == ["state: bus stopping, disk frozen"]
  expect findings("exited disk, stopping bus, stopped bus") == ["state: bus frozen, disk down"]
  expect findings("stopping disk, found_dead disk, stopping bus")
    == ["state: bus stopping, disk down"]
  expect findings("run_began, started clock") == ["state: clock running"]
}

test "a provider that's stopped before its consumer has confirmed is a problem" {
  expect findings("stopping bus")[0] == "problem at line 5: bus is stopped before its consumer disk"
  expect findings("stopping disk, stopping bus")[0]
    == "problem at line 6: bus is stopped before its consumer disk"
}

test "a consumer that runs while its provider is stopped, or may yet stop, is a problem" {
  last = each("stopped bus", "timed_out bus")
  action = each("resuming", "starting", "found_running")
  expect findings("stopping disk, stopped disk, stopping bus, {last}, {action} disk")[0]
    == "problem at line 9: disk runs before its provider bus"
}

const frozen = "stopping disk, stopped disk, stopping bus, stopped bus"

test "a consumer that's resumed before its swapped provider has started is a problem" {
  expect findings("{frozen}, command, ending bus, exited bus, command, resuming disk")[0]
    == "problem at line 13: disk runs before its provider bus"
}

test "a damaged line is a problem" {
  var replay = Replay.new()
  expect replay.step(7, each("", `{"time":"2`, `{"time":"T","msg":"melted"}`))
    == ["problem at line 7: it can't be read"]
  expect replay.problem_count == 1
}

test "a log can't send the terminal control characters" {
  var replay = Replay.new()
  shown = replay.step(1, log_line("started \u{1b}[2J")) + [replay.summary()]
  expect not shown.join("").contains("\u{1b}")
}

// How a driver came not to be running before a thaw.
type Cause = frozen | swapped | died_frozen | just_killed | died_running | unstarted

// Returns what the log says of it before the thaw, and then at its turn.
fn Cause.steps(self, name: Str) -> (Text, Text) {
  stopped = "started {name}, stopping {name}, stopped {name}"
  started = "starting {name}, started {name}"
  match self {
    :frozen => (stopped, "resuming {name}, resumed {name}")
    :swapped => ("{stopped}, ending {name}, exited {name}", started)
    :died_frozen => (stopped, "resuming {name}, found_dead {name}, exited {name}, {started}")
    :just_killed => (
      stopped,
      "resuming {name}, found_dead {name}, starting {name}, exited {name}, started {name}",
    )
    :died_running => ("started {name}, exited {name}", started)
    :unstarted => ("start_failed {name}", started)
  }
}

test "a thaw has a problem just if it reaches a consumer before its provider" {
  (disk_before, disk_turn) = each(Cause.all).steps("disk")
  (bus_before, bus_turn) = each(Cause.all).steps("bus")
  before = "run_began, depends disk bus, {disk_before}, {bus_before}, command"
  expect findings("{before}, {bus_turn}, {disk_turn}") == ["state: bus running, disk running"]
  expect findings("{before}, {disk_turn}, {bus_turn}")[0]
    .ends_with("disk runs before its provider bus")
}

test "a provider's exit is no problem in a rollback, or once its turn in a thaw has passed" {
  steps = each(
    "exited bus, command, stopping disk, stopped disk, resuming disk, resumed disk",
    "{frozen}, command, resuming bus, resumed bus, exited bus, resuming disk, resumed disk",
  )
  expect findings(steps) == ["state: bus down, disk running"]
}

const awaited = "{frozen}, ending bus, exited bus, command, starting bus, started bus, awaiting bus"

test "a driver is starting from when it's awaited until it's ready or down" {
  expect findings(awaited) == ["state: bus starting, disk frozen"]
  expect findings("{awaited}, ready bus, resuming disk, resumed disk")
    == ["state: bus running, disk running"]
  expect findings("{awaited}, not_ready bus, ending bus") == ["state: bus starting, disk frozen"]
  expect findings("{awaited}, {each("not_ready bus, exited bus", "exited bus, not_ready bus")}")
    == ["state: bus down, disk frozen"]
}

test "a consumer that runs before its provider is ready is a problem, even if that has exited" {
  // In the second, the provider's earlier build was running during this same command.
  before = each(awaited, "command, exited bus, starting bus, started bus, awaiting bus")
  meanwhile = each("", ", not_ready bus", ", exited bus", ", exited bus, not_ready bus, command")
  found = findings("{before}{meanwhile}, {each("starting", "resuming")} disk")
  expect found.size == 2 and found[0].ends_with("disk runs before its provider bus")
}

test "a provider that wasn't ready is no problem in a rollback, or once a later start is ready" {
  failed = "exited bus, command, started bus, awaiting bus, exited bus, not_ready bus, command"
  expect findings("{failed}, stopping disk, stopped disk, resuming disk, resumed disk")
    == ["state: bus down, disk running"]
  expect findings("{failed}, started bus, awaiting bus, ready bus, exited bus, starting disk")
    == ["state: bus down, disk running"]
}

test "a provider that's stopped while its consumer is starting is a problem" {
  expect findings("awaiting disk, stopping bus")[0]
    == "problem at line 6: bus is stopped before its consumer disk"
}

test "a replay follows a chain of drivers through their waits" {
  steps = [
    "run_began", "depends bus power", "depends disk bus",
    "starting power", "started power", "awaiting power", "ready power",
    "starting bus", "started bus", "awaiting bus", "exited bus", "not_ready bus",
    "starting disk", "started disk", "awaiting disk",
  ]
  expect findings(steps.join(", ")) == [
    "problem at line 17: disk runs before its provider bus",
    "state: bus down, disk starting, power running",
  ]
}
