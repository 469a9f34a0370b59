// Follows a log, to rebuild each driver's state and to check the order of the stops and resumes.
// It shares no logic with the freezer, so that it can catch the freezer's mistakes.
import json { Json }
import printf
import ./events { Event }

data Entry is Json { time: Text, msg: Event, driver: Text?, detail: Text? }

type Phase = starting | running | stopping | frozen | down

type Tracked {
  phase: Phase = :down,
  is_awaited: Bool = false,  // It has had no `ready` since `awaiting`, whatever else has happened.
  providers: List<Text> = [],
  consumers: List<Text> = [],
}

// What the current command has seen that lets a consumer run while its provider is down.
type Excuses {
  is_freeze: Bool = false,         // A rollback starts nothing.
  just_exited: Set<Text> = Set(),  // These may have been running at their turn in a thaw.
}

pub type Replay {
  drivers: Map<Text, Tracked>,
  excuses: Excuses = Excuses {},
  pub readonly problem_count: Size,
}

pub fn Replay.new() -> Replay { Replay { drivers: Map(), problem_count: 0 } }

// Applies one line of the log, and returns the lines to show for it.
pub fn Replay.step(edit self, line_number: Int, line: [u8]) -> List<Text> {
  // A write that failed with nothing written leaves a blank line, and so marks a gap too.
  entry = json.decode<Entry>(line) catch _ { return [@problem(line_number, "it can't be read")] }
  var shown: List<Text> = [describe(entry)]
  if entry.msg is :run_began { @drivers = Map() }
  if entry.msg is :run_began | :command { @excuses = Excuses {} }
  name = entry.driver else return shown
  for broken in @broken_rules(entry.msg, name) { shown.push(@problem(line_number, broken)) }
  @apply(entry, name)
  shown
}

// Says where the lines so far have left the drivers of the latest run.
pub fn Replay.summary(self) -> Text {
  states = @drivers.map((name, driver) => "{name} {driver.phase.name}").sorted()
  printf.replace_control_chars("state: {states.join(", ")}")
}

fn Replay.broken_rules(self, event: Event, name: Str) -> List<Text> {
  driver = @drivers.get(name) else return []
  match event {
    :stopping => driver.consumers
      .filter(consumer => @drivers[consumer].phase is :starting | :running | :stopping)
      .map(consumer => "{name} is stopped before its consumer {consumer}")
    :resuming | :starting | :found_running => driver.providers
      .filter(provider => @holds_up_consumers(provider))
      .map(provider => "{name} runs before its provider {provider}")
    else => []
  }
}

fn Replay.holds_up_consumers(self, provider: Str) -> Bool {
  if @drivers[provider].is_awaited and not @excuses.is_freeze { return true }
  match @drivers[provider].phase {
    :starting | :running => false
    :stopping | :frozen => true
    :down => not (@excuses.is_freeze or @excuses.just_exited.has(provider))
  }
}

fn Replay.apply(edit self, entry: Entry, name: Str) {
  if entry.msg is :stopping { @excuses.is_freeze = true }
  if entry.msg is :exited and @drivers.get(name)?.phase == :running {
    @excuses.just_exited.add(name)
  }

  if entry.msg is :depends and entry.detail is some(provider) {
    @drivers.get_or_insert(provider, Tracked {}).consumers.push(name)
    @drivers.get_or_insert(name, Tracked {}).providers.push(provider)
  }

  if entry.msg is :awaiting | :ready {
    @drivers.get_or_insert(name, Tracked {}).is_awaited = entry.msg is :awaiting
  }

  if phase_after(entry.msg) is some(phase) {
    @drivers.get_or_insert(name, Tracked {}).phase = phase
  }
}

// Returns none for an event that leaves a driver as it was.
fn phase_after(event: Event) -> Phase? {
  match event {
    :awaiting => :starting
    :started | :ready | :resumed | :stop_canceled | :found_running => :running
    :stopping => :stopping
    :stopped => :frozen
    :start_failed | :found_dead | :exited => :down
    :starting | :not_ready | :resuming | :ending | :timed_out | :stop_failed => none
    :run_began | :depends | :command | :reply | :run_ended => none
  }
}

fn Replay.problem(edit self, line_number: Int, message: Str) -> Text {
  @problem_count += 1
  printf.replace_control_chars("problem at line {line_number}: {message}")
}

fn describe(entry: Entry) -> Text {
  var text = "{entry.time} {entry.msg.name}"
  if entry.driver is some(name) { text.add(" {name}") }
  if entry.detail is some(detail) { text.add(" ({detail})") }
  printf.replace_control_chars(text)
}
