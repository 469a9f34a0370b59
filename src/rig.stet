// The dependency file, and the order that it puts the drivers in.
import cli
import graph
import json { Json }

// A name is typed in commands, so it's one word. The log cuts a longer text at 1,000 bytes.
pub type Name = Text where is_name(it), "must be one word of at most 1,000 bytes"

fn is_name(text: Str) -> Bool {
  1 <= text.size <= 1000 and text.char_list().all(c => not (c.is_space() or c.is_unsafe_to_print()))
}

// A program, and then its arguments.
pub type CommandLine = List<Text> where it.size > 0, "must name a program"

pub type Timeout = Duration where it > 0s

pub type TimeoutText = Text
  where parse_timeout(it) is not none, "must be a time above zero, such as 250ms or 30s"

data TimeoutOption is cli.Cli { timeout: Timeout }

// The command line's own parser reads it, so that it's written just as `--timeout` is.
fn parse_timeout(text: Str) -> Timeout? {
  cli.parse<TimeoutOption>("freezer", ["--timeout={text}"]).timeout catch _ { none }
}

pub data Driver {
  name: Name,
  run: CommandLine,
  needs: List<Name> = [],      // These are its providers.
  ready: CommandLine? = none,  // This exits with 0 once the driver can serve its consumers.
  ready_within: TimeoutText? = none,
} where ready is not none or ready_within is none, "has ready_within without ready"

pub Driver is Json { null_is_none = false }

pub fn Driver.time_to_get_ready(self) -> Duration {
  written = @ready_within else return 30s
  parse_timeout(written) else panic("it was checked as it was read")
}

data DependencyFile is Json { drivers: List<Driver> }

// The drivers in the order that they start in. Other modules refer to one by its position here.
pub type Rig { pub readonly drivers: List<Driver> }
  claim is_ordered(@drivers)

// No two drivers have the same name, and each one's providers are all there, and come before it.
spec fn is_ordered(drivers: [Driver]) -> Bool {
  every at in 0..drivers.size {
    not declares(drivers[..at], drivers[at].name)
      and every name in drivers[at].needs { declares(drivers[..at], name) }
  }
}

spec fn declares(drivers: [Driver], name: Str) -> Bool {
  any driver in drivers { driver.name == name }
}

pub spec fn Rig.depends(self, consumer: Int, provider: Int) -> Bool {
  0 <= consumer < @drivers.size
    and 0 <= provider < @drivers.size
    and @drivers[consumer].needs.has(@drivers[provider].name)
}

// A cycle would need some provider to come after its consumer, so a Rig has none.
pub proof fn providers_come_first(rig: Rig) {
  claim every consumer: Int, provider: Int {
    if rig.depends(consumer, provider) { provider < consumer }
  }
}

pub type Problem =
  | declared_twice(Name)
  | unknown_driver(consumer: Name, provider: Name)
  | cycle(List<Name>)  // Each needs the next, and the last needs the first.

pub fn Problem.message(self) -> Text {
  match self {
    :declared_twice(name) => "{name} is declared twice"
    :unknown_driver(consumer, provider) => "{consumer} needs {provider}, which isn't declared"
    :cycle(names) => "there's a cycle: {(names + names.first_items(1)).join(" needs ")}"
  }
}

// Unknown fields are refused, since a misspelled "needs" would silently drop a dependency.
pub fn parse(source: [u8]) -> Rig { Rig.of(json.decode_strict<DependencyFile>(source).drivers) }

// The library proposes an order, and this checks it.
pub fn Rig.of(declared: [Driver]) -> Rig {
  // The rig has just the drivers that were declared, with just the needs that they were given.
  claim if succeeds {
    every driver in declared { result.drivers.has(driver) }
  }

  claim if succeeds {
    every driver in result.drivers { declared.has(driver) }
  }

  var drivers = List<Driver>(), placed = Set<Text>(), is_placed = List.filled(declared.size, false)
  for position in start_order(declared) {
    invariant every name: Text { placed.has(name) == declares(drivers, name) }
    invariant every at in 0..declared.size {
      if is_placed[at] { drivers.has(declared[at]) }
    }

    driver = declared[position]
    if placed.has(driver.name) or not driver.needs.all(name => placed.has(name)) {
      panic("the start order has each driver once, after its providers")
    }

    drivers.push(driver)
    placed.add(driver.name)
    is_placed[position] = true
  }

  if is_placed.has(false) { panic("the start order has every driver") }
  Rig { drivers }
}

pub fn Rig.find(self, name: Str) -> Size? { @drivers.find_where(driver => driver.name == name) }

// Returns the drivers' positions in the file, with providers before their consumers.
fn start_order(declared: [Driver]) -> List<Int> {
  var positions = Map<Text, Int>()
  for position, driver in declared {
    if positions.has(driver.name) { fail Problem.declared_twice(driver.name) }
    positions[driver.name] = position
  }

  var edges = List<(Int, Int)>()
  for consumer, driver in declared {
    for name in driver.needs {
      provider = positions.get(name) else fail Problem.unknown_driver(driver.name, name)
      edges.push((consumer, provider))
    }
  }

  match graph.dependency_order(positions.values(), edges) {
    :sorted(order) => order
    :cycle(members) => fail Problem.cycle(members.map(position => declared[position].name))
  }
}
