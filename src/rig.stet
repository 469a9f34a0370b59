// The dependency file, and the order that it puts the drivers in.
import graph
import json { Json }

// A name is typed in commands, so it's one word. The log cuts a longer text at 1,000 bytes.
pub type Name = Text where is_name(it), "must be one word of at most 1,000 bytes"

fn is_name(text: Str) -> Bool {
  1 <= text.size <= 1000 and text.char_list().all(c => not (c.is_space() or c.is_unsafe_to_print()))
}

// A program, and then its arguments.
pub type CommandLine = List<Text> where it.size > 0, "must name a program"

// `needs` names the driver's providers.
pub data Driver { name: Name, run: CommandLine, needs: List<Name> = [] }

data DependencyFile is Json { drivers: List<Driver> }

// The drivers in the order that they start in. Other modules refer to one by its position here.
pub type Rig { pub readonly drivers: List<Driver> }

pub type Problem =
  | declared_twice(Name)
  | unknown_driver(consumer: Name, provider: Name)
  | cycle(List<Name>)  // Each needs the next, and the last needs the first.

pub fn Problem.message(self) -> Text {
  match self {
    :declared_twice(name) => "{name} is declared twice"
    :unknown_driver(consumer, provider) => "{consumer} needs {provider}, which isn't declared"
    :cycle(names) => "there's a cycle: {(names + names.first_items(1)).join(" needs ")}"
  }
}

// Unknown fields are refused, since a misspelled "needs" would silently drop a dependency.
pub fn parse(source: [u8]) -> Rig { Rig.of(json.decode_strict<DependencyFile>(source).drivers) }

pub fn Rig.of(declared: [Driver]) -> Rig {
  Rig { drivers: start_order(declared).map(position => declared[position]) }
}

pub fn Rig.find(self, name: Str) -> Size? { @drivers.find_where(driver => driver.name == name) }

// Returns the drivers' positions in the file, with providers before their consumers.
fn start_order(declared: [Driver]) -> List<Int> {
  var positions = Map<Text, Int>()
  for position, driver in declared {
    if positions.has(driver.name) { fail Problem.declared_twice(driver.name) }
    positions[driver.name] = position
  }

  var edges = List<(Int, Int)>()
  for consumer, driver in declared {
    for name in driver.needs {
      provider = positions.get(name) else fail Problem.unknown_driver(driver.name, name)
      edges.push((consumer, provider))
    }
  }

  match graph.dependency_order(positions.values(), edges) {
    :sorted(order) => order
    :cycle(members) => fail Problem.cycle(members.map(position => declared[position].name))
  }
}
