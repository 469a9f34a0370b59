import json

fn driver(name: Name, needs: List<Name>) -> Driver { Driver { name, run: ["sim"], needs } }

fn order_of(declared: [Driver]) -> Text {
  Rig.of(declared).drivers.map(each => each.name).join(" ")
}

test "providers come first, however the file is ordered" {
  expect order_of([driver("fs", ["disk"]), driver("disk", ["bus"]), driver("bus", [])])
    == "bus disk fs"
  expect order_of([driver("b", []), driver("a", [])]) == "b a"
  expect order_of([driver("a", ["b", "b"]), driver("b", [])]) == "b a"
  expect order_of([]) == ""
}

test "a cycle, an unknown driver and a repeated name are rejected" {
  expect Rig.of([driver("a", ["a"])]) fails :cycle(["a"])
  expect Rig.of([driver("a", []), driver("b", ["a", "c"]), driver("c", ["b"])]) fails :cycle([
    "b", "c",
  ])
  expect Rig.of([driver("a", ["ghost"])]) fails :unknown_driver("a", "ghost")
  expect Rig.of([driver("a", []), driver("a", [])]) fails :declared_twice("a")
}

test "a malformed driver is rejected" {
  entry = each(
    `{"name": "a", "run": ["sim"], "need": ["b"]}`,
    `{"name": "a", "run": ["sim"], "needs": ["b"], "needs": []}`,
    `{"name": "a", "run": []}`,
    `{"name": "a"}`,
    `{"name": "", "run": ["sim"]}`,
    `{"name": "a b", "run": ["sim"]}`,
    `{"name": "a\u001b", "run": ["sim"]}`,
  )
  expect parse("\{\"drivers\": [{entry}]}") fails json.Error { .. }
}

fn parse_one(fields: Str) -> Driver {
  parse("\{\"drivers\": [\{\"name\": \"a\", \"run\": [\"sim\"], {fields}}]}").drivers[0]
}

test "a driver has 30 s to get ready, unless the file gives a time" {
  expect parse_one(`"needs": []`).ready is none
  expect parse_one(`"ready": ["ping", "a"]`).ready == ["ping", "a"]
  expect parse_one(`"ready": ["ping"]`).time_to_get_ready() == 30s
  expect parse_one(`"ready": ["ping"], "ready_within": "300ms"`).time_to_get_ready() == 300ms
  expect parse_one(`"ready": ["ping"], "ready_within": "1m30s"`).time_to_get_ready() == 90s
}

test "a name can be as long as the log keeps, and no longer" {
  expect is_name("a".repeat(1000)) and not is_name("a".repeat(1001))
}

type Node = Int where 0 <= it < 5

// A graph has no cycle if removing the nodes that need nothing, again and again, empties it.
fn has_cycle(edges: [(Node, Node)]) -> Bool {
  var left = copy edges
  for _ in 0..5 {
    before = copy left
    left.retain(edge => before.any(other => other.0 == edge.1))
  }

  not left.is_empty()
}

test "just the graphs without a cycle are accepted, and put in order" (edges: List<(Node, Node)>) {
  declared = List.filled_by(5, node => {
    driver("d{node}", edges.filter(edge => edge.0 == node).map(edge => Name("d{edge.1}")))
  })

  if has_cycle(edges) {
    expect Rig.of(declared) fails :cycle(_)
    return
  }

  drivers = Rig.of(declared).drivers
  expect drivers.sorted_by(each => each.name[..]) == declared
  for position, consumer in drivers {
    expect consumer.needs.all(name => drivers[..position].any(earlier => earlier.name == name))
  }
}
