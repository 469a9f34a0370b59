// test/processes.py tries this module on real processes.
fn stat_line(name: Str, state: Str) -> Text {
  "73 ({name}) {state} 72 73 14 0 -1 4194304 70 22 2 0 0 0 0 0 20 0 1 0 30704 2654208 374\n"
}

test "a program's name can't pass for its state" {
  name = each("sh", "", "a) T 1 (b", "two\nlines")
  expect parse_stat(stat_line(name, "S")) == Stat { is_still: false, parent: 72, start_time: 30704 }
}

test "a thread that's only asleep or blocked hasn't stopped" {
  expect parse_stat(stat_line("sh", each("R", "S", "D", "I")))?.is_still == false
  expect parse_stat(stat_line("sh", each("T", "t", "Z", "X")))?.is_still == true
}
