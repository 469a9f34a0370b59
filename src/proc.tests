fn stat_line(name: Str, state: Str, flags: Int = 0x400000, pending: Int = 0) -> Text {
  "73 ({name}) {state} 72 73 14 0 -1 {flags} 70 22 2 0 0 0 0 0 20 0 1 0 30704 2654208 374 "
    + "18446744073709551615 4096 8192 12288 0 0 {pending} 0 0 0\n"
}

test "a program's name can't pass for its state" {
  name = each("sh", "", "a) T 1 (b", "two\nlines")
  expect parse_stat(stat_line(name, "S")) == Stat {
    is_still: false,
    is_exiting: false,
    has_exited: false,
    thread_count: 1,
    parent: 72,
    group: 73,
    session: 14,
    start_time: 30704,
  }
}

test "a thread that's only asleep or blocked hasn't stopped" {
  expect parse_stat(stat_line("sh", each("R", "S", "D", "I")))?.is_still == false
  expect parse_stat(stat_line("sh", each("T", "t", "Z", "X")))?.is_still == true
}

test "a thread is exiting from when it's sent SIGKILL, and not for a signal that it may survive" {
  (flags, pending) = each((0x400000, 0x100), (0x400400, 0), (0x400004, 0))
  expect parse_stat(stat_line("sh", "D", flags, pending))?.is_exiting == true
  expect parse_stat(stat_line("sh", "D", pending: 0x7fff_feff))?.is_exiting == false
}

// The sets of signals that aren't given are empty.
pub fn status_text(sets: [(Str, u64)], state: Str) -> Text {
  var text = "Name:\tShdPnd: 00000100\nState:\t{state} (word)\nThreads:\t1\n"
  for name in ["SigPnd", "ShdPnd", "SigBlk", "SigIgn", "SigCgt"] {
    set = sets.first_where(given => given.0 == name)?.1 else 0
    text.add("{name}:\t{codec.hex(set.be_bytes())}\n")
  }

  text
}

fn status_with(sets: [(Str, u64)], state: Str = "T") -> Status {
  parse_status(status_text(sets, state)) else panic("it has every field")
}

test "a pending SIGKILL is told from every other signal, and from the program's name" {
  expect status_with([("ShdPnd", 0x100)]).has_pending_kill
  expect not status_with([("ShdPnd", 0xffff_ffff_ffff_feff)]).has_pending_kill
}

test "a signal is fatal if it is by default, and a live thread does nothing about it" {
  signal = each(unix.SignalKind.all)
  bit = u64(1) << (signal.number - 1)
  pending = (each("ShdPnd", "SigPnd"), bit)
  is_fatal = signal is not :chld | :cont | :stop | :tstp | :ttin | :ttou | :urg | :winch
  for defense in ["SigBlk", "SigIgn", "SigCgt"] {
    expect status_with([pending, (defense, ~bit)]).shows_fatal_signal == is_fatal
    expect not status_with([pending, (defense, bit)]).shows_fatal_signal
  }

  expect not status_with([pending], state: "Z").shows_fatal_signal
}
