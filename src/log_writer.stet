// Provides Log with a file of JSON lines.
import file_details
import io
import logging
import system

pub type LogWriter {
  file: io.File,
  was_named: Bool,    // A file that never had a name is read through a descriptor.
  is_mid_line: Bool,  // A kill or a full disk may have left part of a line.
  pub readonly has_lost_lines: Bool = false,
}

// Opens the log to add to it. Fails with :busy if another rig is using it, since the lines of two
// rigs couldn't be told apart.
pub fn LogWriter.open(path: Path) -> LogWriter {
  file = io.open_to_write(path)
  was_named = has_name(file)
  file.lock(wait: 0s)
  size = file.size()
  is_mid_line = size > 0 and not (file.read_exact(size - 1, 1) is some(last) and last == "\n")
  LogWriter { file, was_named, is_mid_line }
}

fn has_name(file: io.File) -> Bool { file_details.metadata_of(file).links > 0 }

// A write to a removed file succeeds. The name is checked afterward, so no line slips in between.
fn LogWriter.add(self, text: Str) {
  @file.add(text)
  if @was_named and not has_name(@file) { fail @file.error(:missing) }
}

pub LogWriter is Log {
  forward is_enabled

  fn line(edit self, line: LogLine) { @record(logging.wrap_plain_line(line)) }

  // A failure mustn't leave the rig half frozen, so the line goes to standard error instead.
  fn record(edit self, record: system.LogRecord) {
    line = record.json(Clock.now())
    @add(if @is_mid_line { "\n{line}\n" } else { "{line}\n" }) catch e {
      @is_mid_line = true
      @has_lost_lines = true
      Log.line("freezer: can't log ({e.reason}): {line}")
      return
    }

    @is_mid_line = false
  }
}
