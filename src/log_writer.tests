import system { FakeDisk, FakeLog }

with Fs, Disk, FileInfo, FileControl = FakeDisk.new(), Log = FakeLog.new()

type Name = log | other | third

fn Name.path(self) -> Path { "./{@name}" }

type Step =
  | write
  | remove(Name)
  | rename(from: Name, to: Name)
  | link(from: Name, to: Name)
  | create(Name)
  | empty(Name)

// A step that can't be done, as on a missing file, does nothing.
fn meddle(step: Step) {
  match step {
    :write => {}
    :remove(name) => io.remove(name.path())
    :rename(from, to) => io.rename(from.path(), to.path())
    :link(from, to) => file_details.make_hard_link(from.path(), to.path())
    :create(name) => io.save(name.path(), "")
    :empty(name) => io.open_to_write(name.path()).resize(0)
  } catch _ {}
}

fn names_in_use() -> List<Name> { Name.all.filter(name => io.exists(name.path())) }

test "whatever is done to the log's file, each line can be found, or the operator is told" (
  steps: List<Step>,
) {
  var writer = LogWriter.open(Name.log.path())
  for number, step in steps {
    meddle(step)
    if step is not :write { continue }
    names = names_in_use()
    word = "<{number}>"
    writer.line("{word}")
    is_kept = names.any(name => io.read(name.path()).contains(word))
    is_shown = Log.lines.any(line => line.contains(word))
    expect is_kept != is_shown and writer.has_lost_lines == is_shown
    expect names_in_use() == names
  }
}
