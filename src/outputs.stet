// Sends a map and its key where the user asked, so that a failure leaves their files as they were.
import file_changes
import file_details
import io

pub const standard_output: Path = "/dev/stdout"

pub type Output { path: Path, kind: Kind, sheet: Text }

// A stream is a pipe, a device or a descriptor. What's sent to one can't be taken back.
type Kind = file | stream | printed

pub type SameFile {}

// A write failed, and then so did putting back a file that had been replaced.
pub data NotPutBack { cause: io.Error, path: Path }

// With no path, the sheet is printed.
pub fn Output.new(named: Path?, take sheet: Text) -> Output {
  path = named else return Output { path: standard_output, kind: :printed, sheet }
  Output { path, kind: kind_of(path), sheet }
}

fn kind_of(path: Path) -> Kind {
  if is_file_or_new(path) { return :file }
  if io.is_same_file(path, standard_output) { return :printed }

  // A save refuses to follow a link to a descriptor.
  target = file_details.resolve_link(path) catch io.Error { reason: :denied, .. } { return :stream }
  if is_file_or_new(target) { :file } else { :stream }
}

fn is_file_or_new(path: Path) -> Bool { io.stat_no_follow(path)?.kind is none | some(:file) }

pub fn write(map: Output) { undo_on_failure((edit replaced) => map.write(edit replaced)) }

// If the two share a file, it gets just the map, which is the sheet that's safe to hand out.
pub fn write_both(map: Output, key: Output) {
  if io.is_same_file(map.path, key.path) {
    write(map)
    fail SameFile {}
  }

  // A file waits for a stream, and old maps wait for their key. But two names for a new file can
  // only be told once it exists, and by then it should hold the map.
  is_key_first = map.kind == :file and (key.kind != :file or io.stat(map.path) is not none)
  first = if is_key_first { key } else { map }
  last = if is_key_first { map } else { key }
  undo_on_failure((edit replaced) => last.write_after(edit replaced, (edit so_far) => {
    first.write(edit so_far)
    if io.is_same_file(map.path, key.path) { fail SameFile {} }
  }))
}

fn Output.write(self, edit replaced: List<OldFile>) {
  @write_after(edit replaced, _ => {})
}

// For a file, the whole sheet is on the disk as a draft before `step` begins.
fn Output.write_after<E>(
  self,
  edit replaced: List<OldFile>,
  step: fn(edit List<OldFile>) fails E | io.Error,
) {
  match @kind {
    :file => file_changes.save_by_writer(@path, draft => {
      draft.add(@sheet)
      draft.sync()
      step(edit replaced)
      replaced.push(OldFile.at(@path))
    })
    :stream => {
      step(edit replaced)
      io.save_or_print(@path, add => add(@sheet))
    }
    :printed => {
      step(edit replaced)
      io.write_stdout(@sheet)  // Other ways to print end the program at a closed pipe.
    }
  }
}

// Even a finished draft can fail to take its file's place, or fail just after it has.
fn undo_on_failure<E>(work: fn(edit List<OldFile>) fails E | io.Error) {
  var replaced = List<OldFile>()
  work(edit replaced) catch io.Error(cause) {
    for old_file in reverse replaced {
      old_file.put_back() catch _ { fail NotPutBack { cause, path: old_file.path } }
    }

    fail cause
  }
}

// What was at a path, if anything. An open file keeps its contents when another takes its name.
type OldFile { path: Path, stat: io.Stat?, opened: io.File? }

fn OldFile.at(path: Path) -> OldFile {
  stat = io.stat(path)
  opened = io.open(path) catch io.Error { reason: :missing | :denied, .. } {
    return OldFile { path, stat, opened: none }
  }

  OldFile { path, stat, opened }
}

fn OldFile.put_back(self) {
  if io.stat(@path) == @stat { return }
  if @stat is none { return io.remove(file_details.resolve_link(@path)) }

  opened = @opened else fail io.error(@path, :denied)
  io.save_with(@path, add => opened.read_with(chunk => add(chunk)))
}
