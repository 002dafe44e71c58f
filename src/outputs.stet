// Sends a map and its key where the user asked, so that a failure leaves their files as they were.
//
// A file's sheet is first written whole to a hidden draft, which then takes the file's place. Two
// sheets go in this order, so that whatever is likely to fail comes before any file is replaced:
// 1. The last sheet is drafted, if it goes to a file.
// 2. The first sheet is drafted and replaces its file, or else is sent to its stream.
// 3. The last sheet replaces its file, or else is sent to its stream.
// If a step fails, any draft is dropped, and each file that was replaced is put back.
import file_changes
import file_details
import io

pub const standard_output: Path = "/dev/stdout"

pub type Output { path: Path, kind: Kind, sheet: Text }

// A stream is a pipe, a device or a descriptor. What's sent to one can't be taken back.
type Kind = file | stream | printed

pub type SameFile {}

// A write failed, and then so did putting back a file that had been replaced.
pub data NotPutBack { cause: io.Error, path: Path }

// With no path, the sheet is printed.
pub fn Output.new(named: Path?, take sheet: Text) -> Output {
  path = named else return Output { path: standard_output, kind: :printed, sheet }
  Output { path, kind: kind_of(path), sheet }
}

fn kind_of(path: Path) -> Kind {
  if is_file_or_new(path) { return :file }
  if io.is_same_file(path, standard_output) { return :printed }

  // "Denied" here means a link that a save won't follow, as when it leads to /dev/stderr or another
  // descriptor. No draft can take its place, so it can only be a stream. If it can't be written as
  // one either, that's reported when its turn comes.
  target = file_details.resolve_link(path) catch io.Error { reason: :denied, .. } { return :stream }
  if is_file_or_new(target) { :file } else { :stream }
}

fn is_file_or_new(path: Path) -> Bool { io.stat_no_follow(path)?.kind is none | some(:file) }

pub fn write_one(map: Output) {
  var replaced = List<OldFile>()
  map.write(edit replaced) catch io.Error(cause) {
    put_back_all(replaced, cause)
    fail cause
  }
}

// If the two share a file, it gets just the map, which is the sheet that's safe to hand out.
pub fn write_both(map: Output, key: Output) {
  if io.is_same_file(map.path, key.path) {
    write_one(map)
    fail SameFile {}
  }

  var replaced = List<OldFile>()
  write_in_order(map, key, edit replaced) catch io.Error(cause) {
    put_back_all(replaced, cause)
    fail cause
  }
}

fn write_in_order(map: Output, key: Output, edit replaced: List<OldFile>) {
  key_goes_first = is_key_first(map, key)
  first = if key_goes_first { key } else { map }
  last = if key_goes_first { map } else { key }

  // Two streams have nothing to draft.
  if last.kind != :file {
    first.write(edit replaced)
    check_apart(map, key)
    return last.write(edit replaced)
  }

  // The draft takes its file's place when this block ends, unless the block fails.
  file_changes.save_by_writer(last.path, draft => {
    last.fill(edit draft)
    first.write(edit replaced)
    check_apart(map, key)
    replaced.push(OldFile.at(last.path))
  })
}

fn is_key_first(map: Output, key: Output) -> Bool {
  // A stream can't be tried with a draft, so it goes ahead of a file, which waits to see if it
  // fails.
  if map.kind != :file { return false }
  if key.kind != :file { return true }

  // A new map goes first, in case the key has another name for its file, which should get the map.
  if io.stat(map.path) is none { return false }

  // Old maps are replaced only once their new key is saved.
  true
}

// Two names for a new file can only be seen to be one file once the first sheet has made it.
fn check_apart(map: Output, key: Output) {
  if io.is_same_file(map.path, key.path) { fail SameFile {} }
}

// A file is added to `replaced` just before its draft takes its place. Even that last step can
// fail, either before the file has changed or after.
fn Output.write(self, edit replaced: List<OldFile>) {
  match @kind {
    :file => file_changes.save_by_writer(@path, draft => {
      @fill(edit draft)
      replaced.push(OldFile.at(@path))
    })
    :stream => io.save_or_print(@path, add => add(@sheet))
    :printed => io.write_stdout(@sheet)  // Other ways to print end the program at a closed pipe.
  }
}

// The sync makes a full or failing disk show now, and not when the draft takes its file's place.
fn Output.fill(self, edit draft: file_changes.Writer) {
  draft.add(@sheet)
  draft.sync()
}

// It takes the latest first, so an old map is back before its old key is.
fn put_back_all(replaced: [OldFile], cause: io.Error) {
  for old_file in reverse replaced {
    old_file.put_back() catch _ { fail NotPutBack { cause, path: old_file.path } }
  }
}

// What was at a path, if anything. An open file keeps its contents when another takes its name.
type OldFile { path: Path, stat: io.Stat?, opened: io.File? }

fn OldFile.at(path: Path) -> OldFile {
  stat = io.stat(path)
  opened = io.open(path) catch io.Error { reason: :missing | :denied, .. } {
    return OldFile { path, stat, opened: none }
  }

  OldFile { path, stat, opened }
}

fn OldFile.put_back(self) {
  if io.stat(@path) == @stat { return }
  if @stat is none { return io.remove(file_details.resolve_link(@path)) }

  opened = @opened else fail io.error(@path, :denied)
  io.save_with(@path, add => opened.read_with(chunk => add(chunk)))
}
