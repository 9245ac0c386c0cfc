// Finds the splits in the history's folder, and reads their files.
import io
import ./links
import ./sequencing { Sequence }

pub const accepted_name = "accepted.rbat"
pub const note_name = "sent_sequence.txt"

pub data FaultyHistory { message: Text }

pub type Split {
  name: Text,                     // as it's listed in the history
  folder: Text,                   // where that leads, without links
  pub readonly noted: Sequence?,  // none for a copy of an accepted file, or an older split
}

pub type Splits { path: Path, top: io.Folder }

pub fn Splits.open(path: Path) -> Splits { Splits { path, top: io.Folder.open_to_read(path) } }

// Those that have a note come first, as `History.add` asks.
pub fn Splits.find(self) -> List<Split> {
  var found = List<Split>(), folders = Set<Text>()

  // Links come last, so that one such as `latest` doesn't have a split read twice.
  for entry in @top.list().sorted_by(entry => entry.stat.kind == :link) {
    folder = @folder_at(entry) catch e { fail @error(entry.name, accepted_name, e) }
    if folder is some(new) and not folders.has(new) {
      folders.add(new)
      found.push(Split { name: entry.name, folder: new, noted: @read_note(entry.name, new) })
    }
  }

  found.sorted_by(split => split.noted is none)
}

// Returns none unless the entry leads to a folder that has either of a split's files.
fn Splits.folder_at(self, entry: io.Entry) -> Text? {
  folder = links.follow(@top, @path, entry.name) catch io.Error {
    reason: :missing | :not_folder,
    ..,
  } {
    return none
  }

  if [accepted_name, note_name].any(file => @top.exists(below(folder, file))) {
    folder
  } else {
    none
  }
}

fn Splits.read_note(self, name: Str, folder: Str) -> Sequence? {
  if not @top.exists(below(folder, note_name)) { return none }
  sequencing.read_note(@read(name, folder, note_name)) else fail FaultyHistory {
    message: "{@path_of(name, note_name).display()}: isn't a sequence number",
  }
}

pub fn Splits.read_accepted(self, split: Split) -> List<u8> {
  @read(split.name, split.folder, accepted_name)
}

fn Splits.read(self, name: Str, folder: Str, file: Str) -> List<u8> {
  @top.read(links.follow(@top, @path, below(folder, file))) catch e { fail @error(name, file, e) }
}

pub fn Splits.accepted_path(self, split: Split) -> Path { @path_of(split.name, accepted_name) }

fn Splits.path_of(self, name: Str, file: Str) -> Path { "{@path}/{name}/{file}" }

// A failure names the file as the user knows it, and not by where its links lead.
fn Splits.error(self, name: Str, file: Str, cause: io.Error) -> io.Error {
  io.error(@path_of(name, file), cause.reason)
}

fn below(folder: Str, name: Str) -> Text {
  if folder == "" { name } else { "{folder}/{name}" }
}
