// Finds the splits in the history's folder, and reads their files.
//
// The user may rename a folder at any moment, so a name that's gone never means that there was
// nothing to read. Each split's files are found through its open folder, and are known from then
// on by their identity.
import io
import ./links
import ./sequencing { Sequence }
import ./split_folder { accepted_name, sent_sequence_name }

// A split that's being saved meanwhile can spoil a few tries. A history that never rests can't be
// read.
const max_tries = 100

pub data FaultyHistory { message: Text }

pub type HistoryFolder { path: Path, top: io.Folder }

// A path from the top of the history that has no links.
type Place = Text

// A link such as `here -> .` leads to the top itself. Its path is empty, so it can neither be
// opened as a subfolder nor have a slash put after it.
const top_place = ""

// A folder that the history lists, or has a link to.
type OpenFolder {
  name: Text,    // as it's listed
  place: Place,  // where that leads
  folder: io.Folder,
}

fn OpenFolder.place_of(self, file: Str) -> Place {
  if @place == top_place { "{file}" } else { "{@place}/{file}" }
}

type FoundFile {
  path: Path,    // as the user knows it
  place: Place,  // where that leads
  stat: io.Stat,
}

pub type SavedSplit {
  accepted: FoundFile,
  pub readonly sent_sequence: Sequence?,  // none for a copy of an accepted file, or an older split
}

pub fn SavedSplit.accepted_path(self) -> Path { @accepted.path }

pub fn HistoryFolder.open(path: Path) -> HistoryFolder {
  HistoryFolder { path, top: io.Folder.open_to_read(path) }
}

pub fn HistoryFolder.find_splits(self) -> List<SavedSplit> {
  for _ in 0..max_tries {
    return @find_once() catch io.Error { reason: :changed, .. } { continue }
  }

  fail io.error(@path, :changed)
}

pub fn HistoryFolder.read_accepted(self, split: SavedSplit) -> List<u8> { @read(split.accepted) }

// Fails with :changed if the history's names change meanwhile.
fn HistoryFolder.find_once(self) -> List<SavedSplit> {
  before = @top.stat()
  entries = @top.list()
  var found = List<SavedSplit>(), places = Set<Place>()

  // Links come last, so that one such as `latest` doesn't have a split read twice.
  for entry in entries.sorted_by(entry => entry.stat.kind == :link) {
    // A folder that won't open may hold a split, so it can't be passed over. The failure names its
    // accepted.rbat, as the file that couldn't be read, and not the place that a link led to.
    opened = @open_entry(entry) catch e {
      fail io.error(@path_of(entry.name, accepted_name), e.reason)
    } else continue

    if places.has(opened.place) { continue }
    places.add(opened.place)
    if @split_in(opened) is some(split) { found.push(split) }
  }

  // A listing can miss a folder that's being renamed, and the disk's clock can miss a quick change.
  if @top.stat() != before or @top.list_names() != entries.map(entry => entry.name) {
    fail io.error(@path, :changed)
  }

  found
}

// Returns none unless the entry is a folder, or a link to one.
fn HistoryFolder.open_entry(self, entry: io.Entry) -> OpenFolder? {
  if entry.stat.kind == :link {
    linked = @open_link(entry.name)
    @expect_same(@top.stat(entry.name), entry.stat)
    return linked
  }

  if entry.stat.kind != :folder { return none }
  folder = @top.subfolder(entry.name) catch io.Error { reason: :missing, .. } {
    fail io.error(@path, :changed)
  }

  @expect_same(folder.stat(), entry.stat)
  OpenFolder { name: entry.name, place: entry.name, folder }
}

fn HistoryFolder.open_link(self, name: Str) -> OpenFolder? {
  // The final slash makes a link to a file fail too.
  place = links.follow(@top, @path, "{name}/") catch io.Error {
    reason: :missing | :not_folder,
    ..,
  } {
    return none
  }

  folder = if place == top_place { io.Folder.open_to_read(@path) } else { @top.subfolder(place) }
  OpenFolder { name, place, folder }
}

fn HistoryFolder.split_in(self, opened: OpenFolder) -> SavedSplit? {
  match (@find_file(opened, accepted_name), @find_file(opened, sent_sequence_name)) {
    (some(accepted), some(file)) => SavedSplit { accepted, sent_sequence: @read_sequence(file) }
    (some(accepted), none) => SavedSplit { accepted, sent_sequence: none }

    // Its accepted file has been moved out, and to forget that batch could pay for it twice.
    (none, some(_)) => fail io.error(@path_of(opened.name, accepted_name), :missing)

    // It's a spoiled batch's folder, or not a split at all.
    (none, none) => none
  }
}

fn HistoryFolder.read_sequence(self, file: FoundFile) -> Sequence {
  split_folder.parse_sent_sequence(@read(file))
    else fail FaultyHistory { message: "{file.path.display()}: isn't a sequence number" }
}

// Returns none only if nothing has this name. A link to nothing is a failure.
fn HistoryFolder.find_file(self, opened: OpenFolder, name: Str) -> FoundFile? {
  path = @path_of(opened.name, name)
  {
    var place = opened.place_of(name)
    var stat = try opened.folder.stat(name)
    if stat.kind == :link {
      place = links.follow(@top, @path, place)
      stat = @top.stat(place) else fail io.error(path, :missing)
    }

    FoundFile { path, place, stat }
  } catch e {
    fail io.error(path, e.reason)
  }
}

fn HistoryFolder.read(self, found: FoundFile) -> List<u8> {
  {
    file = @top.open(found.place)
    @expect_same(file.stat(), found.stat)
    file.read_all()
  } catch e {
    fail io.error(found.path, e.reason)
  }
}

fn HistoryFolder.expect_same(self, now: io.Stat?, before: io.Stat) {
  if not (now is some(stat) and stat.is_same_file(before)) { fail io.error(@path, :changed) }
}

fn HistoryFolder.path_of(self, folder: Str, file: Str) -> Path { "{@path}/{folder}/{file}" }
