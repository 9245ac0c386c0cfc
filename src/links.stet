// Follows symbolic links inside a folder, and never out of it. `file_details.resolve_inside` does
// that too, but at a link that leads out, the runtime adds its own advice to standard error.
import file_details
import io
import system

const max_links = 40  // Linux takes any more for a loop too.

// Returns where `path` leads, as a path below `top` that has no links. `top` is open at `top_path`.
// Fails with :denied if it leaves `top` at any point, and otherwise as the system would.
pub fn follow(top: io.Folder, top_path: Path, path: Str) -> Text {
  var reached = List<Text>(), to_come = names_in(path).reversed(), link_count = 0
  while to_come.pop() is some(name) {
    if name is "" | "." { continue }
    if name == ".." {
      _ = reached.pop() else fail top.error(path, :denied)
      continue
    }

    reached.push(name)
    next = reached.join("/")
    stat = top.stat(next) else fail top.error(path, :missing)
    if stat.kind != :link {
      if stat.kind != :folder and not to_come.is_empty() { fail top.error(path, :not_folder) }
      continue
    }

    link_count += 1
    if link_count > max_links { fail top.error(path, :invalid) }
    target = system.decode_file_name(file_details.link_target_in(top, next))
    if target.starts_with("/") {
      below = names_below(top_path, target) else fail top.error(path, :denied)
      reached.clear()
      to_come += below.reversed()
    } else {
      _ = reached.pop()
      to_come += names_in(target).reversed()
    }
  }

  reached.join("/")
}

// An absolute target may begin with the folder's real path, or with the one that the user gave.
fn names_below(folder: Path, target: Str) -> List<Text>? {
  names = significant_names_in(target)
  for spelling in [io.real_path(folder), folder.display()] {
    start = significant_names_in(spelling)
    if spelling.starts_with("/") and names.first_items(start.size) == start {
      return copy names[start.size..]
    }
  }

  none
}

fn names_in(path: Str) -> List<Text> { path.split('/').map(name => "{name}") }

// Leaves out the names that lead nowhere, so that /a//b/. and /a/b compare as equal.
fn significant_names_in(path: Str) -> List<Text> {
  names_in(path).filter(name => name is not "" | ".")
}
