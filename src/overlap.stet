// Refuses split folders that are the same, or one inside another.
import io
import system
import ./refusal { Refusal }

// Returns the path, and the folders that it comes down through since its last `..`.
fn folders_on_the_way(path: Path) -> List<Path> {
  text = path.display()
  var left = if text.starts_with("/") { text } else { "./{text}" }
  var folders: List<Path> = [path]
  while left.cut_last('/') is (above, some(name)) and name != ".." {
    folders.push(system.any_path("{above}/"))
    left = above
  }

  folders
}

// If one split were inside another, every file there would seem to leak into itself. The survey
// follows links, so a split is inside another even if its path leaves that one through a link.
pub fn check_apart(folders: [Path]) {
  for at, inner in folders {
    for other, outer in folders {
      if at != other and folders_on_the_way(inner).any(folder => io.is_within(folder, outer)) {
        fail Refusal { cause: :overlap(outer.display(), inner.display()) }
      }
    }
  }
}
