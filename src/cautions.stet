// Finds the moves that a plain `mv` can't be trusted with.
import file_details
import ./examples { Example, FileId }
import ./groups
import ./scan { Found }

pub table Caution | words: Str {
  name_taken      | "name taken"
  symbolic_link   | "symbolic link"
  rest_of_group   | "rest of group"
}

// A path below a split. It needn't exist.
data Spot { split: Size, below_split: Text }

fn Spot.path(self, splits: [Path]) -> Path { scan.path_below(splits[@split], @below_split) }

// Returns none if the spot is directly in its split.
fn Spot.folder(self) -> Spot? {
  (folder, some(_)) = @below_split.cut_last('/') else return none
  Spot { split: @split, below_split: folder }
}

// Where a file lands, or none if it stays where it is.
fn landing_of(file: Found, destination: Size) -> Spot? {
  if destination == file.place.split { return none }
  Spot { split: destination, below_split: file.place.below_split }
}

// Which of the files land at a spot.
type Arrival = only(Size) | several

fn find_arrivals(files: [Found], destinations: [Size]) -> Map<Spot, Arrival> {
  require destinations.size == files.size
  claim every at, file in files {
    if landing_of(file, destinations[at]) is some(landing) {
      result.get(landing) == :only(at) or result.get(landing) == :several
    }
  }

  var arrivals = Map<Spot, Arrival>()
  for at, file in files {
    landing = landing_of(file, destinations[at]) else continue
    arrivals[landing] = if arrivals.has(landing) { :several } else { :only(at) }
  }

  arrivals
}

// The files that have a name which is a symbolic link, or lies behind one.
fn find_linked(files: [Found]) -> Set<FileId> {
  claim every file in files {
    not file.place.is_through_link or result.has(file.stamp.file)
  }

  var linked = Set<FileId>()
  for file in files {
    if file.place.is_through_link { _ = linked.add(file.stamp.file) }
  }

  linked
}

// Returns the caution that each file's move to its destination needs by itself, if any.
pub fn find(splits: [Path], files: [Found], destinations: [Size]) -> List<Caution?> {
  require destinations.size == files.size and every to in destinations { to < splits.size }
  claim result.size == files.size

  // An unmarked move lands where a lookup found nothing.
  claim every at, file in files {
    if result[at] is none and destinations[at] != file.place.split {
      any file_details.metadata(path, follow) returned none {
        path == scan.path_below(splits[destinations[at]], file.place.below_split) and not follow
      }
    }
  }

  // No other move lands there.
  claim every at, file in files {
    if result[at] is none and destinations[at] != file.place.split {
      every other_at, other in files {
        other_at == at
          or destinations[other_at] == other.place.split
          or destinations[other_at] != destinations[at]
          or other.place.below_split != file.place.below_split
      }
    }
  }

  // No name of the file that it moves is reached through a symbolic link.
  claim every at, file in files {
    if result[at] is none and destinations[at] != file.place.split {
      every other in files {
        other.stamp.file != file.stamp.file or not other.place.is_through_link
      }
    }
  }

  arrivals = find_arrivals(files, destinations)

  // Every move's folders have to be known first, since an earlier move may land on one of them.
  var folders = Map<Spot, Caution?>()
  for landing, _ in arrivals { _ = check_folders(landing, splits, arrivals, edit folders) }

  linked = find_linked(files)

  List.filled_by(files.size, at => {
    landing = try landing_of(files[at], destinations[at])
    on_the_way = check_folders(landing, splits, arrivals, edit folders)
    is_contested = arrivals.get(landing) != :only(at) or folders.has(landing)
    if is_contested or on_the_way == :name_taken or not is_free(landing.path(splits)) {
      return :name_taken
    }

    if linked.has(files[at].stamp.file) { :symbolic_link } else { on_the_way }
  })
}

// Returns the caution that the folders above a spot call for. Each folder is looked up once, and
// kept in `folders` with the caution for whatever lands below it.
fn check_folders(
  spot: Spot,
  splits: [Path],
  arrivals: Map<Spot, Arrival>,
  edit folders: Map<Spot, Caution?>,
) -> Caution? {
  folder = try spot.folder()
  if folders.get(folder) is some(known) { return known }

  above = check_folders(folder, splits, arrivals, edit folders)
  caution: Caution? = if above == :name_taken or arrivals.has(folder) {
    :name_taken
  } else {
    (check_folder(folder.path(splits)) catch _ { :name_taken }) else above
  }

  folders[folder] = caution
  caution
}

// A folder that's missing can be made, so it's no reason for caution.
fn check_folder(path: Path) -> Caution? {
  match (try file_details.metadata(path, follow: false)).kind {
    :folder => none
    :link if file_details.metadata(path, follow: true)?.kind == :folder => :symbolic_link
    else => :name_taken
  }
}

// A path that can't be looked up isn't known to be free.
fn is_free(path: Path) -> Bool {
  (file_details.metadata(path, follow: false) is none) catch _ { false }
}

// Whether each group's moves are all marked or all unmarked.
pub spec fn are_marked_by_group(
  cautions: [Caution?],
  examples: [Example],
  destinations: [Size],
) -> Bool {
  opaque

  cautions.size == examples.size
    and destinations.size == examples.size
    and every a, first in examples {
      every b, second in examples {
        if groups.are_connected(examples, a, b)
            and first.split != destinations[a]
            and second.split != destinations[b] {
          (cautions[a] is none) == (cautions[b] is none)
        }
      }
    }
}

// Making only some of a group's moves could divide it, so a caution for one holds them all back.
pub fn with_rest_of_groups(
  own: [Caution?],
  examples: [Example],
  leaders: [Size],
  destinations: [Size],
) -> List<Caution?> {
  require examples.size == own.size, destinations.size == own.size
  proved require groups.are_leaders(leaders, examples)
  claim result.size == own.size and are_marked_by_group(result, examples, destinations)
  claim every at, caution in own { caution is none or result[at] == caution }
  claim every at, example in examples {
    if own[at] is none and destinations[at] != example.split {
      spec is_held_back = any other, caution in own {
        caution is not none and leaders[other] == leaders[at]
      }

      if is_held_back { result[at] == :rest_of_group } else { result[at] is none }
    }
  }

  var marked = Set<Size>()
  for at, caution in own {
    invariant every leader: Size {
      marked.has(leader) == any done in 0..at { own[done] is not none and leaders[done] == leader }
    }

    if caution is not none { _ = marked.add(leaders[at]) }
  }

  List.filled_by(own.size, at => {
    is_moved = destinations[at] != examples[at].split
    own[at] else if is_moved and marked.has(leaders[at]) { :rest_of_group } else { none }
  })
}
