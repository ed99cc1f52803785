// Runs the steps of a survey, and holds all that a report needs.
import ./contents
import ./examples { Example }
import ./groups
import ./leaks { Contaminated }
import ./scan { Found, Omission }

pub data Survey {
  splits: List<Text>,
  examples: List<Example>,
  contaminated: List<Contaminated>,
  ignored: List<Omission>,
  unread: List<Omission>,
}

pub table Verdict | exit_code: u8 {
  clean           | 0
  faulty          | 1
  incomplete      | 3
}

pub fn Survey.verdict(self) -> Verdict {
  if not @unread.is_empty() { return :incomplete }
  if @contaminated.is_empty() { :clean } else { :faulty }
}

pub fn Survey.of(folders: [Path]) -> Survey {
  listing = scan.list_splits(folders)
  comparison = contents.compare(listing.files)
  examples = List.filled_by(listing.files.size, at => {
    example_of(listing.files[at], comparison.originals[at])
  })

  leaders = groups.find_leaders(examples)
  uncompared =
    comparison.unread.map(each => listing.files[each.file].place.omitted("{each.reason}"))
  Survey {
    splits: folders.map(folder => split_name(folder)),
    contaminated: leaks.find_contaminated(examples, groups.gather(leaders)),
    examples,
    ignored: listing.ignored,
    unread: listing.unread + uncompared,
  }
}

fn split_name(folder: Path) -> Text { folder.display().trim_suffix("/") }

fn example_of(found: Found, original: Size) -> Example {
  Example {
    path: found.place.path.display(),
    split: found.place.split,
    file: found.stamp.file,
    contents: original,
    is_through_link: found.place.is_through_link,
  }
}
