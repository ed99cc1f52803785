import io
import system { FakeDisk }
import ./samples { example }

with Fs, Disk, FileInfo, FileControl = FakeDisk.new()

const splits: List<Path> = ["train", "val", "test"]

fn list_files(names: [Str]) -> List<Found> {
  for split in splits { io.make_folders(split) }
  for name in names { Fs.files[name] = [1] }
  scan.list_splits(splits).files
}

// The cautions for moving everything from val and test to train.
fn cautions_of(files: [Found]) -> List<Caution?> {
  find(splits, files, List<Size>.filled(files.size, 0))
}

test "a file that stays, and a move into folders that are missing, aren't marked" {
  expect cautions_of(list_files(["train/a/x", "val/a/b/c/x", "test/a/b/y"])) == [none, none, none]
}

test "when one move needs a folder where another lands, both are marked" {
  expect cautions_of(list_files(["val/a/b/c", "val/d", "val/e", "test/a", "test/d/e"]))
    == [:name_taken, :name_taken, none, :name_taken, :name_taken]
}

test "a broken link takes a name, and isn't a folder" {
  files = list_files([each("test/a", "test/a/b", "test/a/b/c")])
  file_details.make_symlink(each<Path>("gone", "a"), "train/a")
  expect cautions_of(files) == [:name_taken]
}

test "a link to a folder on the way is marked, unless the name is taken too" {
  files = list_files(["pool/b", "test/a/b", "test/a/b2", "test/a/new/c"])
  file_details.make_symlink("../pool", "train/a")
  expect cautions_of(files) == [:name_taken, :symbolic_link, :symbolic_link]
}

test "a file is marked if a link leads to it, even from a split where the link stays" {
  _ = list_files(["test/a"])
  file_details.make_symlink("../test/a", "train/link")
  expect cautions_of(list_files(["test/b"])) == [none, :symbolic_link, none]
}

test "a landing path that can't be looked up is taken" {
  files = list_files(["test/a/b", "test/c"])
  io.make_folders("train/a")
  Fs.denied = [each("train/a", "train/a/b")]
  expect cautions_of(files) == [:name_taken, none]
}

test "whichever lookup fails, no move loses its mark" {
  files = list_files(["pool/x", "train/a/b", "train/c", "test/a/b", "test/c/d", "test/e/f"])
  file_details.make_symlink("../pool", "train/e")
  expect cautions_of(files) == [none, none, :name_taken, :name_taken, :symbolic_link]

  Fs.failing_calls = [each(0..40)]
  [none, none, some(:name_taken), some(:name_taken), some(_)] = cautions_of(files) else {
    panic("a mark was lost")
  }
}

test "a mark spreads to its group's other moves, but not to an example that stays or has its own" {
  own: List<Caution?> = [none, none, :name_taken, none, :symbolic_link, none]
  (sources, expected) = each<(Str, List<Caution?>)>(
    ("aaabbc", [none, :rest_of_group, :name_taken, :rest_of_group, :symbolic_link, none]),
    ("ababab", own),
  )

  examples = List.filled_by(own.size, at => example(min(at, 1), at, at, sources[at..at + 1]))
  expect with_rest_of_groups(own, examples, groups.find_leaders(examples), [0; 6]) == expected
}
