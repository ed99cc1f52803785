import system { FakeDisk }
import ./samples { OneInode }

with Fs, Disk, FileInfo, FileControl = FakeDisk.new()

fn Listing.paths(self) -> List<Text> { @files.map(file => file.place.path.display()) }

test "files are listed by split and then by name, without the empty ones" {
  for name in ["train/b", "train/a/x", "test/.c"] { Fs.files[name] = [1] }
  Fs.files["test/empty"] = []

  listing = list_splits(["train", "test/"])
  expect listing.paths() == ["train/a/x", "train/b", "test/.c"]
  expect listing.files.map(file => file.place.below_split) == ["a/x", "b", ".c"]
  expect listing.files.map(file => file.place.split) == [0, 0, 1]
  expect listing.ignored == [Omission { path: "test/empty", why: "empty" }]
}

test "a link has the identity of the file that it leads to, even outside the splits" {
  Fs.files["pool/a"] = [1]
  io.make_folders("train")
  file_details.make_symlink("../pool/a", "train/file")
  file_details.make_symlink("../pool", "train/folder")
  file_details.make_hard_link("pool/a", "train/hard")

  listing = list_splits(["train"])
  expect listing.paths() == ["train/file", "train/folder/a", "train/hard"]
  expect listing.files.all(file => file.stamp.file == listing.files[0].stamp.file)
  expect listing.files.map(file => file.place.is_through_link) == [true, true, false]
}

test "a loop is ignored, and what can't be reached is unread" {
  for name in ["train/a/x", "train/secret/y", "train/z"] { Fs.files[name] = [1] }
  file_details.make_symlink("/here/train", "train/a/up")
  file_details.make_symlink("gone", "train/broken")
  Fs.denied = ["train/secret"]

  listing = list_splits(["train"])
  expect listing.paths() == ["train/a/x", "train/z"]
  expect listing.ignored.map(each => each.path) == ["train/a/up"]
  expect listing.unread == [
    Omission { path: "train/broken", why: "a link that leads to nothing" },
    Omission { path: "train/secret", why: "access is denied" },
  ]
}

test "a split has to be a folder" {
  Fs.files["file"] = [1]
  expect list_splits(["file"]) fails io.Error { reason: :not_folder, .. }
  expect list_splits(["gone"]) fails io.Error { reason: :missing, .. }
}

test "the same inode on another disk is another file, and isn't a loop" {
  io.make_folders("train/disk")
  for name in ["train/a", "train/disk/b"] { Fs.files[name] = [1] }
  Fs.mount("train/disk")

  listing = with FileInfo = OneInode {} { list_splits(["train"]) }
  expect listing.paths() == ["train/a", "train/disk/b"]
  expect listing.files.map(file => file.stamp.file.inode) == [2, 2]
  expect listing.files[0].stamp.file != listing.files[1].stamp.file
}

test "a folder that's linked into two splits is listed in both" {
  Fs.files["pool/a"] = [1]
  for split in ["train", "test"] {
    io.make_folders("./{split}")
    file_details.make_symlink("../pool", "./{split}/pool")
  }

  listing = list_splits(["train", "test"])
  expect listing.paths() == ["train/pool/a", "test/pool/a"]
  expect listing.ignored.is_empty() and listing.unread.is_empty()
}

test "a link that one split has followed is followed again by the next" {
  Fs.files["deep/a"] = [1]
  for folder in ["pool", "train", "test"] { io.make_folders("./{folder}") }
  file_details.make_symlink("../deep", "pool/deep")
  for split in ["train", "test"] { file_details.make_symlink("../pool", "./{split}/pool") }
  expect list_splits(["train", "test"]).paths() == ["train/pool/deep/a", "test/pool/deep/a"]
}

test "two links to one folder are both followed" {
  Fs.files["pool/a"] = [1]
  io.make_folders("train")
  for name in ["cat", "dog"] { file_details.make_symlink("../pool", "train/{name}") }
  expect list_splits(["train"]).paths() == ["train/cat/a", "train/dog/a"]
}

test "a link to a folder beside it isn't a loop, and a second route to a link is unread" {
  for name in ["pool/x", "train/a/y"] { Fs.files[name] = [1] }
  file_details.make_symlink("../../pool", "train/a/pool")
  file_details.make_symlink("a", "train/b")

  listing = list_splits(["train"])
  expect listing.paths() == ["train/a/pool/x", "train/a/y", "train/b/y"]
  expect listing.ignored.is_empty()
  expect listing.unread
    == [Omission { path: "train/b/pool", why: "a link that was already followed by another route" }]
}

test "whichever call fails, each file is listed or lies at or below an unread path" {
  for name in ["pool/a", "train/b", "train/sub/c"] { Fs.files[name] = [1] }
  file_details.make_symlink("../pool", "train/link")
  Fs.failing_calls = [each(0..30)]

  listing = list_splits(["train"]) catch error {
    expect error.path == "train"
    return
  }

  for path in ["train/b", "train/link/a", "train/sub/c"] {
    expect listing.paths().has(path) != listing.unread.any(unread => path.starts_with(unread.path))
  }
}

type Bit = Int where 0 <= it <= 1
type Three = Int where 0 <= it <= 2

// What a name's file is at the moment that it's listed. The ranges are small, so that names often
// share a file.
data Sighting { device: Bit, inode: Three, size: Three, is_modified: Bool, is_changed: Bool }

// A disk that's changing, where the file named n is as the nth sighting says.
type Changing { sightings: List<Sighting> }

Changing is FileInfo {
  fn stat(self, at: system.At, follow: Bool) -> FileInfo.stat {
    :ok(metadata) = FileInfo.stat(at, follow) else panic("the test made it")
    :path(path) = at else panic("the scan goes by paths")
    number = path.display().cut_last('/').1?.to_int() else return :ok(metadata)
    seen = @sightings[number]
    :ok(Metadata {
      ..metadata,
      device: seen.device,
      inode: seen.inode,
      size: seen.size,
      modified: FileTime.from_nanos(if seen.is_modified { 1 } else { 0 }),
      changed: FileTime.from_nanos(if seen.is_changed { 1 } else { 0 }),
      accessed: FileTime.from_nanos(number),
    })
  }

  forward stat_of, id_of, open_parent, read_folder, read_names, read_link_in, disk_space
  forward get_attribute, read_attributes, check_access, has_writer_in, real_path_of, take_cause
  forward forget_causes, are_new_files_private
}

test "a name is unread just if another seems to be its file, with another size or time" (
  drawn: [Sighting; 3],
  repeated: [Three; 2],
) {
  sightings = drawn[..] + repeated.map(at => drawn[at])
  paths: List<Text> = ["train/0", "train/1", "train/2", "test/3", "test/4"]
  var files = List<Text>(), ignored = List<Omission>(), unread = List<Omission>()
  for at, seen in sightings {
    path = paths[at]
    Fs.files[path] = [1]
    if sightings.any(
      other => (other.device, other.inode) == (seen.device, seen.inode) and other != seen
    ) {
      unread.push(Omission { path, why: "it has changed since it was read" })
    } else if seen.size == 0 {
      ignored.push(Omission { path, why: "empty" })
    } else {
      files.push(path)
    }
  }

  listing = with FileInfo = Changing { sightings } { list_splits(["train", "test"]) }
  expect (listing.paths(), listing.ignored, listing.unread) == (files, ignored, unread)
}
