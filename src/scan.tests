import system { FakeDisk }

with Fs, Disk, FileInfo, FileControl = FakeDisk.new()

fn Listing.paths(self) -> List<Text> { @files.map(file => file.place.path.display()) }

test "files are listed by split and then by name, without the empty ones" {
  for name in ["train/b", "train/a/x", "test/.c"] { Fs.files[name] = [1] }
  Fs.files["test/empty"] = []

  listing = list_splits(["train", "test/"])
  expect listing.paths() == ["train/a/x", "train/b", "test/.c"]
  expect listing.files.map(file => file.place.below_split) == ["a/x", "b", ".c"]
  expect listing.files.map(file => file.place.split) == [0, 0, 1]
  expect listing.ignored == [Omission { path: "test/empty", why: "empty" }]
}

test "a link has the identity of the file that it leads to, even outside the splits" {
  Fs.files["pool/a"] = [1]
  io.make_folders("train")
  file_details.make_symlink("../pool/a", "train/file")
  file_details.make_symlink("../pool", "train/folder")
  file_details.make_hard_link("pool/a", "train/hard")

  listing = list_splits(["train"])
  expect listing.paths() == ["train/file", "train/folder/a", "train/hard"]
  expect listing.files.all(file => file.stamp.file == listing.files[0].stamp.file)
  expect listing.files.map(file => file.place.is_through_link) == [true, true, false]
}

test "a loop is ignored, and what can't be reached is unread" {
  for name in ["train/a/x", "train/secret/y", "train/z"] { Fs.files[name] = [1] }
  file_details.make_symlink("/here/train", "train/a/up")
  file_details.make_symlink("gone", "train/broken")
  Fs.denied = ["train/secret"]

  listing = list_splits(["train"])
  expect listing.paths() == ["train/a/x", "train/z"]
  expect listing.ignored.map(each => each.path) == ["train/a/up"]
  expect listing.unread == [
    Omission { path: "train/broken", why: "a link that leads to nothing" },
    Omission { path: "train/secret", why: "access is denied" },
  ]
}

test "a split has to be a folder" {
  Fs.files["file"] = [1]
  expect list_splits(["file"]) fails io.Error { reason: :not_folder, .. }
  expect list_splits(["gone"]) fails io.Error { reason: :missing, .. }
}
