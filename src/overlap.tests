import file_details
import system { FakeDisk }

// `seen` is where the user sees the folder, and `real` is where it is once links are resolved.
table Folder | seen: Str            | real: Str {
  top        | "."                  | "."
  train      | "./train"            | "./train"
  beside     | "./train2"           | "./train2"
  plain      | "./train/plain"      | "./train/plain"
  linked     | "./train/linked"     | "./pool"
  below_link | "./train/linked/sub" | "./pool/sub"
  pool       | "./pool"             | "./pool"
  alias      | "./alias"            | "./train/plain"
  outside    | "./outside"          | "/elsewhere"
}

fn Folder.spellings(self) -> List<Text> {
  bare = @seen.trim_prefix("./")
  [bare, "{@seen}/", "{bare}/.", "/here/{bare}", "train/../{bare}", bare.replace("/", "//")]
}

fn Folder.is_in(self, outer: Folder) -> Bool {
  "{@seen}/".starts_with("{outer.seen}/") or "{@real}/".starts_with("{outer.real}/")
}

test "however they're spelled, two splits are refused just when one is in the other"
    with Fs, Disk, FileInfo, FileControl = FakeDisk.new() {
  for folder in Folder.all { io.make_folders(system.any_path(folder.real)) }
  file_details.make_symlink("../pool", "train/linked")
  file_details.make_symlink("train/plain", "alias")
  file_details.make_symlink("/elsewhere", "outside")

  (a, b) = (each(Folder.all), each(Folder.all))
  for first in a.spellings() {
    for second in b.spellings() {
      folders = [system.any_path(first), system.any_path(second)]
      if a.is_in(b) or b.is_in(a) {
        expect check_apart(folders) fails Refusal { .. }
      } else {
        check_apart(folders)
      }
    }
  }
}
