// Lists the files below the split folders. It follows symbolic links, as a data loader would, which
// is why it can't use std's walks.
import file_details
import io
import json { Json }
import system { FileTime, FsError }
import unix { Metadata }
import ./examples { FileId }

// What a file was when it was listed. A later write shows in `changed`, even if `modified` is put
// back.
pub data Stamp { file: FileId, size: Int, modified: FileTime, changed: FileTime }

pub fn Stamp.of(metadata: Metadata) -> Stamp {
  Stamp {
    file: identity(metadata),
    size: metadata.size,
    modified: metadata.modified,
    changed: metadata.changed,
  }
}

fn identity(metadata: Metadata) -> FileId {
  FileId { device: metadata.device, inode: metadata.inode }
}

// Each disk numbers its files afresh, so an inode alone doesn't say which file it is.
pub proof fn stamps_tell_files_apart(a: Metadata, b: Metadata) {
  claim (Stamp.of(a).file == Stamp.of(b).file) == (a.device == b.device and a.inode == b.inode)
}

// A name in a split.
pub data Place { path: Path, split: Size, below_split: Text = "", is_through_link: Bool = false }

// `names` has to come from listings, as one name or as several with slashes between them.
pub fn path_below(folder: Path, names: Str) -> Path {
  // An interpolated Path won't follow a link out of its folder, and `any_links` doesn't lift that
  // for every name. A name from a listing has no slash, and is never `..`.
  system.any_path("{folder.display().trim_suffix("/")}/{names}")
}

fn Place.child(self, name: Str) -> Place {
  below_split = if @below_split.is_empty() { "{name}" } else { "{@below_split}/{name}" }
  Place { ..self, path: path_below(@path, name), below_split }
}

pub data Found { place: Place, stamp: Stamp }

// Something that the survey left out.
pub data Omission is Json { path: Text, why: Text }

pub fn Place.omitted(self, why: Str) -> Omission { Omission { path: @path.display(), why } }

// What's `ignored` can't hide a leak, and what's `unread` can.
pub type Listing {
  pub readonly files: List<Found>,
  pub readonly ignored: List<Omission>,
  pub readonly unread: List<Omission>,
}
  // An empty file never gets as far as being an example, so it connects nothing.
  claim every file in @files { file.stamp.size > 0 }
  // Names that count as one file agree on its size and times.
  claim every a in @files {
    every b in @files { a.stamp.file != b.stamp.file or a.stamp == b.stamp }
  }

// What a name turned out to be. A file may be empty.
type Entry = file(Found) | ignored(Omission) | unread(Omission)

// Sorts the entries into a listing. A file that's empty is ignored, and one that changed while the
// splits were being listed is unread.
fn leave_out_empty_and_changed(take entries: List<Entry>) -> Listing {
  changed = find_changed(entries)
  var files = List<Found>(), ignored = List<Omission>(), unread = List<Omission>()
  for entry in take entries {
    match take entry {
      :file(file) => if changed.has(file.stamp.file) {
        unread.push(file.place.omitted("{FsError.changed}"))
      } else if file.stamp.size > 0 {
        files.push(file)
      } else {
        ignored.push(file.place.omitted("empty"))
      }
      :ignored(omission) => ignored.push(omission)
      :unread(omission) => unread.push(omission)
    }
  }

  Listing { files, ignored, unread }
}

// The identities that were listed with different sizes or times. Either the file was written
// meanwhile, or it was deleted and another got its inode, so its names may not be one file at all.
fn find_changed(entries: [Entry]) -> Set<FileId> {
  claim every a in entries {
    every b in entries {
      if a is :file(first) and b is :file(second) and first.stamp.file == second.stamp.file {
        first.stamp == second.stamp or result.has(first.stamp.file)
      }
    }
  }

  var first_stamps = Map<FileId, Stamp>(), changed = Set<FileId>()
  for at, entry in entries {
    invariant every done in entries[..at] {
      if done is :file(file) {
        changed.has(file.stamp.file) or first_stamps.get(file.stamp.file) == file.stamp
      }
    }

    :file(file) = entry else continue
    if first_stamps.get_or_insert(file.stamp.file, file.stamp) != file.stamp {
      _ = changed.add(file.stamp.file)
    }
  }

  changed
}

// A link is known by its folder and its name, whichever route led to that folder.
data Link { folder: FileId, name: Text }

// What has been found in all the splits so far, and where the walk has been in the current one.
type Walk {
  entries: List<Entry> = [],
  ancestors: List<FileId> = [],       // the folders that it's inside now
  followed_links: Set<Link> = Set(),  // the links to folders
}

fn Walk.ignore(edit self, place: Place, why: Str) { @entries.push(:ignored(place.omitted(why))) }
fn Walk.give_up(edit self, place: Place, why: Str) { @entries.push(:unread(place.omitted(why))) }

// Fails only if one of the split folders themselves can't be listed.
pub fn list_splits(folders: [Path]) -> Listing {
  var walk = Walk {}
  for split, path in folders { walk.add_split(Place { path, split }) }
  leave_out_empty_and_changed(walk.entries)
}

fn look_up(path: Path, follow: Bool) -> Metadata {
  file_details.metadata(path, follow) else fail io.error(path, :missing)
}

fn Walk.add_split(edit self, place: Place) {
  @followed_links.clear()  // Each split follows a link for itself.
  @add_folder(place, identity(look_up(place.path, follow: true)))
}

fn Walk.add_folder(edit self, place: Place, folder: FileId) fails io.Error {
  names = io.list_names(place.path)
  @ancestors.push(folder)
  for name in names {
    @add_entry(place.child(name), folder, name) catch e {
      @give_up(place.child(name), "{e.reason}")
    }
  }

  _ = @ancestors.pop()
}

// `place` is where `name` is in `folder`.
fn Walk.add_entry(edit self, take place: Place, folder: FileId, name: Str) fails io.Error {
  var metadata = look_up(place.path, follow: false)
  is_link = metadata.kind is :link
  if is_link {
    place.is_through_link = true
    metadata = file_details.metadata(place.path, follow: true)
      else return @give_up(place, "a link that leads to nothing")
  }

  match metadata.kind {
    :file => @entries.push(:file(Found { place, stamp: Stamp.of(metadata) }))
    :folder => if @ancestors.has(identity(metadata)) {
      @ignore(place, "a loop back to a folder above it")
    } else if is_link and not @followed_links.add(Link { folder, name }) {
      // Folders that link to one another would otherwise have exponentially many names.
      @give_up(place, "a link that was already followed by another route")
    } else {
      @add_folder(place, identity(metadata))
    }
    else => @ignore(place, "not a regular file")
  }
}
