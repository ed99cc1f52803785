// Finds the files whose bytes are the same. Sizes and hashes only rule files out, and a comparison
// of every byte decides.
import cores
import file_details
import io
import system { FsError }
import xxh
import ./examples { FileId }
import ./scan { Found, Stamp }

// Most files that differ do so early, so only this much of each is read at first.
const head_bytes = 4096
const chunk_bytes = 1 << 17

// `file` is a position in the list of files, as all the numbers in this module are.
pub data Unread { file: Size, reason: FsError }

// `originals` has, for each file, the first file that's known to have the same bytes.
pub data Comparison { originals: List<Size>, unread: List<Unread> }

// Sets of two files or more that haven't been told apart, and the files that dropped out unread.
data Alike { sets: List<List<Size>> = [], unread: List<Unread> = [] }

// Whether two files are one, or every byte of theirs has been compared and found the same.
spec fn is_confirmed(first: Int, other: Int) -> Bool {
  first == other or any have_same_bytes(a, b) returned true { a.at == first and b.at == other }
}

spec fn are_confirmed(set: [Size]) -> Bool {
  every at in set { is_confirmed(set[0], at) }
}

spec fn are_originals(originals: [Size]) -> Bool {
  every at, original in originals { is_confirmed(original, at) }
}

pub fn compare(files: [Found]) -> Comparison {
  claim result.originals.size == files.size
  claim every at, original in result.originals {
    any name, file in files {
      file.stamp.file == files[at].stamp.file and is_confirmed(original, name)
    }
  }

  // A file with several names is read by the first one only.
  var first_names = Map<FileId, Size>(), first_name_of = List<Size>()
  for at, file in files {
    invariant every id, name in first_names { name < at and files[name].stamp.file == id }
    invariant first_name_of.size == at and every done, name in first_name_of {
      name < at and files[name].stamp.file == files[done].stamp.file
    }

    first_name_of.push(first_names.get_or_insert(file.stamp.file, at))
  }

  by_size = first_names.values().group_by(at => files[at].stamp.size)
  var alike = Alike { sets: by_size.values().filter(set => set.size > 1) }
  alike.narrow(files, :head)
  alike.narrow(files, :rest)

  var originals: List<Size> = List.filled_by(files.size, at => at), unread = take alike.unread
  confirmed = cores.map(alike.sets, set => confirm(files, set))
  prove every identical in confirmed {
    every same in identical.sets { are_confirmed(same) }
  }

  for identical in confirmed {
    invariant are_originals(originals)

    unread.extend(identical.unread)
    for set in identical.sets {
      for at in set {
        prove is_confirmed(set[0], at)
        originals[at] = set[0]
      }
    }
  }

  Comparison { originals: first_name_of.map(first => originals[first]), unread }
}

table Part | start: Size | max_bytes: Size {
  head     | 0           | head_bytes
  rest     | head_bytes  | system.no_limit
}

// Divides each set by the hash of one part of its files.
fn Alike.narrow(edit self, files: [Found], part: Part) {
  hashes = cores.map(@sets.flat_map(set => set), at => hash_part(files, at, part))
  var next = 0
  for set in replace(edit @sets, []) {
    var by_hash = Map<u64, List<Size>>()
    for at in set {
      match hashes[next] {
        :hash(hash) => by_hash.get_or_insert(hash, []).push(at)
        :unread(unread) => @unread.push(unread)
      }

      next += 1
    }

    @sets.append(by_hash.values().filter(narrower => narrower.size > 1))
  }
}

type Hashed = hash(u64) | unread(Unread)

fn hash_part(files: [Found], at: Size, part: Part) -> Hashed {
  var hash = xxh.Xxh64.new()
  if files[at].stamp.size > part.start {
    (Opened.new(files, at).add_to(edit hash, part)) catch unread { return :unread(unread) }
  }

  :hash(hash.digest())
}

// Divides a set into the files that are identical. That's nearly always all of them, in one pass.
fn confirm(files: [Found], set: [Size]) -> Alike {
  claim every same in result.sets { are_confirmed(same) }

  var identical = Alike {}, waiting = copy set
  while waiting.size > 1 {
    outcome = compare_with_first(files, waiting) catch unread {
      identical.unread.push(unread)
      _ = waiting.remove(0)
      continue
    }

    if outcome.same.size > 1 { identical.sets.push(outcome.same) }
    identical.unread.extend(outcome.unread)
    waiting = outcome.different
  }

  identical
}

data Outcome { same: List<Size>, different: List<Size> = [], unread: List<Unread> = [] }

// Fails only if it's the first file that can't be read.
fn compare_with_first(files: [Found], set: [Size]) -> Outcome {
  claim if succeeds { are_confirmed(result.same) }

  first = Opened.new(files, set[0])
  var outcome = Outcome { same: [set[0]] }
  for at in set[1..] {
    is_same = have_same_bytes(first, Opened.new(files, at)) catch unread {
      if unread.file != at { fail unread }
      outcome.unread.push(unread)
      continue
    }

    if is_same { outcome.same.push(at) } else { outcome.different.push(at) }
  }

  outcome
}

fn have_same_bytes(a: Opened, b: Opened) -> Bool {
  claim never uses files except [files.read]
  claim if succeeds {
    after Opened.read(_) returned _ { is_unchanged(a) and is_unchanged(b) }
  }

  claim every in_a: List<u8> {
    every in_b: List<u8> {
      if succeeds and io.holds(a.file.name, in_a) and io.holds(b.file.name, in_b) {
        result == (in_a == in_b)
      }
    }
  }

  size = a.size()
  var done = 0, is_same = size == b.size()
  while is_same and done < size {
    invariant 0 <= done <= size
    invariant every in_a: List<u8> {
      every in_b: List<u8> {
        if io.holds(a.file.name, in_a) and io.holds(b.file.name, in_b) {
          if is_same {
            in_a.size == size and in_b.size == size and in_a[..done] == in_b[..done]
          } else {
            in_a != in_b
          }
        }
      }
    }

    count = min(chunk_bytes, size - done)
    is_same = a.read(done, count) == b.read(done, count)
    done += count
  }

  a.check_unchanged()
  b.check_unchanged()
  is_same
}

spec fn is_unchanged(opened: Opened) -> Bool {
  any Opened.check_unchanged(checked) returned _ { checked.at == opened.at }
}

// An open file, whose failures say which one it is.
type Opened { file: io.File, at: Size, stamp: Stamp }

fn Opened.new(files: [Found], at: Size) -> Opened {
  claim if succeeds { result.at == at and result.stamp == files[at].stamp }
  claim before file_details.open_regular_file(path) { path == files[at].place.path }

  file = file_details.open_regular_file(files[at].place.path) catch e {
    fail Unread { file: at, reason: e.reason }
  }

  Opened { file, at, stamp: files[at].stamp }
}

fn Opened.unread(self, reason: FsError) -> Unread { Unread { file: @at, reason } }

fn Opened.size(self) -> Size {
  @file.size() catch e { fail @unread(e.reason) }
}

fn Opened.read(self, offset: Int, count: Int) -> List<u8> {
  bytes = @file.read_exact(offset, count) catch e { fail @unread(e.reason) }
  bytes else fail @unread(:changed)
}

fn Opened.add_to(self, edit hash: xxh.Xxh64, part: Part) {
  claim if succeeds {
    after io.File.read_with(_) returned _ { is_unchanged(self) }
  }

  @file.read_with(part.start, part.max_bytes, chunk => hash.add(chunk)) catch e {
    fail @unread(e.reason)
  }

  @check_unchanged()
}

// Fails if the file has been written or replaced since it was listed. Call it after the reads.
fn Opened.check_unchanged(self) {
  claim if succeeds {
    any file_details.metadata_of(_) returned now {
      (now.device, now.inode) == (@stamp.file.device, @stamp.file.inode)
        and (now.size, now.modified, now.changed) == (@stamp.size, @stamp.modified, @stamp.changed)
    }
  }

  metadata = file_details.metadata_of(@file) catch e { fail @unread(e.reason) }
  if Stamp.of(metadata) != @stamp { fail @unread(:changed) }
}
