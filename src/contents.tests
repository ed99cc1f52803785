import system { FakeDisk, OpenFile }
import tasks

with Fs, Disk, FileInfo, FileControl = FakeDisk.new()

// Writes the files d/0000, d/0001 and so on, and lists them.
fn listed(contents: [List<u8>]) -> List<Found> {
  io.make_folders("d")
  for at, bytes in contents { Fs.files["d/{at.zero_pad(4)}"] = bytes }
  files = scan.list_splits(["d"]).files
  _ = tasks.sleep(1s)  // A write doesn't show in a file's times until the disk's clock has ticked.
  files
}

test "one different byte tells two files apart, wherever it is" {
  plain = List.filled(2 * chunk_bytes + 1, u8(7))
  var marked = copy plain
  marked[each(0, head_bytes - 1, head_bytes, chunk_bytes, 2 * chunk_bytes)] = 8

  files = listed([plain, marked, plain, marked])
  expect compare(files) == Comparison { originals: [0, 1, 0, 1], unread: [] }
  expect confirm(files, [0, 1, 2, 3]).sets == [[0, 2], [1, 3]]
}

test "files with the same hash aren't taken to be identical" {
  zeros = List.filled(16, u8(0))
  colliding: List<u8> = [1, 0, 0, 0, 0, 0, 0, 0, 84, 23, 112, 233, 90, 165, 134, 81]
  expect xxh.xxh64(zeros) == xxh.xxh64(colliding)
  expect compare(listed([zeros, colliding, colliding, zeros])).originals == [0, 1, 1, 0]
}

test "every name of a copy has the same original" {
  _ = listed([[1], [1]])
  file_details.make_hard_link("d/0001", "d/link")
  expect compare(scan.list_splits(["d"]).files).originals == [0, 0, 0]
}

test "a copy is found on another disk, with other times and another mode" {
  io.make_folders("other")
  Fs.mount("other")
  _ = listed([[1]])
  io.save_private("other/copy", [1])
  expect compare(scan.list_splits(["d", "other"]).files)
    == Comparison { originals: [0, 0], unread: [] }
}

test "a file isn't opened unless another has its size" {
  files = listed([[1], [1, 2], [1]])
  Fs.denied = ["d/0001"]
  expect compare(files) == Comparison { originals: [0, 1, 0], unread: [] }
}

test "a file that can't be read is reported, and the others are still compared" {
  files = listed([[1], [1], [1]])
  lost: Size = each(0..3)
  Fs.denied = ["d/000{lost}"]

  unread: List<Unread> = [Unread { file: lost, reason: :denied }]
  all: List<Size> = [0, 1, 2]
  expect compare(files).unread == unread
  expect confirm(files, all) == Alike { sets: [all.filter(at => at != lost)], unread }
}

test "a file that's replaced after it was listed is reported" {
  files = listed([[1], [2]])
  io.save("d/0001", [1])

  unread: List<Unread> = [Unread { file: 1, reason: :changed }]
  expect compare(files) == Comparison { originals: [0, 1], unread }
  expect confirm(files, [0, 1]) == Alike { unread }
}

type Write = overwrite | overwrite_and_put_time_back | append | truncate

fn write_in_place(path: Path, write: Write) {
  before = file_details.metadata(path, follow: true) else panic("the test made it")
  file = io.open_to_write(path)
  match write {
    :overwrite | :overwrite_and_put_time_back => file.write_at(0, [2])
    :append => file.add([2])
    :truncate => file.resize(0)
  }

  if write is :overwrite_and_put_time_back {
    file_details.set_times(path, before.modified, before.accessed)
  }
}

test "a file that's written in place after it was listed is reported" {
  files = listed([[1], [each(1, 2)]])
  written: Size = each(0..2)
  write_in_place(files[written].place.path, each(Write.all))

  unread: List<Unread> = [Unread { file: written, reason: :changed }]
  expect compare(files) == Comparison { originals: [0, 1], unread }
  expect confirm(files, [0, 1]) == Alike { unread }
}

// Another program, which writes to a file just before one of the survey's reads.
type Writer { target: io.File, reads_left: Int }

Writer is Disk {
  fn read_at(edit self, file: OpenFile, at: Int, edit into: [u8]) -> Disk.read_at {
    if @reads_left == 0 {
      @target.write_at(0, [2]) catch _ { panic("the disk works") }
    }

    @reads_left -= 1
    Disk.read_at(file, at, edit into)
  }

  forward open, open_like, open_to_change, open_above, save_target, draft, draft_in_turn, draft_like
  forward create_to_replace, publish, copy_range, read_at_yielding, write_at, sync, sync_yielding
  forward resize, reserve, truncate_and_reopen, size, stat_file, lock, is_locked, sync_parent
  forward unlink, keep_open, free_space, close, real_path
}

test "a file that's written in the middle of its comparison is reported" {
  bytes = List.filled(chunk_bytes + 1, u8(1))
  files = listed([bytes, bytes])
  written: Size = each(0..2)
  target = io.open_to_write(files[written].place.path)

  // Each of the two files is read in two pieces.
  with Disk = Writer { target, reads_left: each(0..4) } {
    expect confirm(files, [0, 1]) == Alike { unread: [Unread { file: written, reason: :changed }] }
  }
}

test "a file whose size or times can't be checked is reported" {
  files = listed([[1], [1]])
  if each(false, true) {
    Disk.size.answer_next(:failed(:busy))
  } else {
    FileInfo.stat_of.answer_next(:failed(:busy))
  }

  expect confirm(files, [0, 1]) == Alike { unread: [Unread { file: 0, reason: :busy }] }
}

test "whichever call fails, the answer is right or a file is reported" {
  files = listed([[1], [2], [1], [1]])
  Fs.failing_calls = [each(0..60)]
  comparison = compare(files)
  expect comparison.originals == [0, 1, 0, 0] or not comparison.unread.is_empty()
  expect comparison.originals.count(original => original == comparison.originals[1]) == 1
}

type Bit = u8 where it <= 1

test "agrees with comparing every pair" (shapes: List<(Bit, Bool, Bit)>) {
  contents = shapes.map(((first, is_long, last)) => {
    var bytes = List.filled(if is_long { head_bytes } else { 1 }, u8(first))
    bytes.push(last)
    bytes
  })

  for at, original in compare(listed(contents)).originals {
    expect contents.find(contents[at]) == original
  }
}
