import system { FakeDisk }

with Fs, Disk, FileInfo, FileControl = FakeDisk.new()

// Writes the files d/0000, d/0001 and so on, and lists them.
fn listed(contents: [List<u8>]) -> List<Found> {
  io.make_folders("d")
  for at, bytes in contents { Fs.files["d/{at.zero_pad(4)}"] = bytes }
  scan.list_splits(["d"]).files
}

test "one different byte tells two files apart, wherever it is" {
  plain = List.filled(2 * chunk_bytes + 1, u8(7))
  var marked = copy plain
  marked[each(0, head_bytes - 1, head_bytes, chunk_bytes, 2 * chunk_bytes)] = 8

  files = listed([plain, marked, plain, marked])
  expect compare(files) == Comparison { originals: [0, 1, 0, 1], unread: [] }
  expect confirm(files, [0, 1, 2, 3]).sets == [[0, 2], [1, 3]]
}

test "files with the same hash aren't taken to be identical" {
  zeros = List.filled(16, u8(0))
  colliding: List<u8> = [1, 0, 0, 0, 0, 0, 0, 0, 84, 23, 112, 233, 90, 165, 134, 81]
  expect xxh.xxh64(zeros) == xxh.xxh64(colliding)
  expect compare(listed([zeros, colliding, colliding, zeros])).originals == [0, 1, 1, 0]
}

test "every name of a copy has the same original" {
  _ = listed([[1], [1]])
  file_details.make_hard_link("d/0001", "d/link")
  expect compare(scan.list_splits(["d"]).files).originals == [0, 0, 0]
}

test "a file that can't be read is reported, and the others are still compared" {
  files = listed([[1], [1], [1]])
  lost: Size = each(0..3)
  Fs.denied = ["d/000{lost}"]

  unread: List<Unread> = [Unread { file: lost, reason: :denied }]
  all: List<Size> = [0, 1, 2]
  expect compare(files).unread == unread
  expect confirm(files, all) == Alike { sets: [all.filter(at => at != lost)], unread }
}

test "a file that's replaced after it was listed is reported" {
  files = listed([[1], [2]])
  io.save("d/0001", [1])

  unread: List<Unread> = [Unread { file: 1, reason: :changed }]
  expect compare(files) == Comparison { originals: [0, 1], unread }
  expect confirm(files, [0, 1]) == Alike { unread }
}

test "whichever call fails, the answer is right or a file is reported" {
  files = listed([[1], [2], [1], [1]])
  Fs.failing_calls = [each(0..60)]
  comparison = compare(files)
  expect comparison.originals == [0, 1, 0, 0] or not comparison.unread.is_empty()
  expect comparison.originals.count(original => original == comparison.originals[1]) == 1
}

type Bit = u8 where it <= 1

test "agrees with comparing every pair" (shapes: List<(Bit, Bool, Bit)>) {
  contents = shapes.map(((first, is_long, last)) => {
    var bytes = List.filled(if is_long { head_bytes } else { 1 }, u8(first))
    bytes.push(last)
    bytes
  })

  for at, original in compare(listed(contents)).originals {
    expect contents.find(contents[at]) == original
  }
}
