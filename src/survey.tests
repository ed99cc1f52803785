import system { FakeDisk }
import ./samples { OneInode }

with Fs, Disk, FileInfo, FileControl = FakeDisk.new()

// Surveys one split that has these files, and returns its examples in the order of their names.
fn examples_named(names: [Str], sources: [Str] = [], labels: [Str] = []) -> List<Example> {
  for name in names { Fs.files["data_1/train/{name}"] = [1] }
  rules = Rules {
    sources: sources.map(text => Pattern.parse(text)),
    labels: labels.map(text => Pattern.parse(text)),
    weights: none,
  }

  Survey.of(["data_1/train"], rules).examples
}

test "a source is read from below the split, just as it's spelled, by the first rule that fits" {
  names = ["042_a", "42_b", "Oslo/x_c", "oslo/d", "z"]
  expect examples_named(names, sources: [`{*}/*`, `{*}_*`]).map(example => example.source)
    == ["042", "42", "Oslo", "oslo", none]
}

test "with no rule, a label is the first folder below the split" {
  expect examples_named(["Cat/a", "cat/2020/b", "d"]).map(example => example.label)
    == ["Cat", "cat", none]
}

test "with rules, a label is what the first that fits reads, and never the folder" {
  names = ["all/a.cat", "all/b", "all/dog-c"]
  expect examples_named(names, labels: [`*.{*}`, `{*}-*`]).map(example => example.label)
    == ["cat", none, "dog"]
}

// Some of these are exact, by name or by path, and some only look it.
const some_pins: List<Text> = [
  "a",
  "b",
  "1",
  "é",
  "d",
  "d/a",
  `d\/a`,
  "e/a",
  "d/e/a",
  "/a",
  "d/",
  "#",
  `\#`,
  "d/?",
  `d/\?`,
  "*",
  `\a`,
]

test "two pins hold what either fits by itself, and the first that fits nothing is refused" {
  names = ["#", "1", "a", "d/?", "d/a", "d/e/a", "d/é"]
  for at, name in names { Fs.files["train/{name}"] = List.filled(at + 1, u8(1)) }
  texts = [each(some_pins), each(some_pins)]
  patterns = texts.map(text => Pattern.parse_without_braces(text))
  rules = Rules { sources: [], labels: [], weights: none, pins: patterns }
  if patterns.find_where(pin => not names.any(name => pin.fits(name))) is some(at) {
    unfit = texts[at]
    expect Survey.of(["train"], rules) fails Refusal { cause: :unfit_pin(unfit), unread: [] }
  } else {
    expect Survey.of(["train"], rules).examples.map(example => example.is_pinned)
      == names.map(name => patterns.any(pin => pin.fits(name)))
  }
}

test "a new file that gets a deleted one's inode isn't the same file, and neither is an example" {
  Fs.files["train/old"] = [1]
  Fs.files["test/new"] = [2, 2]
  rules = Rules { sources: [], labels: [], weights: none }
  survey = with FileInfo = OneInode {} { Survey.of(["train", "test"], rules) }
  expect survey.contaminated.is_empty() and survey.examples.is_empty()
  expect survey.verdict().exit_code == 3
  expect survey.unread.map(each => each.path) == ["train/old", "test/new"]
  expect survey.unread.all(each => each.why == "it has changed since it was read")
}
