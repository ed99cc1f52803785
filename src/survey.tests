import system { FakeDisk }

with Fs, Disk, FileInfo, FileControl = FakeDisk.new()

// Surveys one split that has these files, and returns its examples in the order of their names.
fn examples_named(names: [Str], sources: [Str] = [], labels: [Str] = []) -> List<Example> {
  for name in names { Fs.files["data_1/train/{name}"] = [1] }
  rules = Rules {
    sources: sources.map(text => Pattern.parse(text)),
    labels: labels.map(text => Pattern.parse(text)),
    weights: none,
  }

  Survey.of(["data_1/train"], rules).examples
}

test "a source is read from below the split, just as it's spelled, by the first rule that fits" {
  names = ["042_a", "42_b", "Oslo/x_c", "oslo/d", "z"]
  expect examples_named(names, sources: [`{*}/*`, `{*}_*`]).map(example => example.source)
    == ["042", "42", "Oslo", "oslo", none]
}

test "with no rule, a label is the first folder below the split" {
  expect examples_named(["Cat/a", "cat/2020/b", "d"]).map(example => example.label)
    == ["Cat", "cat", none]
}

test "with rules, a label is what the first that fits reads, and never the folder" {
  names = ["all/a.cat", "all/b", "all/dog-c"]
  expect examples_named(names, labels: [`*.{*}`, `{*}-*`]).map(example => example.label)
    == ["cat", none, "dog"]
}
