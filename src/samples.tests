// Generated examples, a slow model of their connections that's written from SPEC.md, and a fake.
import system
import unix { Metadata }
import ./examples { Example, FileId }

pub type Split = Int where 0 <= it <= 2
pub type Few = Int where 0 <= it <= 7
pub type Weight = Int where 1 <= it <= 9  // a split's intended proportion

// The ranges are small, so that examples often share something.
pub data Sample { split: Split, contents: Few, is_copy: Bool, source: Few? }

pub fn examples_of(samples: [Sample]) -> List<Example> {
  List.filled_by(samples.size, at => {
    sample = samples[at]
    Example {
      path: "{at}",
      split: sample.split,
      file: FileId { device: if sample.is_copy { at + 1 } else { 0 }, inode: sample.contents },
      contents: sample.contents,
      source: sample.source.map(source => "s{source}"),
    }
  })
}

pub fn example(split: Size, inode: Int, contents: Size, source: Text? = none) -> Example {
  Example { path: "{inode}", split, file: FileId { device: 1, inode }, contents, source }
}

// Examples that are connected to nothing, given how many of each label each split has.
pub fn labeled_singles(counts: [List<Size>]) -> List<Example> {
  var examples = List<Example>()
  for label, row in counts {
    for split, count in row {
      for _ in 0..count {
        examples.push(Example { ..example(split, examples.size, examples.size), label: "{label}" })
      }
    }
  }

  examples
}

fn are_neighbors(a: Example, b: Example) -> Bool {
  a.file == b.file or a.contents == b.contents or (a.source is not none and a.source == b.source)
}

// The fewest steps from `start` to each example that it's connected to.
pub fn distances(examples: [Example], start: Int) -> Map<Int, Int> {
  var steps = Map.of_pairs([(start, 0)]), waiting = Deque<Int>()
  waiting.push_back(start)
  while waiting.pop_front() is some(from) {
    for to, other in examples {
      if not steps.has(to) and are_neighbors(examples[from], other) {
        steps[to] = (steps.get(from) else panic("it was reached")) + 1
        waiting.push_back(to)
      }
    }
  }

  steps
}

// The fake disk never repeats an inode, as real disks do. This gives the same one to every file.
pub data OneInode {}

pub OneInode is FileInfo {
  fn stat(self, at: system.At, follow: Bool) -> FileInfo.stat {
    match FileInfo.stat(at, follow) {
      :ok(metadata) => :ok(Metadata { ..metadata, inode: 2 })
      :failed(reason) => :failed(reason)
    }
  }

  forward stat_of, id_of, open_parent, read_folder, read_names, read_link_in, disk_space
  forward get_attribute, read_attributes, check_access, has_writer_in, real_path_of, take_cause
  forward forget_causes, are_new_files_private
}
