// What the survey knows about an example, and what connects two of them.

// A file's identity, which all of its names share.
pub data FileId { device: Int, inode: Int }

// One name of a file that isn't empty.
pub data Example {
  path: Text,
  split: Size,  // the position of its folder on the command line
  file: FileId,
  contents: Size,  // a number that examples share when their bytes are the same
  source: Text? = none,
  label: Text? = none,
  is_through_link: Bool = false,  // whether a symbolic link below the split leads to it
  is_pinned: Bool = false,
}

// The strongest reason comes first.
pub type Reason = same_file | same_contents | same_source

// Whether `reason` is true of two examples. This is SPEC.md's rule, for the claims to refer to.
pub spec fn connects(reason: Reason, a: Example, b: Example) -> Bool {
  match reason {
    :same_file => a.file == b.file
    :same_contents => a.contents == b.contents
    :same_source => a.source is not none and a.source == b.source
  }
}

// Something that examples can share. It's a key, so that nobody has to try every pair.
pub type Tie = file(FileId) | contents(Size) | source(Text)

pub fn Example.tie(self, reason: Reason) -> Tie? {
  match reason {
    :same_file => Tie.file(@file)
    :same_contents => Tie.contents(@contents)
    :same_source => Tie.source(try @source)
  }
}
