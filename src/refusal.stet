// Why a run can't give a report, and the words for that.
import ./pattern { Mistake }
import ./scan { Omission }

// If the splits have been listed, `unread` has what couldn't be read, which may be the real cause.
pub data Refusal { cause: Cause, unread: List<Omission> = [] }

pub type Cause =
  | malformed_pattern(Text, Mistake)
  | malformed_pin(Text, Mistake)
  | malformed_sizes
  | overlap(outer: Text, inner: Text)
  | unfit_source
  | unfit_label
  | unfit_pin(Text)
  | no_labels
  | clashing_pins(List<(Text, Text)>)  // two examples from each group that's pinned apart

pub fn Cause.lines(self) -> List<Text> {
  match self {
    :malformed_pattern(text, mistake) => ["the pattern '{text}' {mistake.message}"]
    :malformed_pin(text, mistake) => ["--pin '{text}' {mistake.message}"]
    :malformed_sizes => [
      "--sizes needs a positive number for each folder, with at most six decimal places",
    ]
    :overlap(outer, inner) => ["the splits {outer} and {inner} overlap"]
    :unfit_source => ["--source fits no example's name"]
    :unfit_label => ["--label fits no example's name"]
    :unfit_pin(text) => ["--pin '{text}' fits no example"]
    :no_labels => ["--by-label needs labels, but no example has one"]
    :clashing_pins(paths) => paths.map(((first, second)) => {
      "--pin holds {first} and {second} in different splits, but they're connected"
    }) + ["no proposal can divide a group. Run without --pin to see the leaks"]
  }
}

pub fn unread_line(omission: Omission) -> Text { "not read: {omission.path} ({omission.why})" }
