// The user's rules for reading the data and dividing it, and the checks that they suit the files.
import ./examples { Example }
import ./groups
import ./pattern { Pattern }
import ./pins
import ./refusal { Cause, Refusal }
import ./scan { Found }

pub data Rules {
  sources: List<Pattern>,
  labels: List<Pattern>,
  weights: List<Int>?,
  is_by_label: Bool = false,
  pins: List<Pattern> = [],
}

pub fn parse_patterns(texts: [Text]) -> List<Pattern> {
  texts.map(text => Pattern.parse(text) catch mistake {
    fail Refusal { cause: :malformed_pattern(text, mistake) }
  })
}

pub fn parse_pins(texts: [Text]) -> List<Pattern> {
  texts.map(text => Pattern.parse_without_braces(text) catch mistake {
    fail Refusal { cause: :malformed_pin(text, mistake) }
  })
}

type Proportion = Decimal(6)

pub fn parse_weights(text: Str, split_count: Size) -> List<Int> {
  weights = text.split(',').map(number => {
    (Proportion.read(number.trim()) else fail Refusal { cause: :malformed_sizes }).units
  })

  if weights.size != split_count or weights.any(weight => weight <= 0) {
    fail Refusal { cause: :malformed_sizes }
  }

  weights
}

// With no rule, the label is the first folder below the split, as in train/cat/1.png.
pub fn Rules.label(self, below_split: Str) -> Text? {
  if not @labels.is_empty() { return pattern.read_first(@labels, below_split) }
  (folder, some(_)) = below_split.cut('/') else return none
  folder
}

// Rules that fit no file are likely mistyped, and would make leaking data look clean.
pub fn Rules.cause_to_refuse(self, files: [Found]) -> Cause? {
  if @is_by_label and files.all(file => @label(file.place.below_split) is none) {
    return :no_labels
  }

  if fits_no_file(@sources, files) { return :unfit_source }
  if fits_no_file(@labels, files) { return :unfit_label }
  unfit = try pattern.find_unfit(@pins, files.map(file => file.place.below_split[..]))
  :unfit_pin(@pins[unfit].text)
}

fn fits_no_file(patterns: [Pattern], files: [Found]) -> Bool {
  if patterns.is_empty() or files.is_empty() { return false }
  files.all(file => pattern.read_first(patterns, file.place.below_split) is none)
}

// No proposal could keep both a group and its pins, if those are in different splits.
pub fn cause_to_refuse_pins(examples: [Example], leaders: [Size]) -> Cause? {
  proved require groups.are_leaders(leaders, examples)
  claim (result is not none) == pins.has_clash(examples)

  clashes = pins.find_clashes(examples, leaders)
  if clashes.is_empty() { return none }
  :clashing_pins(clashes.map(((a, b)) => (examples[a].path, examples[b].path)))
}
