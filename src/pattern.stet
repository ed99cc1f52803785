// A rule that reads a source or a label from a file's name, such as `{*}_#.csv`. It's a pattern for
// the whole name, whose braces mark the part to read. A pin's pattern has no braces, and only fits
// or doesn't. README.md has the syntax.

type Token =
  | literal(Char)
  | one_char       // ?
  | digits         // #
  | shortest_run   // *
  | longest_run    // **
  | whole_folders  // **/

// The part to read is `tokens[open..close]`, which is all of them if there were no braces.
pub type Pattern {
  pub readonly text: Text,  // as the user wrote it
  tokens: List<Token>,
  open: Size,
  close: Size,
  sees_folders: Bool,
} where open < close <= tokens.size

pub table Mistake | message: Str {
  bad_braces      | "needs one pair of braces around the part to read, as in '\{*}_*'"
  lone_backslash  | "ends with a backslash that escapes nothing"
  unwanted_brace  | "can't have a brace, unless a backslash escapes it"
  empty           | "is empty"
}

pub fn Pattern.parse(text: Str) -> Pattern {
  (tokens, opens, closes) = tokenize(text)
  [open] = opens else fail Mistake.bad_braces
  [close] = closes else fail Mistake.bad_braces
  if open >= close { fail Mistake.bad_braces }
  Pattern { text, tokens, open, close, sees_folders: text.contains("/") }
}

pub fn Pattern.parse_without_braces(text: Str) -> Pattern {
  (tokens, opens, closes) = tokenize(text)
  if not (opens.is_empty() and closes.is_empty()) { fail Mistake.unwanted_brace }
  if tokens.is_empty() { fail Mistake.empty }
  Pattern { text, open: 0, close: tokens.size, tokens, sees_folders: text.contains("/") }
}

// Returns the tokens, and the positions among them of the opening and the closing braces.
fn tokenize(text: Str) -> (List<Token>, List<Size>, List<Size>) {
  chars = text.char_list()
  var tokens = List<Token>(), opens = List<Size>(), closes = List<Size>(), at = 0
  while at < chars.size {
    if chars[at] is '{' | '}' {
      if chars[at] == '{' { opens.push(tokens.size) } else { closes.push(tokens.size) }
      at += 1
    } else {
      (token, size) = first_token(chars[at..])
      tokens.push(token)
      at += size
    }
  }

  (tokens, opens, closes)
}

// Returns the token, and how many characters spell it.
fn first_token(chars: [Char]) -> (Token, Size) {
  match chars {
    ['*', '*', '/', ..] => (:whole_folders, 3)
    ['*', '*', ..] => (:longest_run, 2)
    ['*', ..] => (:shortest_run, 1)
    ['?', ..] => (:one_char, 1)
    ['#', ..] => (:digits, 1)
    ['\\', escaped, ..] => (:literal(escaped), 2)
    ['\\'] => fail Mistake.lone_backslash
    else => (:literal(chars[0]), 1)
  }
}

// Returns what the first pattern that fits reads from a path below a split.
pub fn read_first(patterns: [Pattern], path: Str) -> Text? {
  for pattern in patterns {
    if pattern.read(path) is some(part) { return part }
  }

  none
}

pub fn Pattern.fits(self, path: Str) -> Bool { @read(path) is not none }

// The one name or path that a pattern fits, if it has no wildcard.
fn Pattern.exact_text(self) -> Text? {
  var text = ""
  for token in @tokens {
    :literal(char) = token else return none
    text.push_char(char)
  }

  text
}

// Patterns of which any may fit. A list of files can have thousands of exact ones, so those are
// looked up, and not tried in turn. An exact path has a slash, so it's never taken for a name.
pub type PatternSet { exact: Set<Text>, with_wildcards: List<Pattern> }

pub fn PatternSet.of(patterns: [Pattern]) -> PatternSet {
  PatternSet {
    exact: Set.of(patterns.filter_map(pattern => pattern.exact_text())),
    with_wildcards: patterns.filter(pattern => pattern.exact_text() is none),
  }
}

pub fn PatternSet.fits(self, path: Str) -> Bool {
  @exact.has(path)
    or @exact.has(name_of(path))
    or @with_wildcards.any(pattern => pattern.fits(path))
}

// Returns the position of the first pattern that fits none of the paths.
pub fn find_unfit(patterns: [Pattern], paths: [Str]) -> Size? {
  var unseen = PatternSet.of(patterns).exact
  for path in paths {
    if unseen.is_empty() { break }
    _ = unseen.swap_remove(path)
    _ = unseen.swap_remove(name_of(path))
  }

  patterns.find_where(pattern => {
    if pattern.exact_text() is some(text) { return unseen.has(text) }
    not paths.any(path => pattern.fits(path))
  })
}

fn name_of(path: Str) -> Str {
  if path.cut_last('/') is (_, some(name)) { name } else { path }
}

// An empty part is none, since it would join files that have nothing in common.
fn Pattern.read(self, path: Str) -> Text? {
  subject = if @sees_folders { path } else { name_of(path) }
  chars = subject.char_list()
  starts = try @align(chars)

  var part = ""
  for char in chars[starts[@open]..starts[@close]] { part.push_char(char) }
  if part.is_empty() { none } else { part }
}

// Returns where each token starts in the preferred match, and then where the last one ends. It
// backtracks, but tries a token only once at each position, and each try has two ways on at most.
// So its time is in proportion to the pattern's length times the name's.
fn Pattern.align(self, chars: [Char]) -> List<Int>? {
  var starts = List.filled(@tokens.size + 1, 0)
  var is_tried = List.filled(starts.size * (chars.size + 1), false)
  var choices: List<(Int, Int, Int)> = [(0, 0, 0)]
  while choices.pop() is some((token, start, at)) {
    if replace(edit is_tried[at * starts.size + token], true) { continue }
    starts[token] = start
    if token < @tokens.size {
      @tokens[token].each_way(chars, at, way => choices.push(match way {
        :end_at(end) => (token + 1, end, end)
        :go_on => (token, start, at + 1)
      }))
    } else if at == chars.size {
      return starts
    }
  }

  none
}

// A token can end, or take one character and go on.
type Way = end_at(Int) | go_on

// Offers each way that's open to a token which has got as far as `at`, with the preferred one last.
fn Token.each_way(self, chars: [Char], at: Int, offer: fn(Way)) {
  next = chars.get(at)
  is_in_name = next is not none and next != '/'
  match self {
    :literal(char) => if next == char { offer(:end_at(at + 1)) }
    :one_char => if is_in_name { offer(:end_at(at + 1)) }
    :digits => if next is some(char) and char.is_digit() {
      offer(:end_at(at + 1))
      offer(:go_on)
    }
    :shortest_run => {
      if is_in_name { offer(:go_on) }
      offer(:end_at(at))
    }
    :longest_run => {
      offer(:end_at(at))
      if next is not none { offer(:go_on) }
    }
    :whole_folders => {
      if at == 0 or chars[at - 1] == '/' { offer(:end_at(at)) }
      if next is not none { offer(:go_on) }
    }
  }
}
