fn part(pattern: Str, path: Str) -> Text? { Pattern.parse(pattern).read(path) }

test "one star takes as little as it can, and two as much" {
  expect part(`{*}_*`, "new_york_3.csv") == "new"
  expect part(`{**}_*`, "new_york_3.csv") == "new_york"
  expect part(`*_{*}_*`, "a_b_c_d") == "b"
}

test "digits, single characters and escapes" {
  expect part(`*{#}*`, "patient042-scan7.png") == "042"
  expect part(`{*}_#.csv`, "new_york_3.csv") == "new_york"
  expect part(`{??}*`, "åäö") == "åä"
  expect part(`\{{*}\}\*`, `{a}*`) == "a"
}

test "a pattern sees folders only if it has a slash" {
  expect part(`{*}_*`, "a_b/c_d") == "c"
  expect part(`{*}/**`, "cat/2020/x") == "cat"
  expect part(`{*}/*`, "cat/2020/x") is none
  expect part(`**/{*}/*`, "cat/2020/x") == "2020"
  expect part(`**/{*}/*`, "cat/x") == "cat"
  expect part(`{**}/*`, "cat/2020/x") == "cat/2020"
}

test "only two stars, or a slash itself, fit a slash" {
  expect part(`{a}?b/*`, "a_b/c") == "a"
  expect part(each(`{a}?b/*`, `{a}*b/*`, `{a}#b/*`), "a/b/c") is none
  expect part(each(`{a}**b/*`, `{a}/b/*`), "a/b/c") == "a"
}

test "the whole name has to fit, and the part can't be empty" {
  expect part(`{*}_#`, "a_1.csv") is none
  expect part(`{*}_*`, "_1.csv") is none
  expect part(`{*}.csv`, "a.CSV") is none
}

test "the first pattern that fits decides" {
  patterns = [Pattern.parse(`{*}_*`), Pattern.parse(`{*}-*`)]
  expect read_first(patterns, "a-b_c") == "a-b"
  expect read_first(patterns, "a-b") == "a"
  expect read_first(patterns, "ab") is none
}

test "mistakes are refused" {
  expect Pattern.parse(each("", `*`, `{}`, `{*`, `}*{`, `{*}{*}`, `{{*}}`)) fails :bad_braces
  expect Pattern.parse(`{*}\`) fails :lone_backslash
}

fn fits(pattern: Str, path: Str) -> Bool { Pattern.parse_without_braces(pattern).fits(path) }

test "a pattern without braces fits a whole name, or with a slash a whole path" {
  expect fits(each(`*.checked`, `a_#.*`, `cat/**`, `**/old/*`), "cat/old/a_3.checked")
  expect not fits(each(`a_3`, `checked`, `cat`, `cat/*`, `old/*`), "cat/old/a_3.checked")
  expect fits(`\{?\}`, `{a}`)
}

test "a pattern without braces is refused if it has one, or is malformed" {
  expect Pattern.parse_without_braces(each(`{*}_1`, `{}`, `a{`, `}`, `\\{`)) fails :unwanted_brace
  expect Pattern.parse_without_braces(`a\`) fails :lone_backslash
  expect Pattern.parse_without_braces("") fails :empty
}

test "many stars don't take exponential time" {
  expect part("*a".repeat(30) + `{b}`, "a".repeat(255)) is none
}

test "a long pattern doesn't stall on a long name" {
  expect part("**?".repeat(1750) + `{*}` + "a".repeat(3864), "a".repeat(5921)) is none
}

test "two patterns cut a name at its first and last underscore" (are_underscores: List<Bool>) {
  name = "x" + are_underscores.map(is_underscore => if is_underscore { "_" } else { "é" }).join("")
  expect part(`{*}_*`, name) == name.find('_').map(at => name[..at])
  expect part(`{**}_*`, name) == name.find_last('_').map(at => name[..at])
}

test "any text is refused, or reads a part of the path" (before: Text, after: Text, path: Text) {
  found = part(before + `{*}` + after, path) catch _ { return }
  if found is some(text) { expect path.contains(text) }
}

table Piece | text: Str {
  letter    | "a"
  slash     | "/"
  one       | "?"
  digits    | "#"
  star      | "*"
  stars     | "**"
  folders   | "**/"
}

// README.md's table, for whether a piece fits `run`, which comes after `before`.
fn Piece.fits(self, before: Str, run: Str) -> Bool {
  match self {
    :letter | :slash => run == @text
    :one => run.size == 1 and run != "/"
    :digits => run.size > 0 and run.bytes.all(byte => byte.is_digit())
    :star => not run.contains("/")
    :stars => true
    :folders => (before + run).is_empty() or (before + run).ends_with("/")
  }
}

// Tries every way to divide the rest of the name, and returns where each piece starts.
fn divide(pieces: [Piece], name: Str, at: Int) -> List<Int>? {
  piece = pieces.first() else return if at == name.size { [at] } else { none }
  for tried in 0..=name.size - at {
    end = if piece is :star { at + tried } else { name.size - tried }
    if piece.fits(name[..at], name[at..end]) and divide(pieces[1..], name, end) is some(rest) {
      return [at] + rest
    }
  }

  none
}

fn all_names(max_size: Size) -> List<Text> {
  if max_size == 0 { return [""] }
  [""] + all_names(max_size - 1).flat_map(rest => ["a{rest}", "1{rest}", "/{rest}"])
}

test "every pattern of three pieces reads every short name as a plain search does" {
  pieces = [each(Piece.all), each(Piece.all), each(Piece.all)]
  pattern = Pattern.parse("{pieces[0].text}\{{pieces[1].text}}{pieces[2].text}")
  sees_folders = pieces.any(piece => piece.text.contains("/"))
  for path in all_names(4) {
    name = if sees_folders { path[..] } else { path.split('/').last() else panic("it has a part") }
    expected = divide(pieces, name, 0).map(starts => "{name[starts[1]..starts[2]]}")
    expect pattern.read(path) == if expected == "" { none } else { expected }
  }
}

test "no piece is slow on the longest path, however often it's repeated" {
  pattern = "{each(Piece.all).text}?".repeat(400) + `/{b}`
  expect part(pattern, each("a", "1", "/").repeat(4095)) is none
}
