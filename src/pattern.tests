fn part(pattern: Str, path: Str) -> Text? { Pattern.parse(pattern).read(path) }

test "one star takes as little as it can, and two as much" {
  expect part(`{*}_*`, "new_york_3.csv") == "new"
  expect part(`{**}_*`, "new_york_3.csv") == "new_york"
  expect part(`*_{*}_*`, "a_b_c_d") == "b"
}

test "digits, single characters and escapes" {
  expect part(`*{#}*`, "patient042-scan7.png") == "042"
  expect part(`{*}_#.csv`, "new_york_3.csv") == "new_york"
  expect part(`{??}*`, "åäö") == "åä"
  expect part(`\{{*}\}\*`, `{a}*`) == "a"
}

test "a pattern sees folders only if it has a slash" {
  expect part(`{*}_*`, "a_b/c_d") == "c"
  expect part(`{*}/**`, "cat/2020/x") == "cat"
  expect part(`{*}/*`, "cat/2020/x") is none
  expect part(`**/{*}/*`, "cat/2020/x") == "2020"
  expect part(`**/{*}/*`, "cat/x") == "cat"
  expect part(`{**}/*`, "cat/2020/x") == "cat/2020"
}

test "the whole name has to fit, and the part can't be empty" {
  expect part(`{*}_#`, "a_1.csv") is none
  expect part(`{*}_*`, "_1.csv") is none
}

test "the first pattern that fits decides" {
  patterns = [Pattern.parse(`{*}_*`), Pattern.parse(`{*}-*`)]
  expect read_first(patterns, "a-b_c") == "a-b"
  expect read_first(patterns, "a-b") == "a"
  expect read_first(patterns, "ab") is none
}

test "mistakes are refused" {
  expect Pattern.parse(each("", `*`, `{}`, `{*`, `}*{`, `{*}{*}`, `{{*}}`)) fails :bad_braces
  expect Pattern.parse(`{*}\`) fails :lone_backslash
}

test "many stars don't take exponential time" {
  expect part("*a".repeat(30) + `{b}`, "a".repeat(255)) is none
}

test "two patterns cut a name at its first and last underscore" (are_underscores: List<Bool>) {
  name = "x" + are_underscores.map(is_underscore => if is_underscore { "_" } else { "é" }).join("")
  expect part(`{*}_*`, name) == name.find('_').map(at => name[..at])
  expect part(`{**}_*`, name) == name.find_last('_').map(at => name[..at])
}

test "any text is refused, or reads a part of the path" (before: Text, after: Text, path: Text) {
  found = part(before + `{*}` + after, path) catch _ { return }
  if found is some(text) { expect path.contains(text) }
}
