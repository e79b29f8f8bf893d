// There are few parts, so that names often end alike. Two have a byte that isn't UTF-8, in the form
// that arguments come in. The last two look the same when printed.
table Part    | text: Str     | printed: Str {
  short       | "a"           | "a"
  long        | "aa"          | "aa"
  latin1      | "a\u{10fee9}" | `a\x{e9}`
  never_valid | "a\u{10feff}" | `a\x{ff}`
  tab         | "a\t"         | "a\u{fffd}"
  newline     | "a\n"         | "a\u{fffd}"
}

type Name = List<Part> where 1 <= it.size <= 4

fn last_parts(name: Name, count: Size) -> Text {
  name.last_items(count).map(part => part.printed).join("/")
}

fn expected_tag(name: Name, names: [Name]) -> Text {
  others = names.filter(other => last_parts(other, 4) != last_parts(name, 4))
  var count = 1
  while others.any(other => last_parts(other, count) == last_parts(name, count)) { count += 1 }
  last_parts(name, count)
}

test "a tag has the fewest parts that tell its name from the others" (names: List<Name>) {
  given = names.map(name => name.map(part => part.text).join("/"))
  expect for_names(given) == names.map(name => expected_tag(name, names))
}
