// Shortens the inputs' names to tags, but never so far that two names can't be told apart.
import ./output

// Returns a tag for each name. Names are compared as they'd be printed.
pub fn for_names(names: [Text]) -> List<Text> {
  shortened(names.map(name => output.printable(name)))
}

fn shortened(names: [Text]) -> List<Text> {
  shared = shared_endings(names)
  names.map(name => endings(name).first_where(ending => not shared.has(ending)) else name)
}

// Returns the endings that two different names have.
fn shared_endings(names: [Text]) -> Set<Text> {
  var owners = Map<Text, Text>(), shared = Set<Text>()
  for name in names {
    for ending in endings(name) {
      if owners.get_or_insert(ending, name) != name { shared.add(ending) }
    }
  }

  shared
}

// Returns the name's last part, its last two parts and so on, and then the whole name.
fn endings(name: Str) -> List<Text> {
  var found = List<Text>()
  for at in reverse 1..name.size {
    if name[at - 1] == '/' and name[at] != '/' { found.push(name[at..]) }
  }

  found.push(name)
  found
}

expect for_names(["logs/web/access.log", "./db.log", "/c"]) == ["access.log", "db.log", "c"]
expect for_names(["l/web/a.log", "l/api/a.log", "l/b.log"]) == ["web/a.log", "api/a.log", "b.log"]
expect for_names(["/l/eu/web/a", "/l/us/web/a", "/l/us/db/a"]) == ["eu/web/a", "us/web/a", "db/a"]
expect for_names(["a", "logs/a", "/logs/a"]) == ["a", "logs/a", "/logs/a"]
expect for_names(["logs/a.log", "logs/data.log"]) == ["a.log", "data.log"]
expect for_names(["logs/a", "logs/a"]) == ["a", "a"]
expect for_names(["l/web//a", "l/api/a"]) == ["web//a", "api/a"]
expect for_names(["l/web/a\t", "l/api/a\n"]) == ["web/a\u{fffd}", "api/a\u{fffd}"]
expect for_names(["logs/web/", "/", "é/ü"]) == ["web/", "/", "ü"]
