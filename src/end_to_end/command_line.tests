// Which command lines are refused, and how counts are read.
import server/scenarios { CommandResult, run_command }
import ../main { numbered, run_once, with_files }
import ../model { SmallCount }

test "a wrong command line exits with 2" with scenarios {
  with_files([("a", "")], () => {
    expect run_command(
      each("-n -1 a", "-n x a", "-n 9223372036854775808 a", "-x a", "- -")
    ).exit_code == 2
  })
}

test "standard input can't be named twice" with scenarios {
  with_files([], () => {
    refusal = run_command("- -", input: "a\n")
    expect refusal is CommandResult { exit_code: 2, stdout: "", .. }
    expect refusal.stderr.contains("once")
  })
}

test "a text that's empty or has a newline is a wrong command line, as is a bad K" with scenarios {
  options = each("--match ''", "--exclude ''", "--match 'a\n'", "--exclude 'a\nb'", "-A -1", "-B x")
  with_files([("log", "a\nb\n")], () => {
    expect run_once("{options} log") is CommandResult { exit_code: 2, stdout: "", .. }
  })
}

test "the last -n counts, and only LF ends a line" with scenarios {
  with_files([], () => {
    expect run_command("-n 5 --lines=2", input: "a\r\nb\rc\r\n\r\n")
      == CommandResult { stdout: "b\rc\r\n\r\n" }
  })
}

test "a count for -n that begins with + is a wrong command line" with scenarios {
  (arguments, count) = each(
    ("--no-follow -n +2 log", "+2"),
    ("--no-follow -n +2 -n 3 log", "+2"),
    ("--lines=+1", "+1"),
    ("--tag a.log b.log -n+300", "+300"),
    ("--lines +0 -", "+0"),
  )

  with_files([("log", numbered(1, 5)), ("a.log", "a\n"), ("b.log", "b\n")], () => {
    refusal = run_command(arguments, input: numbered(1, 5))
    expect refusal is CommandResult { exit_code: 2, stdout: "", .. }
    expect refusal.stderr.contains(count)
  })
}

table CountOption | text: Str {
  short           | "-n "
  short_joined    | "-n"
  after_a_flag    | "-in "
  long            | "--lines "
  long_joined     | "--lines="
}

table CountStart | text: Str {
  bare           | ""
  zero           | "0"
  plus           | "+"
  plus_zero      | "+0"
  plus_letter    | "+x"
}

data GivenCount { option: CountOption, start: CountStart, number: SmallCount }

test "counts give the lines that tail would, or else are refused by name" (given: List<GivenCount>)
    with scenarios {
  texts = given.map(count => "{count.start.text}{count.number}")
  options = List.filled_by(given.size, at => "{given[at].option.text}{texts[at]}")
  with_files([("log", numbered(1, 20))], () => {
    answer = run_once("{options.join(" ")} log")

    // For tail, only digits alone count from the end.
    if texts.first_where(text => text.parse_digits(10) is none) is some(refused) {
      expect answer is CommandResult { exit_code: 2, stdout: "", .. }
      expect answer.stderr.contains(refused)
    } else {
      expect answer == CommandResult { stdout: numbered(21 - (given.last()?.number else 10), 20) }
    }
  })
}

test "any argument but a count for -n may begin with +" with scenarios {
  with_files([("log", numbered(1, 5)), ("+2", "sort -n\nsort -r\n")], () => {
    expect run_once("-n 1 --match 3 -B +1 -A +1 log") == CommandResult { stdout: "2\n3\n4\n" }
    expect run_once("--tag --match -n +2") == CommandResult { stdout: "+2: sort -n\n" }
  })
}
