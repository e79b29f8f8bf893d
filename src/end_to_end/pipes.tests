// Pipes beside logs that are being followed.
import sim
import server/scenarios { main_host, start_command, wait }
import ../logs { append }
import ../main { meanwhile, start_following, with_files }

test "files are followed while a pipe is still open" with scenarios {
  with_files([("a", "1\n")], () => {
    process = start_following("-n 2 - a")
    process.type_text("x\ny\nha")
    meanwhile(() => append("a", "2\n"))
    expect process.stdout() == "==> a <==\n1\n2\n"
    process.type_text("lf")
    process.close_input()
    wait(1s)
    meanwhile(() => append("a", "3\n"))
    expect process.stdout()
      == "==> a <==\n1\n2\n\n==> standard input <==\ny\nhalf\n\n==> a <==\n3\n"
  })
}

test "a pipe that ends at once keeps its place among the openings" with scenarios {
  with_files([("a", "1\n")], () => {
    sim.set_max_delay(0ms)
    process = start_command("--tag a - a", piped_input: "x\n")
    wait(1ms)
    expect process.stdout() == "a: 1\nstandard input: x\na: 1\n"
  })
}

test "a quiet pipe doesn't delay a file's lines" with scenarios {
  with_files([("a", "")], () => {
    sim.set_max_delay(0ms)
    process = start_following("- a")
    for times in 1..=5 {
      main_host().run_function(() => append("a", "line\n"))
      wait(100ms)
      expect process.stdout() == "==> a <==\n" + "line\n".repeat(times)
    }
  })
}
