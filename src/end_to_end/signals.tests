// What's shown at SIGINT and SIGTERM.
import sim
import unix { SignalKind }
import server/scenarios { main_host, wait }
import ../logs { append }
import ../main { start_following, with_files }

test "a signal shows what was being held back" with scenarios {
  (signal, exit_code) = each((SignalKind.int, 130), (SignalKind.term, 143))
  with_files([("a", "1\ndying wo"), ("b", "cut")], () => {
    process = start_following("-n 1 a - b")
    process.type_text("x\ny\n")
    wait(1s)
    process.signal(signal)
    expect process.wait_for_exit(1m) == exit_code and process.stderr() == ""
    expect process.stdout()
      == "==> a <==\n1\n\n==> b <==\n"
        + "\n==> a <==\ndying wo\n\n==> standard input <==\ny\n\n==> b <==\ncut\n"
  })
}

test "a signal doesn't cut short a line that the log has finished" with scenarios {
  with_files([("a", "paid 10")], () => {
    sim.set_max_delay(0ms)
    process = start_following("a")
    wait(50ms)
    main_host().run_function(() => append("a", "00\n"))
    process.signal(:int)
    expect process.wait_for_exit(1m) == 130 and process.stdout() == "paid 1000\n"
  })
}
