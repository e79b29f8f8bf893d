#!/usr/bin/env python3
"""Follows real files with the built program, $PROGRAM. Each test runs in its own empty folder."""
import contextlib
import itertools
import os
import random
import signal
import subprocess
import threading
import time
from concurrent.futures import ThreadPoolExecutor
from pathlib import Path


@contextlib.contextmanager
def following(*arguments, **options):
    with open("out", "wb") as out, open("err", "wb") as err:
        command = [os.environ["PROGRAM"], *arguments]
        process = subprocess.Popen(command, stdout=out, stderr=err, **options)
    try:
        yield process
    finally:
        process.kill()
        process.wait()


def wait_until(condition):
    deadline = time.monotonic() + 30
    while not condition():
        assert time.monotonic() < deadline, (Path("out").read_text()[-500:], errors()[-5:])
        time.sleep(0.01)


def wait_for(ending, name="out"):
    wait_until(lambda: Path(name).read_text().endswith(ending))


def errors():
    return Path("err").read_text().splitlines()


def lines_by_name(names):
    shown = dict.fromkeys(names, "")
    for section in ("\n" + Path("out").read_text()).split("\n==> ")[1:]:
        name, lines = section.split(" <==\n")
        shown[name] += lines
    return shown


def append(name, text):
    with open(name, "a") as file:
        file.write(text)


def append_in_pieces(name, text, sizes, pause):
    """Draws each piece's size from `sizes`, so that the writes end anywhere in a line."""
    at = 0
    while at < len(text):
        size = sizes.randrange(1, 3000)
        append(name, text[at:at + size])
        at += size
        time.sleep(pause)


def run(*arguments, stdout=subprocess.PIPE, **options):
    # subprocess's own time limit never comes if the command takes bytes that were ready for it.
    command = ["timeout", "--foreground", "-s", "KILL", "20", os.environ["PROGRAM"], *arguments]
    return subprocess.run(command, stdout=stdout, stderr=subprocess.PIPE, text=True, **options)


def check_memory(process):
    status = Path(f"/proc/{process.pid}/status")
    if status.exists():
        peak_kb = int(status.read_text().split("VmHWM:")[1].split()[0])
        assert peak_kb < 16 * 1024, peak_kb


def test_truncation_and_rotation():
    append("app.log", "old\nlast\n")
    with following("-n", "1", "app.log"):
        wait_for("last\n")
        os.truncate("app.log", 0)
        wait_for("it has shrunk; starting it again\n", "err")
        append("app.log", "short\n")
        wait_for("short\n")
        os.rename("app.log", "app.log.1")
        append("app.log.1", "late")
        append("app.log", "new\n")
        wait_for("new\n")
        append("app.log.1", "r\n")
        wait_for("later\n")
    assert Path("out").read_text() == "last\nshort\nnew\nlater\n"
    assert errors()[-1] == "logtail: app.log: it has been replaced; starting it again"


def test_a_link_that_is_pointed_elsewhere():
    os.mkdir("logs")
    append("logs/monday", "monday\n")
    os.symlink("logs/monday", "current")
    with following("current"):
        wait_for("monday\n")
        append("logs/tuesday", "tuesday\n")
        os.symlink("logs/tuesday", "next")
        os.rename("next", "current")
        wait_for("monday\ntuesday\n")


def test_open_pipes_do_not_hold_up_a_file():
    os.mkfifo("fifo")
    append("log", "before\n")
    with following("-n", "2", "fifo", "-", "log", stdin=subprocess.PIPE) as process:
        wait_for("before\n")
        with open("fifo", "wb", buffering=0) as fifo:
            fifo.write(b"1\n2\nha")
            append("log", "during\n")
            wait_for("during\n")
            fifo.write(b"lf\n")
        wait_for("==> fifo <==\n2\nhalf\n")
        process.stdin.write(b"piped\n")
        process.stdin.close()
        wait_for("==> standard input <==\npiped\n")


@contextlib.contextmanager
def following_with_pipes(count, *arguments, sent=b""):
    """Yields the process, and a writer for each of its pipes by name. They come after its logs."""
    with contextlib.ExitStack() as stack:
        writers = {}
        for name in (f"pipe{number}" for number in range(count)):
            os.mkfifo(name)
            stack.callback(os.remove, name)
            writers[name] = stack.enter_context(open(name, "r+b", buffering=0))
            writers[name].write(sent)
        yield stack.enter_context(following("--tag", *arguments, *writers)), writers


def seconds_for(work):
    began = time.monotonic()
    work()
    return time.monotonic() - began


def test_two_pipes_from_one_writer_are_about_as_fast_as_with_two_commands():
    def shell(script):
        return seconds_for(lambda: subprocess.run(script, shell=True, check=True))

    os.mkfifo("fifo")
    feed = 'seq 20000000 | tee fifo | "$PROGRAM" --tag -n 1'
    apart = shell(f'"$PROGRAM" fifo > /dev/null & {feed} > /dev/null; wait')
    together = shell(f"{feed} - fifo > out")
    shown = sorted(Path("out").read_text().splitlines())
    assert shown == ["fifo: 20000000", "standard input: 20000000"]
    assert together < 3 * apart + 1, (together, apart)


def test_quiet_pipes_do_not_slow_a_log_that_is_far_behind():
    def catch_up_beside(pipes):
        Path("log").write_text("old\n")
        with following_with_pipes(pipes, "log"):
            wait_for("old\n")
            os.truncate("log", 2**30)
            append("log", "new\n")
            return seconds_for(lambda: wait_for("new\n"))

    alone = catch_up_beside(0)
    for pipes in [1, 4, 900]:
        beside = catch_up_beside(pipes)
        assert beside < 3 * alone + 1, (pipes, beside, alone)


def test_quiet_pipes_delay_no_new_line_and_take_no_processor_time():
    def processor_seconds(process):
        fields = Path(f"/proc/{process.pid}/stat").read_text().rsplit(")", 1)[1].split()
        return (int(fields[11]) + int(fields[12])) / os.sysconf("SC_CLK_TCK")

    append("log", "ready\n")
    with following_with_pipes(900, "log") as (process, _):
        wait_for("ready\n")
        delays = []
        for number in range(5):
            append("log", f"{number}\n")
            delays.append(seconds_for(lambda: wait_for(f"{number}\n")))
        assert sorted(delays)[2] < 0.2, delays

        if Path("/proc/self/stat").exists():
            before = processor_seconds(process)
            time.sleep(1)
            assert processor_seconds(process) - before < 0.05


def test_a_busy_log_does_not_slow_a_pipe_to_a_crawl():
    def send_beside(size_at_start, size_later):
        Path("log").write_text("old\n")
        os.truncate("log", size_at_start)
        with following_with_pipes(1, "log") as (_, writers):
            time.sleep(0.3)
            os.truncate("log", size_later)
            send = lambda: subprocess.run(["seq", "40000000"], stdout=writers["pipe0"], check=True)
            return seconds_for(send)

    alone = send_beside(4, 4)
    for size_at_start in [4, 2**40]:  # It's far behind, or being searched.
        beside = send_beside(size_at_start, 2**40)
        assert beside < 4 * alone + 1, (size_at_start, beside, alone)


def test_input_that_is_always_ready_does_not_hold_up_a_file():
    for device in ["-", "/dev/zero"]:
        with open("/dev/zero") as zeros, following("-n", "0", device, "log", stdin=zeros):
            wait_for("waiting for it\n", "err")
            append("log", "heard\n")
            wait_for("heard\n")
        os.remove("log")


def test_redirected_input_is_followed():
    append("log", "1\n2\n")
    with open("log") as file, following("-n", "1", stdin=file):
        wait_for("2\n")
        append("log", "3\n")
        wait_for("3\n")
    assert Path("out").read_text() == "2\n3\n" and errors() == []


def test_a_signal_shows_the_held_line():
    append("log", "whole\nhalf")
    with following("log") as process:
        wait_for("whole\n")
        process.terminate()
        assert process.wait(30) == -signal.SIGTERM
    assert Path("out").read_text() == "whole\nhalf\n" and errors() == []


def test_a_signal_cuts_no_line_of_a_log_that_is_far_ahead():
    append("log", "start\n")
    process = subprocess.Popen([os.environ["PROGRAM"], "log"], stdout=subprocess.PIPE)
    try:
        assert process.stdout.readline() == b"start\n"
        append("log", "paid 1000000\n" * 1_000_000)
        assert process.stdout.readline() == b"paid 1000000\n"
        process.terminate()
        assert set(process.stdout.read().splitlines()) == {b"paid 1000000"}
    finally:
        process.kill()


def stop_by(kind, process):
    """Returns the lines of the output and of the errors, in sorted order."""
    process.send_signal(kind)
    assert process.wait(30) == -kind
    return sorted(Path("out").read_text().splitlines()), sorted(errors())


def test_a_signal_loses_no_line_of_a_thousand_inputs_that_are_pipes():
    append("log", "whole\nhalf")
    for kind, sent in [(signal.SIGINT, "up\n"), (signal.SIGTERM, "up\nhal")]:
        with following_with_pipes(999, "log", sent=sent.encode()) as (process, writers):
            wait_for("whole\n")
            shown, said = stop_by(kind, process)
        piped = [f"{name}: {line}" for name in writers for line in sent.splitlines()]
        assert shown == sorted(["log: whole", "log: half", *piped]), shown[:5]
        assert said == [], said[:5]


def test_a_signal_loses_no_line_or_notice_of_a_thousand_inputs_that_are_searched():
    append("log", "whole\nhalf")
    append("health", "GET /health\n" * 2_000_000)
    names = [f"health{number}" for number in range(998)]
    for name in names:
        os.link("health", name)
    arguments = ["--exclude", "health", "log", *names]
    with following_with_pipes(1, *arguments, sent=b"up\n") as (process, _):
        wait_for("whole\n")
        shown, said = stop_by(signal.SIGINT, process)
    assert shown == ["log: half", "log: whole", "pipe0: up"], shown
    notices = [f"logtail: {name}: stopped before its last lines were found" for name in names]
    assert said == sorted(notices), said[:5]


def test_a_signal_shows_whole_lines_of_pipes_that_are_all_being_written():
    append("log", "whole\nhalf")
    with following_with_pipes(200, "-n", "1", "log") as (process, writers):
        floods = [subprocess.Popen(["yes", name], stdout=pipe) for name, pipe in writers.items()]
        try:
            wait_for("whole\n")
            time.sleep(1)
            shown, said = stop_by(signal.SIGINT, process)
        finally:
            for flood in floods:
                flood.kill()
                flood.wait()
    piped = [f"{name}: {name}" for name in writers]
    assert shown == sorted(["log: whole", "log: half", *piped]), shown[:5]
    assert said == [], said[:5]


def test_a_stalled_or_closed_reader():
    append("log", "line\n" * 1_000_000)
    command = [os.environ["PROGRAM"], "-n", "1000000", "log"]
    for stop, code in [(lambda p: p.terminate(), -signal.SIGTERM), (lambda p: p.stdout.close(), 141)]:
        process = subprocess.Popen(command, stdout=subprocess.PIPE)
        try:
            assert process.stdout.readline() == b"line\n"
            stop(process)
            assert process.wait(30) == code, process.returncode
        finally:
            process.kill()


def test_its_own_output_is_never_followed():
    append("log", "line\n")
    with following("log", "out"):
        wait_for("line\n")
        wait_for("logtail: out: it's also the output\n", "err")
        os.link("out", "moved")
        os.rename("moved", "log")
        wait_for("logtail: log: it's now the output; still following the old file\n", "err")
    assert Path("out").read_text() == "==> log <==\nline\n"


def test_a_log_that_is_linked_to_its_own_piped_output():
    # Containers often have such links.
    os.symlink("/dev/stdout", "access")
    append("log", "line\n")
    result = run("--no-follow", "log", "access")
    assert result.stdout == "==> log <==\nline\n" and result.returncode == 1, result
    assert result.stderr == "logtail: access: it's also the output\n"


def test_standard_input_under_two_names():
    text = "".join(f"{number}\n" for number in range(1_000_000))
    result = run("-n", "1000000", "-", "/dev/stdin", input=text)
    assert result.stdout == "==> standard input <==\n" + text, repr(result.stdout[:50])


def test_no_two_names_for_a_pipe_share_its_bytes():
    os.mkfifo("fifo")
    os.link("fifo", "hard")
    os.symlink("fifo", "soft")
    names = ["fifo", "hard", "soft", "/dev/stdin", "/dev/fd/0", "-"]
    for first, second in itertools.product(names, names):
        if first == second == "-":
            continue
        writer = os.open("fifo", os.O_RDWR)
        with open("fifo") as stdin, following(first, second, stdin=stdin) as process:
            wait_for("it's the same pipe as another input\n", "err")
            os.write(writer, b"1\n2\n")
            os.close(writer)
            assert process.wait(30) == 1
        name = "standard input" if first == "-" else first
        assert Path("out").read_text() == f"==> {name} <==\n1\n2\n" and len(errors()) == 1

    append("log", "line\n")
    for name in ["fifo", "hard", "soft", "/dev/stdout", "/dev/fd/1"]:
        with open("fifo", "r+b", buffering=0) as output:
            assert run("--no-follow", "log", name, stdout=output).returncode == 1
            assert output.read(100) == b"==> log <==\nline\n"


def test_writers_that_append_and_rotate_at_once():
    def write(name):
        sizes, written = random.Random(name), ""
        for generation in range(6):
            text = "".join(f"{name} {generation} {number}\n" for number in range(20_000))
            append_in_pieces(name, text, sizes, pause=0.002)
            written += text

            # A file that has come and gone between two looks can't be followed.
            wait_until(lambda: f"{name} {generation} 0\n" in Path("out").read_text())
            os.rename(name, f"{name}.{generation}")
        wait_until(lambda: f"{name} 5 19999\n" in Path("out").read_text())
        return written

    names = ["web", "db", "mail"]
    with following(*names), ThreadPoolExecutor() as pool:
        wait_for("mail: no such file or folder; waiting for it\n", "err")
        expected = dict(zip(names, pool.map(write, names)))

    assert lines_by_name(names) == expected


def test_workers_that_reopen_a_rotated_log_one_by_one():
    def work(worker):
        file = open("log", "ab", buffering=0)
        all_have_opened.wait()
        for number in range(150):
            if number == 30 + 25 * worker:
                file.close()
                file = open("log", "ab", buffering=0)
            file.write(b"%d %d\n" % (worker, number))
            time.sleep(0.02)
        file.close()

    append("log", "start\n")
    all_have_opened = threading.Barrier(4, action=lambda: os.rename("log", "log.1"))
    with following("log"), ThreadPoolExecutor(4) as pool:
        wait_for("start\n")
        list(pool.map(work, range(4)))
        append("log", "end\n")
        wait_for("end\n")

    shown = Path("out").read_text().splitlines()
    assert len(shown) == 602, len(shown)
    for name in ["log.1", "log"]:
        written = Path(name).read_text().splitlines()
        assert [line for line in shown if line in written] == written


def test_a_file_that_is_rewritten_while_it_is_read():
    # Each version has its own letter and ends mid-line, so a splice would mix two letters.
    append("log", "ready\n")
    with following("log"), open("log", "ab", buffering=0) as file:
        wait_for("ready\n")
        for version in range(2000):
            letter = b"%c" % (ord("a") + version % 26)
            file.truncate(0)
            file.write((letter * 999 + b"\n") * 300 + letter * 500)
            time.sleep(0.0003)
        file.truncate(0)
        file.write(b"END\n")
        wait_for("END\n")
    for line in Path("out").read_text().splitlines()[1:-1]:
        assert line and line == line[0] * len(line), line


def test_following_takes_no_more_memory_as_the_file_grows():
    append("log", "start\n")
    with following("log") as process:
        wait_for("start\n")
        for _ in range(100):
            append("log", ("x" * 99 + "\n") * 10_000)
        wait_until(lambda: os.path.getsize("out") == os.path.getsize("log"))
        check_memory(process)


def test_a_log_that_is_emptied_under_a_writer_that_keeps_its_place():
    with open("log", "wb", buffering=0) as app:
        app.seek(2**30)
        app.write(b"\nbefore\n")
        with following("-n", "1", "log") as process:
            wait_for("before\n")
            os.truncate("log", 0)
            wait_for("it has shrunk; starting it again\n", "err")
            app.write(b"after 1\nafter 2\n")
            wait_until(lambda: os.path.getsize("out") >= len("before\nafter 1\nafter 2\n"))
            check_memory(process)
    assert Path("out").read_text() == "before\nafter 1\nafter 2\n" and len(errors()) == 1


def test_a_long_search_gives_way_and_is_stopped_by_a_signal():
    append("hole", "first\n")
    os.truncate("hole", 2**40)
    append("hole", "last\nhalf")
    for options in [[], ["--exclude", "noise", "-B", "1"]]:
        Path("small").write_text("before\n")
        with following(*options, "hole", "small") as process:
            wait_for("before\n")
            append("small", "during\nheld")
            wait_for("during\n")
            check_memory(process)
            process.terminate()
            assert process.wait(30) == -signal.SIGTERM
        assert Path("out").read_text() == "==> small <==\nbefore\nduring\nheld\n"
        assert errors() == ["logtail: hole: stopped before its last lines were found"]


def test_a_signal_during_a_search_is_reported_without_following_too():
    if not Path("/proc/self/io").exists():
        return  # Nothing else shows that the search is under way.
    append("quick", "line\n")
    append("endless", "line\n")
    os.truncate("endless", 2**40)
    with following("--no-follow", "quick", "endless", "quick") as process:
        wait_until(lambda: int(Path(f"/proc/{process.pid}/io").read_text().split()[1]) > 2**24)
        process.terminate()
        assert process.wait(30) == -signal.SIGTERM
    assert Path("out").read_text() == "==> quick <==\nline\n"
    assert errors() == ["logtail: endless: stopped before its last lines were found"]


def test_picking_from_logs_that_are_written_during_their_searches():
    def write(name):
        append_in_pieces(name, added, random.Random(name), pause=0.001)

    names = ["first", "second", "third"]
    for name in names:
        append(name, "ERR old\ntrace\n" + "a line that is left out\n" * 2_000_000)
    added = "".join(f"noise\ncause\nERR {number}\ntrace\n" for number in range(10_000))
    with following("-n", "20000", "--match", "ERR", "-B", "1", "-A", "1", *names) as process:
        with ThreadPoolExecutor() as pool:
            list(pool.map(write, names))
        for name in names:
            append(name, "noise\n" * 5_000_000 + "ERR last\n")
        wait_until(lambda: Path("out").read_text().count("ERR last\n") == len(names))
        check_memory(process)

    expected = "ERR old\ntrace\n" + added.replace("noise", "--") + "--\nnoise\nERR last\n"
    assert lines_by_name(names) == dict.fromkeys(names, expected) and errors() == []


def test_tagged_logs_that_are_written_at_once():
    def write(name):
        text = "".join(f"{name} {number}\n\n" for number in range(20_000)) + "end\n"
        append_in_pieces(name, text, random.Random(name), pause=0.002)
        return text

    tags = {"var/web/access": "web/access", "var/api/access": "api/access", "var/db/slow": "slow"}
    for name in tags:
        os.makedirs(os.path.dirname(name))
    with following("--tag", *tags), ThreadPoolExecutor() as pool:
        wait_for("var/db/slow: no such file or folder; waiting for it\n", "err")
        expected = dict(zip(tags.values(), pool.map(write, tags)))
        wait_until(lambda: Path("out").read_text().count("end\n") == len(tags))

    shown = {tag: [] for tag in expected}
    for line in Path("out").read_text().splitlines(keepends=True):
        tag, rest = line.split(": ", 1)
        shown[tag].append(rest)
    assert {tag: "".join(lines) for tag, lines in shown.items()} == expected


top = Path.cwd()
for name, test in list(globals().items()):
    if name.startswith("test_"):
        (top / name).mkdir()
        os.chdir(top / name)
        test()
