#!/usr/bin/env python3
"""Follows real files with the built program, $PROGRAM. It runs in an empty folder."""
import contextlib
import os
import signal
import subprocess
import time
from pathlib import Path


@contextlib.contextmanager
def following(*arguments, **options):
    with open("out", "wb") as out, open("err", "wb") as err:
        command = [os.environ["PROGRAM"], *arguments]
        process = subprocess.Popen(command, stdout=out, stderr=err, **options)
    try:
        yield process
    finally:
        process.kill()
        process.wait()


def wait_for(ending, name="out"):
    deadline = time.monotonic() + 30
    while not Path(name).read_text().endswith(ending):
        assert time.monotonic() < deadline, (ending, Path("out").read_text()[-500:], errors())
        time.sleep(0.01)


def errors():
    return Path("err").read_text().splitlines()


def append(name, text):
    with open(name, "a") as file:
        file.write(text)


def test_truncation_and_rotation():
    append("app.log", "old\nlast\n")
    with following("-n", "1", "app.log"):
        wait_for("last\n")
        os.truncate("app.log", 0)
        wait_for("it has shrunk; starting it again\n", "err")
        append("app.log", "short\n")
        wait_for("short\n")
        os.rename("app.log", "app.log.1")
        append("app.log.1", "late")
        append("app.log", "new\n")
        wait_for("new\n")
    assert Path("out").read_text() == "last\nshort\nlate\nnew\n"
    assert errors()[-1] == "logtail: app.log: it has been replaced; starting it again"


def test_a_link_that_is_pointed_elsewhere():
    os.mkdir("logs")
    append("logs/monday", "monday\n")
    os.symlink("logs/monday", "current")
    with following("current"):
        wait_for("monday\n")
        append("logs/tuesday", "tuesday\n")
        os.symlink("logs/tuesday", "next")
        os.rename("next", "current")
        wait_for("monday\ntuesday\n")


def test_open_pipes_do_not_hold_up_a_file():
    os.mkfifo("fifo")
    append("beside", "before\n")
    with following("-n", "2", "fifo", "-", "beside", stdin=subprocess.PIPE) as process:
        wait_for("before\n")
        with open("fifo", "wb", buffering=0) as fifo:
            fifo.write(b"1\n2\nha")
            append("beside", "during\n")
            wait_for("during\n")
            fifo.write(b"lf\n")
        wait_for("==> fifo <==\n2\nhalf\n")
        process.stdin.write(b"piped\n")
        process.stdin.close()
        wait_for("==> standard input <==\npiped\n")


def test_a_signal_shows_the_held_line():
    append("held", "whole\nhalf")
    with following("held") as process:
        wait_for("whole\n")
        process.terminate()
        assert process.wait(30) == -signal.SIGTERM
    assert Path("out").read_text() == "whole\nhalf\n" and errors() == []


def test_a_stalled_or_closed_reader():
    append("wide", "line\n" * 1_000_000)
    command = [os.environ["PROGRAM"], "-n", "1000000", "wide"]
    for stop, code in [(lambda p: p.terminate(), -signal.SIGTERM), (lambda p: p.stdout.close(), 141)]:
        process = subprocess.Popen(command, stdout=subprocess.PIPE)
        try:
            assert process.stdout.readline() == b"line\n"
            stop(process)
            assert process.wait(30) == code, process.returncode
        finally:
            process.kill()


def test_its_own_output_is_never_followed():
    append("input", "line\n")
    with following("input", "out"):
        wait_for("line\n")
        wait_for("logtail: out: it's also the output\n", "err")
        os.link("out", "moved")
        os.rename("moved", "input")
        wait_for("logtail: input: it's now the output; still following the old file\n", "err")
    assert Path("out").read_text() == "==> input <==\nline\n"


for name, test in list(globals().items()):
    if name.startswith("test_"):
        test()
