#!/usr/bin/env python3
"""Runs the built program with each kind of standard output and standard error."""
import fcntl, itertools, os, signal, socket, tempfile
from terminal import ANSWERS, GREEN, RED, STUBBORN
from terminal import Run, is_running, run_tests, saved, survivors, until

STREAMS = ["terminal", "file", "full", "pipe", "dead pipe", "socket", "dead socket"]


def open_stream(kind, name):
    """Returns a descriptor to write to, or none for the terminal, and one to read it back from."""
    if kind == "terminal":
        return None, None
    if kind == "file":
        return os.open(name, os.O_WRONLY | os.O_CREAT), os.open(name, os.O_RDONLY)
    if kind == "full":
        return os.open("/dev/full", os.O_WRONLY), None
    reader, writer = os.pipe() if "pipe" in kind else [s.detach() for s in socket.socketpair()]
    return writer, os.close(reader) if "dead" in kind else reader


def test_three_presses_work_when_nobody_reads_the_messages():
    reader, writer = os.pipe()
    os.write(writer, b"x" * fcntl.fcntl(writer, fcntl.F_SETPIPE_SZ, 4096))
    run = Run(STUBBORN + "gate", stdout=writer)
    until(lambda: os.write(run.terminal, b"\x03") and not is_running(run.pid), "the exit")
    run.ends_by(signal.SIGINT)
    assert survivors() == [] and saved() == {}


def test_a_press_that_ends_the_reader_is_still_answered():
    reader, writer = os.pipe()
    run = Run(f"printf '{RED}'; gate; echo end", stdout=writer)
    os.close(reader)
    run.press(1)
    run.finish()
    assert saved() == {"rose.stitches": RED + "end\n"}


def test_a_press_is_answered_even_if_its_reader_ends_just_afterward():
    reader, writer = os.pipe()
    run = Run(f"printf '{RED}'; gate; echo end", stdout=writer)
    run.press(1)
    os.close(reader)
    run.finish()


def test_wherever_the_messages_go_the_screen_shows_each_once_after_a_press():
    for output, errors in itertools.product(STREAMS, STREAMS):
        os.chdir(tempfile.mkdtemp(dir="."))
        (stdout, reader), (stderr, _) = open_stream(output, "log"), open_stream(errors, "errors")
        run = Run("gate", stdout=stdout, stderr=stderr)
        run.press(3)
        until(lambda: run.shows("Done: 0 of 2"), "the last line")
        run.ends_by(signal.SIGINT)
        for text in [run.screen] + ([os.read(reader, 4096).decode()] if reader else []):
            counts = [text.count(line) for line in ANSWERS + ["discarded", "Done"]]
            assert counts == [1] * 5, (output, errors, text)


def test_a_reader_never_gets_a_saved_line_without_its_note():
    # This kind of socket keeps each write apart, and a reader can be lost between any two.
    reader, writer = socket.socketpair(type=socket.SOCK_SEQPACKET)
    run = Run(f"sleep 0.05; gate; chmod 400 rose; printf '{RED}end\\n'", stdout=writer.fileno())
    run.finish(expected_signal=0)
    assert reader.recv(4096) == b"[1/2] rose\n"
    assert reader.recv(4096).startswith(b"  saved rose.stitches\n  note: ")


def test_presses_work_when_warnings_never_stop_or_nobody_reads_them():
    for stream in [os.open("/dev/null", os.O_WRONLY), os.pipe()[1]]:
        os.chdir(tempfile.mkdtemp(dir="."))
        run = Run(STUBBORN + "yes careful | head -c 999999999 >&2 & gate", stderr=stream)
        run.press(3)
        run.ends_by(signal.SIGINT)
        assert survivors() == [] and saved() == {}


def test_two_presses_do_not_wait_for_an_outsider_that_holds_the_warnings_open():
    run = Run(f"printf '{RED}'; gate; printf '{GREEN}'")
    with open(f"/proc/{int(open('pids').read())}/fd/2", "w"):
        run.press(2)
        run.finish()
    assert list(saved()) == ["SAMPLE-rose.sample"]


def test_a_warning_is_harmless_after_a_press_has_ended_its_reader():
    reader, writer = os.pipe()
    run = Run(f"printf '{RED}'; gate; echo careful >&2; echo end", stderr=writer)
    os.close(reader)
    run.press(1)
    run.finish()
    assert saved() == {"rose.stitches": RED + "end\n"}


def test_a_warning_does_not_pause_the_converter_under_tostop():
    tostop = ["sh", "-c", 'stty tostop; exec "$@"', "sh"]
    run = Run(f"printf '{RED}'; gate; echo careful >&2; echo end", under=tostop)
    run.press(1)
    run.finish()
    assert saved() == {"rose.stitches": RED + "end\n"}


def test_where_the_warnings_go_never_changes_what_is_saved():
    warn = "printf 'careful \\377\\r' >&2 || exit 7"
    script = f"{warn}; printf '{RED}'; gate; {warn}; printf '{GREEN}'; {warn}; echo end"
    sample = RED + "SAMPLE ONLY: 1 color of an unfinished design\n"
    for kind in STREAMS:
        for presses, kept, warnings in [
            (1, {"rose.stitches": RED + GREEN + "end\n"}, 3),
            (2, {"SAMPLE-rose.sample": sample}, 2),
        ]:
            os.chdir(tempfile.mkdtemp(dir="."))
            writer, reader = open_stream(kind, "errors")
            run = Run(script, stderr=writer)
            run.press(presses)
            run.finish()
            assert saved() == kept, kind
            if reader:
                assert os.read(reader, 4096).startswith(b"careful \xff\r" * warnings), kind


run_tests(globals())
