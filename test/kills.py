#!/usr/bin/env python3
"""Checks that nothing is left running, however the built program is stopped or killed."""
import os, signal, tempfile, time
from terminal import GREEN, RED, STUBBORN, Run, is_running, run_tests, saved, survivors, until


def test_two_presses_leave_no_helpers():
    run = Run(STUBBORN + "gate; echo color blue; sleep 60")
    until(lambda: any(GREEN in text for text in saved().values()), "the draft")
    run.press(2)
    run.finish()
    assert survivors() == []
    assert saved()["SAMPLE-rose.sample"].startswith(RED + GREEN + "SAMPLE ONLY: 2 colors")


def test_three_presses_end_any_converter():
    for ending in [
        "gate",
        "exec > /dev/null; echo end; gate",
        "echo end; gate",
        "touch waiting; kill -STOP $$",
        "touch waiting; read line < /dev/tty",
        "touch waiting; timeout --foreground 60 yes stitch 1 1",
        "touch waiting; for _ in $(seq 2000); do setsid sleep 60 & echo $! >> pids; sleep 0.01; done",
    ]:
        os.chdir(tempfile.mkdtemp(dir="."))
        run = Run(STUBBORN + ending)
        run.press(3)
        run.ends_by(signal.SIGINT)
        assert survivors() == [] and saved() == {}, ending


def test_closing_the_terminal_stops_everything():
    run = Run(STUBBORN + "gate")
    os.close(run.terminal)
    run.ends_by(signal.SIGHUP)
    assert survivors() == [] and saved() == {}


def test_killing_the_relay_ends_the_converter_and_the_next_run_tidies_up():
    run = Run(STUBBORN + "gate")
    os.kill(run.pid, signal.SIGKILL)
    run.ends_by(signal.SIGKILL)
    until(lambda: survivors() == [], "the helpers to end")
    assert all(name.startswith(".") for name in saved())

    # This converter succeeds, but leaves helpers that hold its pipe open.
    os.remove("waiting")
    Run(STUBBORN + "gate; echo end").finish(expected_signal=0)
    assert survivors() == []
    assert saved() == {"rose.stitches": RED + GREEN + "end\n", "fern.stitches": GREEN + "end\n"}


def test_helpers_that_outlast_their_converter_end_with_a_paused_relay():
    for ending in [signal.SIGTERM, signal.SIGKILL]:
        os.chdir(tempfile.mkdtemp(dir="."))
        run = Run(STUBBORN + "gate")
        os.kill(run.pid, signal.SIGSTOP)
        open("go", "w").close()
        until(lambda: not is_running(open("pids").read().split()[0]), "the converter to exit")
        time.sleep(0.1)
        assert len(survivors()) == 3
        os.kill(run.pid, ending)
        os.kill(run.pid, signal.SIGCONT)
        run.ends_by(ending)
        until(lambda: survivors() == [], "the helpers to end")
        assert all(name.startswith(".") for name in saved())


run_tests(globals())
