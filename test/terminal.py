"""Runs the built program on a pseudo-terminal, with real child processes, for other scripts.

The converter is sh, so each design is a script that says how its conversion goes. A script that
calls `gate` waits there until the test lets it go on.
"""
import os, pty, select, signal, sys, tempfile, time

PROGRAM = os.environ["PROGRAM"]
PATIENCE = 20  # seconds, for a busy machine
ANSWERS = ["Finishing this design", "Finishing this color", "Stopping now"]
ENDLESS = 1 << 40  # bytes, of a file that's all a hole, and takes many minutes to read
RED = "color red\nstitch 1 1\n"
GREEN = "color green\nstitch 2 2\n"
PRELUDE = """
echo $$ >> pids
gate() { touch waiting; for _ in $(seq 3000); do [ -e go ] && return; sleep 0.02; done; exit 9; }
"""

# Ignores all that it can, with a helper in its group, one in a new session, and an orphan.
STUBBORN = f"""
trap '' INT TERM HUP QUIT PIPE
sleep 60 & echo $! >> pids
setsid sleep 60 & echo $! >> pids
(setsid sleep 60 > /dev/null & echo $! >> pids)
printf '{RED}{GREEN}'
"""


def until(condition, what):
    deadline = time.monotonic() + PATIENCE
    while not condition():
        assert time.monotonic() < deadline, f"gave up waiting for {what}"
        time.sleep(0.005)


def status(pid):
    """Returns a process's state and its parent's id, or nothing if it's gone."""
    try:
        return open(f"/proc/{pid}/stat").read().rpartition(") ")[2].split()[:2]
    except (FileNotFoundError, ProcessLookupError):
        return []


def is_running(pid):
    return status(pid)[:1] not in ([], ["Z"])


def survivors():
    return [pid for pid in open("pids").read().split() if is_running(pid)]


def saved():
    records = (".nextcolor-receipt-", ".nextcolor-tag-")
    names = [name for name in os.listdir("out") if not name.startswith(records)]
    return {name: open(f"out/{name}", encoding="latin-1").read() for name in names}


class Run:
    """Runs the design `rose`, with the given script, and then a quick one, `fern`.

    Waits for the script to make `waiting`, or for the program to open the endless file `reading`.
    The command `under` has to turn into the program.
    """

    def __init__(
        self, script, stdout=None, stderr=None, reading=None, converter="sh", under=[], options=[]
    ):
        for name, text in [("rose", script), ("fern", f"printf '{GREEN}end\\n'")]:
            with open(name, "w") as design:
                design.write(PRELUDE + text)
        self.screen = ""
        self.is_traced = under[:1] == ["strace"]
        self.pid, self.terminal = pty.fork()
        if self.pid == 0:
            for number, stream in [(1, stdout), (2, stderr)]:
                if stream is not None:
                    os.dup2(stream, number)
            for kind in [signal.SIGINT, signal.SIGHUP, signal.SIGPIPE]:
                signal.signal(kind, signal.SIG_DFL)
            command = under + [PROGRAM, *options, "-c", converter, "-o", "out", "rose", "fern"]
            os.execvp(command[0], command)
        if reading:
            until(lambda: self.has_open(reading), f"a read of {reading}")
        else:
            until(lambda: os.path.exists("waiting"), "the converter")

    def has_open(self, path):
        try:
            files = [os.stat(entry) for entry in os.scandir(f"/proc/{self.pid}/fd")]
            wanted = os.stat(path)
            return wanted.st_size == ENDLESS and any(os.path.samestat(wanted, f) for f in files)
        except FileNotFoundError:
            return False

    def shows(self, text):
        if text not in self.screen and select.select([self.terminal], [], [], 0)[0]:
            self.screen += os.read(self.terminal, 4096).decode(errors="replace")
        return text in self.screen

    def press(self, times, answers=ANSWERS):
        for earlier, answer in enumerate(answers[:times]):
            if earlier:
                time.sleep(0.06)  # Within 50 ms, it would be the same press.
            os.write(self.terminal, b"\x03")
            until(lambda: self.shows(answer), answer)

    def finish(self, expected_signal=signal.SIGINT):
        open("go", "w").close()
        self.ends_by(expected_signal)

    def ends_by(self, expected_signal):
        until(lambda: not is_running(self.pid), "the exit")
        code = os.waitstatus_to_exitcode(os.waitpid(self.pid, 0)[1])
        # Linux doesn't end a traced process at once by a fatal signal. Another thread may then take
        # the one that the program sends itself, and it exits with the shell's code for that signal.
        if self.is_traced and code == 128 + signal.SIGINT:
            code = -signal.SIGINT
        assert code == -expected_signal, f"it ended with {code}: {self.screen}"


def run_tests(names):
    """Runs a script's tests, each in a new folder. An argument picks the tests that it names."""
    top = os.getcwd()
    for name, test in list(names.items()):
        if name.startswith("test_") and all(word in name for word in sys.argv[1:]):
            print(name, flush=True)
            os.chdir(tempfile.mkdtemp(dir=top))
            test()
