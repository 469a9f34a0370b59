"""Drives the built program, $PROGRAM, for the scripts beside this file."""
import contextlib
import ctypes
import json
import os
import resource
import select
import subprocess
import sys
import time

PROGRAM = os.environ["PROGRAM"]
IDLE = ["sleep", "600"]


def driver(name, needs=(), run=IDLE, **fields):
    return {"name": name, "run": run, "needs": list(needs), **fields}


def sh(script):
    return ["sh", "-c", script]


def python(code):
    return [sys.executable, "-c", code]


def noted(name, needs=(), script=":"):
    """Returns a driver that saves its pid and runs the script. It's ready once it has become a sleep."""
    run = sh(f"echo $$ > {name}.pid; {script}; exec sleep 600")
    return driver(name, needs, run, ready=sh(f"grep -qx sleep /proc/$(cat {name}.pid)/comm"))


def witness(name, needs=()):
    """Returns a driver that blocks SIGCONT, so that `has_pending_signal` shows any that's sent to it."""
    code = "import signal, time; signal.pthread_sigmask(signal.SIG_BLOCK, [signal.SIGCONT])"
    run = python(f"{code}; open('{name}.up', 'w'); time.sleep(600)")
    return driver(name, needs, run, ready=["rm", f"{name}.up"])


STACK = [driver("fs", ["disk"]), driver("disk", ["bus"]), driver("bus")]


def chain(length):
    return [driver(f"d{i}", [f"d{i - 1}"] if i else []) for i in range(length)]


def write_rig(drivers):
    with open("rig.json", "w") as file:
        json.dump({"drivers": drivers}, file)


def children(pid):
    return open(f"/proc/{pid}/task/{pid}/children").read().split()


# A process in posix_spawn can't be stopped until its child has opened the FIFO named gate.
STUCK = python("""
import os, time
os.posix_spawnp("true", ["true"], os.environ, file_actions=[(os.POSIX_SPAWN_OPEN, 0, "gate", 0, 0)])
open("passed", "w")
time.sleep(600)""")


# A try that never ends, with one helper in its group and one outside it.
HANGS = "trap '' TERM; echo $$ >> try; sleep 600 & echo $! >> try; setsid sleep 600 & echo $! >> try; wait"


def state(pid):
    """Returns the kernel's letter for a process or a thread, or None if it's gone."""
    try:
        with open(f"/proc/{pid}/stat", "rb") as file:
            return file.read().rpartition(b")")[2].split()[0].decode()
    except (FileNotFoundError, ProcessLookupError):
        return None


def has_pending_signal(pid):
    return "ShdPnd:\t0000000000000000" not in open(f"/proc/{pid}/status").read()


def watcher_of(pid):
    return int(open(f"/proc/{pid}/stat").read().split()[3])


def has_gone(pid):
    """An orphan is left as a zombie until init reaps it, which may be never."""
    return state(pid) in (None, "Z")


@contextlib.contextmanager
def slow_to_go(pid):
    """If the process is killed inside this block, it doesn't finish exiting until the block ends."""
    ptrace = ctypes.CDLL(None).ptrace
    ptrace.argtypes = [ctypes.c_long] * 4
    detach, seize, stop_at_exit = 17, 0x4206, 0x40
    assert ptrace(seize, pid, 0, stop_at_exit) == 0
    try:
        yield
    finally:
        wait_for(lambda: ptrace(detach, pid, 0, 0) == 0 or state(pid) in ("Z", None))


def logged():
    with open("log") as file:
        return [json.loads(line) for line in file]


def said_of(name):
    """Returns the events that the whole log has for one driver."""
    return [each["msg"] for each in logged() if each.get("driver") == name and each["msg"] != "depends"]


def why_not_ready():
    return [each["detail"] for each in logged() if each["msg"] == "not_ready"]


def actions(exits=True):
    """Returns what the log says of the drivers since the latest command, as in "stopped bus".

    An exit is logged whenever it's noticed, so leave the exits out where their place is a race."""
    entries = logged()
    began = max(at for at, each in enumerate(entries) if each["msg"] == "command")
    kept = [each for each in entries[began:] if "driver" in each and (exits or each["msg"] != "exited")]
    return [f"{each['msg']} {each['driver']}" for each in kept]


def replay():
    """Returns the lines that a replay of the log prints, without their times. It has to find no problem."""
    result = subprocess.run([PROGRAM, "replay", "log"], capture_output=True, text=True)
    assert result.returncode == 0, result
    *events, final_state = result.stdout.splitlines()
    return [line.split(" ", 1)[1] for line in events] + [final_state]


def wait_for(condition):
    deadline = time.monotonic() + 30
    while not condition():
        assert time.monotonic() < deadline, "waited for 30 s"
        time.sleep(0.005)


def pids_in(name, count):
    """Waits for a script to write that many pids to the file."""
    wait_for(lambda: os.path.exists(name) and open(name).read().count("\n") >= count)
    return [int(word) for word in open(name).read().split()]


class Rig:
    """A running freezer. Leaving the `with` block kills it, and so its drivers."""

    def __init__(self, drivers, timeout="20s", first_reply="ok: running", launcher=()):
        write_rig(drivers)
        with open("errors", "w") as errors:
            self.process = subprocess.Popen(
                [*launcher, PROGRAM, "run", "rig.json", "--log", "log", "--timeout", timeout],
                stdin=subprocess.PIPE, stdout=subprocess.PIPE, stderr=errors, text=True)
        if first_reply is not None:
            self.expect_reply(first_reply)

    def __enter__(self):
        return self

    def __exit__(self, *_):
        self.process.kill()
        self.process.wait()

    def send(self, line):
        self.process.stdin.write(line + "\n")
        self.process.stdin.flush()

    def has_reply(self, within=0):
        return bool(select.select([self.process.stdout], [], [], within)[0])

    def reply(self):
        return self.process.stdout.readline().rstrip("\n")

    def expect_reply(self, expected):
        reply = self.reply()
        assert reply == expected, f"got {reply!r}, not {expected!r}\n{open('errors').read()}"

    def ask(self, line, expected):
        self.send(line)
        self.expect_reply(expected)

    def freeze(self):
        self.ask("freeze", "ok: frozen")

    def thaw(self, name=None):
        if name is None:
            self.ask("thaw", "ok: running")
        else:
            self.ask(f"thaw {name}", f"ok: {name} is running")

    def swap(self, name):
        self.ask(f"swap {name}", f"ok: the next thaw starts {name} again")

    def refuse_swap(self, name):
        self.ask(f"swap {name}", f"failed: {name} is running, so freeze the rig first")

    def quit(self):
        self.ask("quit", "ok: ended")

    def quit_and_replay(self):
        self.quit()
        assert self.process.wait(30) == 0
        replay()

    def first_free_descriptor(self):
        """Only ask between commands, since a command opens and closes files as it goes."""
        used = {int(name) for name in os.listdir(f"/proc/{self.process.pid}/fd")}
        return min(set(range(len(used) + 1)) - used)

    @contextlib.contextmanager
    def out_of_descriptors(self, first_free):
        """Keeps the freezer from opening anything, which it has to do to signal a driver."""
        pid = self.process.pid
        limits = resource.prlimit(pid, resource.RLIMIT_NOFILE)
        resource.prlimit(pid, resource.RLIMIT_NOFILE, (first_free, limits[1]))
        yield
        resource.prlimit(pid, resource.RLIMIT_NOFILE, limits)

    def pids(self):
        """Returns the pid of each driver that has a process, by its name."""
        self.send("status")
        parts = [part.split() for part in self.reply().removeprefix("ok: ").split(", ")]
        return {words[0]: int(words[2]) for words in parts if len(words) == 3}


def run_tests(names):
    """Runs each test_ function in a folder of its own."""
    for name, test in list(names.items()):
        if name.startswith("test_"):
            print(name, flush=True)
            os.mkdir(name)
            os.chdir(name)
            test()
            os.chdir("..")
