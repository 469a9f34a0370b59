#!/usr/bin/env python3
"""Checks the log that the built program writes."""
import itertools
import os
import resource
import signal
import subprocess
import tempfile
from harness import PROGRAM, Rig, chain, driver, logged, replay, run_tests, sh, state, wait_for, write_rig


def test_every_action_and_result_is_logged_in_order():
    with Rig(chain(2)) as rig:
        pids = rig.pids()
        rig.freeze()
        rig.thaw()
        os.kill(pids["d1"], signal.SIGKILL)
        wait_for(lambda: '"exited"' in open("log").read())
        rig.process.terminate()
        rig.process.wait(30)

    lines = [" ".join(entry[key] for key in ["msg", "driver", "detail"] if key in entry) for entry in logged()]
    assert lines == [
        "run_began timeout 20s", "depends d1 d0",
        "starting d0", f"started d0 pid {pids['d0']}", "starting d1", f"started d1 pid {pids['d1']}",
        "reply ok: running",
        "command status", f"reply ok: d0 running {pids['d0']}, d1 running {pids['d1']}",
        "command freeze", "stopping d1", "stopped d1", "stopping d0", "stopped d0", "reply ok: frozen",
        "command thaw", "resuming d0", "resumed d0", "resuming d1", "resumed d1", "reply ok: running",
        "exited d1 signal 9", "ending d0", "exited d0 signal 15", "run_ended signal 15",
    ], lines


def test_the_log_begins_with_the_timeout_and_every_dependency():
    write_rig([driver("bus"), driver("clock"), driver("disk", ["bus", "clock"])])
    subprocess.run([PROGRAM, "run", "rig.json", "--log", "log"], input=b"", capture_output=True, check=True)
    assert replay()[:3] == [
        "run_began (timeout 5s)", "depends disk (bus)", "depends disk (clock)",
    ]


def test_the_longest_and_oddest_names_replay():
    names = ['"' * 999 + "a", "\\" * 998 + "é"]
    with Rig([driver(names[0]), driver(names[1], [names[0]])]) as rig:
        rig.freeze()
        assert replay()[-1] == f"state: {names[0]} frozen, {names[1]} frozen"


def test_two_rigs_cannot_share_a_log():
    with Rig(chain(1)):
        before = logged()
        second = subprocess.run([PROGRAM, "run", "rig.json", "--log", "log"], input="", capture_output=True, text=True)
        assert (second.returncode, second.stderr) == (2, "freezer: another rig is using log\n")
        assert logged() == before


REFUSAL = "freezer: the log can't be the file of standard output or standard error\n"


def run_in_shell(log_and_redirections):
    """Runs a rig whose driver prints. Returns the exit code, and any errors that weren't redirected."""
    noisy = driver("noisy", run=sh("seq 300; : > ran; exec sleep 600"), ready=["test", "-e", "ran"])
    write_rig([noisy])
    result = subprocess.run(
        f'"$PROGRAM" run rig.json --log {log_and_redirections}',
        shell=True, input="freeze\nthaw\n", capture_output=True, text=True)
    return result.returncode, result.stderr


def test_a_log_that_a_driver_would_overwrite_is_refused():
    assert run_in_shell("log 2>log") == (2, "") and open("log").read() == REFUSAL
    assert not os.path.exists("ran")


def test_a_log_is_refused_just_if_it_is_a_file_that_a_stream_writes_to():
    open("log", "w").close()
    os.link("log", "hard")
    os.symlink("log", "soft")
    for stream, redirect, target in itertools.product([1, 2], [">", ">>", "<>"], ["log", "hard", "soft", "other"]):
        own_names = [["/dev/stdout", "/dev/stderr"][stream - 1], f"/dev/fd/{stream}"]
        for name in ["log", os.path.abspath("hard"), "./soft", *own_names]:
            for file in ["log", "other"]:
                open(file, "w").close()
            case = f"{name} {stream}{redirect}{target}"
            code, errors = run_in_shell(case)
            if target == "other" and name not in own_names:
                assert code == 0 and len(logged()) == 17, case
                os.remove("ran")
            else:
                assert (code, errors + open(target).read()) == (2, REFUSAL) and not os.path.exists("ran"), case


def test_a_log_can_share_a_device_with_a_stream():
    assert run_in_shell("/dev/null >/dev/null 2>&1") == (0, "")


def test_a_log_that_cannot_be_written_does_not_stop_a_freeze():
    # The limit below applies to the file of errors too, so the log has to be the larger.
    with open("log", "w") as log:
        log.write("x" * 10_000)
    with Rig(chain(2)) as rig:
        pids = rig.pids()
        _, hard = resource.getrlimit(resource.RLIMIT_FSIZE)
        resource.prlimit(rig.process.pid, resource.RLIMIT_FSIZE, (os.path.getsize("log") + 10, hard))
        rig.freeze()
        assert all(state(pid) == "T" for pid in pids.values())
        assert '"msg":"stopped","driver":"d0"' in open("errors").read()
        resource.prlimit(rig.process.pid, resource.RLIMIT_FSIZE, (hard, hard))
        rig.quit()
        assert rig.process.wait(30) == 3

    # Neither the earlier run's torn line nor this one's spoils the line after it.
    torn = [line for line in open("log") if not (line.startswith("{") and line.endswith("}\n"))]
    assert torn == ["x" * 10_000 + "\n", '{"time":"2\n'], torn


def run_with_meddler(command, commands):
    """Runs a rig whose first driver does something to the log. Returns how the freezer ended."""
    drivers = [driver("meddler", run=sh(f"{command}; : > done"))]
    with Rig(drivers + [driver(f"i{i}", ["meddler"]) for i in range(150)]) as rig:
        wait_for(lambda: os.path.exists("done"))
        for line in commands:
            rig.ask(line, {"freeze": "ok: frozen", "thaw": "ok: running", "quit": "ok: ended"}[line])
        return rig.process.wait(30), open("errors").read()


def test_the_lines_of_a_removed_log_go_to_standard_error():
    code, errors = run_with_meddler("rm -f log", ["freeze", "thaw", "quit"])
    assert code == 3 and errors.endswith("freezer: the log is incomplete\n"), (code, errors)
    assert errors.count('"msg":"resumed","driver":"i') == 150 and not os.path.exists("log")


def test_a_file_that_is_moved_over_the_log_is_left_as_it_is():
    open("other", "w").close()
    code, errors = run_with_meddler("mv other log", ["freeze", "quit"])
    assert code == 3 and "run_ended" in errors and os.path.getsize("log") == 0, (code, errors)


def test_a_renamed_log_holds_every_line():
    assert run_with_meddler("mv log old", ["freeze", "quit"]) == (0, "") and not os.path.exists("log")
    os.rename("old", "log")
    messages = [entry["msg"] for entry in logged()]
    assert (messages[0], messages[-1], messages.count("started")) == ("run_began", "run_ended", 151)
    replay()


def test_an_emptied_log_goes_on():
    assert run_with_meddler(": > log", ["freeze", "quit"]) == (0, "")
    assert logged()[-1]["msg"] == "run_ended"


def test_a_log_that_never_had_a_name_is_written():
    write_rig(chain(1))
    with tempfile.TemporaryFile(dir=".") as log:
        for path in [f"/dev/fd/{log.fileno()}", "/dev/null"]:
            result = subprocess.run(
                [PROGRAM, "run", "rig.json", "--log", path], input=b"", capture_output=True, pass_fds=[log.fileno()])
            assert (result.returncode, result.stderr) == (0, b""), result
        assert b"run_ended" in log.read()


run_tests(globals())
