#!/usr/bin/env python3
"""Freezes and thaws drivers that keep calling exec from a second thread.

That's 1,000 rounds, or as many as the argument says."""
import os
import shutil
import subprocess
import sys
from harness import Rig, driver, logged, run_tests, wait_for

ROUNDS = int(sys.argv[1]) if len(sys.argv) > 1 else 1000
SOURCE = """
#include <pthread.h>
#include <unistd.h>
void *again(void *args) { execv(*(char **)args, args); _exit(1); }
int main(int count, char **args) {
  pthread_t thread;
  pthread_create(&thread, 0, again, args);
  for (;;) pause();
}"""

if not shutil.which("cc"):
    open(os.environ["SKIP_FILE"], "w").write("it needs a C compiler")
    sys.exit()
subprocess.run(["cc", "-pthread", "-xc", "-", "-o", "again"], input=SOURCE, text=True, check=True)

# They're never idle, and other scripts run beside this one.
DRIVERS = [driver(f"d{i}", run=["nice", os.path.abspath("again")]) for i in range(8)]


def deaths():
    return [each for each in logged() if each["msg"] in ("found_dead", "exited")]


def test_no_freeze_or_thaw_takes_one_for_dead():
    with Rig(DRIVERS) as rig:
        pids = rig.pids()
        for _ in range(ROUNDS):
            rig.freeze()
            for _ in range(5):
                rig.send("thaw")
                wait_for(lambda: rig.has_reply(within=1))
                rig.expect_reply("ok: running")
        assert rig.pids() == pids and deaths() == [], deaths()


run_tests(globals())
