# freezer
Runs a rig of simulated driver processes on Linux. On command it freezes them, consumers before providers, and thaws them in reverse. If one doesn't stop in time, it resumes those it had frozen, newest first.

Build it with `stet release -o out/freezer`. It needs a kernel that has `/proc/PID/task/TID/children`, as the usual distributions do.

## Running a rig
The dependency file gives each driver's name, its command, and the drivers that it needs. This is examples/rig.json:

    {"drivers": [
      {"name": "fs",   "run": ["sleep", "3600"], "needs": ["disk"]},
      {"name": "disk", "run": ["sleep", "3600"], "needs": ["bus"]},
      {"name": "bus",  "run": ["sleep", "3600"]}
    ]}

`check` prints the start order, or says why the file is rejected. `run` starts the drivers, replies once, and then reads commands from standard input.

    $ out/freezer check examples/rig.json
    bus
    disk
    fs
    $ printf 'freeze\nswap disk\nthaw\n' | out/freezer run examples/rig.json --log rig.log
    ok: running
    ok: frozen
    ok: the next thaw starts disk again
    ok: running

| Command | What it does |
|-|-|
| `freeze` | Stops each driver, with every process that it started, and waits for the kernel to confirm. Each has `--timeout` to stop, which is 5s by default. |
| `thaw` | Resumes the frozen drivers, and starts any that has exited at its turn. If one can't be started, those after it stay frozen until another `thaw`. |
| `swap DRIVER` | Kills a frozen driver, so that the next `thaw` starts the build that's then on the disk. |
| `status` | Lists each driver's state (running, frozen or down) and pid. |
| `quit` | Ends the drivers, consumers first. So do the end of the input, SIGINT, SIGTERM and SIGHUP. |

Each reply is one line that begins with `ok:` or `failed:`, so a script can wait for it before it takes a snapshot. The drivers print to standard error.

Any program can be a driver, since it's stopped by SIGSTOP. One fails to stop if it's stuck in the kernel, as examples/stuck.py is on purpose:

    $ (sleep 2; echo freeze) | out/freezer run examples/stuck.json --log rig.log --timeout 1s
    ok: running
    failed: disk didn't stop in time, so the freeze was undone

## Replaying the log
Each run adds a JSON line to the log for every command, action and result. `replay` shows them, reports any that's damaged or breaks the dependency order, and prints the state that the log ends in. It sends no signals. To see an earlier state, give it part of the log.

    out/freezer replay rig.log
    head -n 15 rig.log | out/freezer replay -

The exit code is 1 if the rig didn't start, its input or output broke, or a replay found a problem. It's 2 for a bad option or file, and 3 if log lines were lost. A command that fails doesn't change it.

## What's proved
These hold for any rig, and any answers that the drivers give. They're about the requests that src/freezer.stet makes.
- A freeze asks a provider to stop only once each of its running consumers has confirmed that it has stopped or died. It succeeds only when every running driver has confirmed.
- A freeze fails only if a stop isn't confirmed. It then asks no other driver to stop, takes that request back, and resumes exactly the drivers that it had frozen, once each and newest first.
- A thaw resumes or starts a driver only once all its providers are running, as far as the freezer knows.
- No series of commands leaves a consumer recorded as running on a frozen provider.

The start order is checked on every run: a rig is only made if it has every declared driver, each after all of its providers. That this check rules out cycles and unknown drivers is proved.

## What's only tested
- Turning those requests into signals, finding a driver's threads and descendants, confirming that they've stopped, and the timeout. The scripts in test/ try these on real processes.
- Reading the file, accepting every valid one, and rejecting a bad one before anything starts.
- The commands and replies, the order of a shutdown, the log and its replay.

On four cores, a rig of 3,000 idle drivers starts in about 4 s, and freezes and thaws again in about 4 s.
