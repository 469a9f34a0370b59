# freezer
Runs a rig of simulated driver processes on Linux. On command it freezes them, consumers before providers, and thaws them in reverse. If one doesn't stop in time, it resumes those it had frozen, newest first.

Build it with `stet release -o out/freezer`. It needs a kernel that has `/proc/PID/task/TID/children`, as the usual distributions do.

Each driver takes three file descriptors, which have to fit under the hard limit, `ulimit -Hn`. With a limit of 1,024, a rig of more than about 335 drivers may start, but every freeze of it fails. A try of a ready command takes a few more while it runs.

## Running a rig
The dependency file gives each driver's name, its command, and the drivers that it needs. This is examples/rig.json:

    {"drivers": [
      {"name": "fs",   "run": ["sleep", "3600"], "needs": ["disk"]},
      {"name": "disk", "run": ["sleep", "3600"], "needs": ["bus"]},
      {"name": "bus",  "run": ["sleep", "3600"]}
    ]}

`check` prints the start order, or says why the file is rejected. `run` starts the drivers, replies once, and then reads commands from standard input.

    $ out/freezer check examples/rig.json
    bus
    disk
    fs
    $ printf 'freeze\nswap disk\nthaw\n' | out/freezer run examples/rig.json --log rig.log
    ok: running
    ok: frozen
    ok: the next thaw starts disk again
    ok: running

| Command | What it does |
|-|-|
| `freeze` | Stops each driver, with every process that it started, and waits for the kernel to confirm. Each has `--timeout` to stop, which is 5s by default. It also fails if something else has resumed a driver that had stopped. |
| `thaw` | Resumes the frozen drivers, and starts any that has exited or been killed, at its turn and once its old processes have gone. If one can't be started or doesn't get ready, those after it stay frozen until another `thaw`. |
| `thaw DRIVER` | Does for that driver what `thaw` does at its turn, and leaves the others as they are. Its providers have to be running first. |
| `swap DRIVER` | Kills a frozen driver, so that the next `thaw` starts the build that's then on the disk. |
| `status` | Lists each driver's state (running, frozen or down) and pid. |
| `quit` | Ends the drivers, consumers first. So do the end of the input, SIGINT, SIGTERM and SIGHUP. |

Each reply is one line that begins with `ok:` or `failed:`, so a script can wait for it before it takes a snapshot. The drivers print to standard error.

A thaw or a rollback also resumes a process that someone else had stopped, such as a driver that you had paused.

A driver counts as killed once its own process is sent a signal that ends a process by default, and that it doesn't handle, ignore or block. So after a plain `kill`, a thaw starts it again, even if it was frozen or you had paused it. After any other signal it's only resumed, even if its handler then exits. **A program that's killed below a wrapper,** such as `timeout` or `sh -c`, **isn't noticed** until the wrapper exits, so its consumers may be resumed.

Each driver runs below a watcher, a process named stet-exec. If that's killed, the driver dies, and the freezer kills whatever is left in its process group. A process that had left the group, as under `setsid` or `timeout`, can't be told from a stranger, so it's left. It may run on after `ok: frozen` and `quit`, or stay stopped if the rig was frozen. So may a helper whose watcher is killed in the instant that the driver starts, before the freezer has learned its group. Each try of a ready command has a watcher too, with the same two limits.

**A driver can't use the terminal.** It runs in the background, so the terminal stops it if it reads there, as for a password, changes the modes, as `stty` does, or prints under `stty tostop`. It could never go on, so the freezer kills it, as it does one that's sent SIGTTIN or SIGTTOU. That counts as the driver's own exit. The log's `exited` has the detail `ended because it used the terminal`, and standard error has `freezer: bus was ended because it used the terminal`.

A driver needs no code of its own to be frozen, since it's stopped by SIGSTOP. But don't wrap it in `script` or `gdb`, which react to that (see NOTES.md). One fails to stop if it's stuck in the kernel, as examples/stuck.py is on purpose:

    $ (sleep 2; echo freeze) | out/freezer run examples/stuck.json --log rig.log --timeout 1s
    ok: running
    failed: disk didn't stop in time, so the freeze was undone

## Thawing one driver
To try a new build before its consumers meet it, thaw it by name:

    $ printf 'freeze\nswap bus\nthaw bus\nthaw fs\nthaw\n' | out/freezer run examples/rig.json --log rig.log
    ok: running
    ok: frozen
    ok: the next thaw starts bus again
    ok: bus is running
    failed: fs needs disk, which is frozen
    ok: running

A frozen driver is resumed, and a running one gets no signal. One that has been swapped, has exited or has been killed is started, and waited for if it has a ready command. If it can't be started or doesn't get ready, the reply is as in a `thaw`, and it's down.

A driver isn't resumed or started while one that it needs is frozen or down, so thaw its providers first. Unrelated drivers can be thawed in either order. On a partly thawed rig, `thaw` brings up the rest, and `freeze` stops those that are running.

## Waiting until a driver is ready
A driver counts as started once it's launched, unless it has a `ready` command. That's run as `run` is, but what it prints is dropped. Whenever the driver is started, the command is tried, one try at a time, until it exits with 0 and the driver is still alive. Until then no later driver is started or resumed, and there's no reply. A driver that's only resumed isn't tried again. Whatever a try started is killed when the try ends.

In examples/ready.json, bus takes half a second to open its socket, and disk dies if it can't connect:

    {"drivers": [
      {"name": "disk", "run": ["python3", "examples/bus.py", "use"], "needs": ["bus"]},
      {"name": "bus",  "run": ["python3", "examples/bus.py", "serve"],
       "ready": ["python3", "examples/bus.py", "ping"], "ready_within": "10s"}
    ]}

    $ printf 'freeze\nswap bus\nthaw\n' | out/freezer run examples/ready.json --log rig.log
    ok: running
    ok: frozen
    ok: the next thaw starts bus again
    ok: running

**A socket or a file that an old build left can fool a ready command.** After that swap, `test -S bus.sock` would pass at once, before the new build is listening. So have the command talk to the driver, as the example's does.

`ready_within` is written like `--timeout`, and is 30s by default. A wait that fails gives one of these replies:

    failed: bus exited before it was ready
    failed: bus wasn't ready in time
    failed: bus has a ready command that can't be started: ./ping-bus: no such file or folder

By then the driver has been ended, as at the end of a run. Later drivers stay as they were, and the next `thaw` starts it again. If the run was beginning, it ends with exit code 1. SIGINT, SIGTERM or SIGHUP cuts a wait short, and ends the run.

The log has `awaiting` after `started`, and then `ready` or `not_ready`, whose detail gives the reason and how the last try ended. A replay shows the driver as `starting` meanwhile, and reports a consumer that's started or resumed before `ready`, except in a rollback.

## If a provider dies during a wait
A thaw may wait for a driver to be ready, or for its old processes to go. After that, it starts or resumes no driver if one of that driver's own providers has died. It stops there, and names the first such provider in the start order:

    failed: disk needs bus, which is down

Later drivers stay as they were, and the next `thaw` starts bus again. `thaw DRIVER` keeps the same rule, and a run that was beginning ends with exit code 1. A death that holds back no start or resume fails nothing. Without a wait, a provider isn't looked at again after its own turn.

## Replaying the log
Each run adds a JSON line to the log for every command, action and result. `replay` shows them, reports any that's damaged or breaks the dependency order, and prints the state that the log ends in. It sends no signals. To see an earlier state, give it part of the log.

    out/freezer replay rig.log
    head -n 15 rig.log | out/freezer replay -

The log needs a file of its own. If it's the same regular file as standard output or standard error, by any name and even with `>>`, the run is refused with exit code 2.

If the log's file is removed during a run, or another is moved over it, each later line goes to standard error and counts as lost. No new file is made. A log that's renamed or emptied goes on, and so does one that had no name when the run began.

The exit code is 1 if the rig didn't start, its input or output broke, or a replay found a problem. It's 2 for a bad option or file, and 3 if log lines were lost. A command that fails doesn't change it. After a signal, the freezer ends by that signal instead.

## What's proved
The proofs go by the freezer's own record of each driver, which has two gaps:
- **"Gone" means recorded as gone.** That no process is then left isn't proved, and isn't always so. A helper that takes more than about a second to die may still be there (see REVIEWS.md).
- **"Checked" means looked at, and not found dead.** A driver passes if /proc can't be read, or if someone else has only stopped it. One that dies after its check or its turn doesn't hold its consumers back, unless a wait follows.

These rules are about what src/freezer.stet asks for, and in what order. They hold for any rig, however its drivers answer.
- A freeze asks a provider to stop only once each of its running consumers has confirmed that it has stopped or died. It succeeds only when every running driver has confirmed, and every one that's frozen or down has been seen to be still or gone after the last of those stops.
- A freeze fails only if a stop isn't confirmed, or such a driver can't be seen to be still or gone. It then asks no other driver to stop, takes back any unconfirmed request, and resumes exactly the drivers that it had frozen, once each and newest first.
- A plain `thaw` only resumes or starts a driver once each of its providers has been resumed, started or, if it was already running, checked. It only succeeds once that's so of every driver.
- After a wait for readiness or for old processes, `thaw` and `thaw DRIVER` only resume or start a driver once each of its providers has been checked, resumed, started or found ready since. A plain `thaw` only fails at a driver that it tried to start, or that isn't running and has a provider that was found dead in a thaw that had waited.
- A driver with a ready command only counts as started once it has been found ready since that start. Until then no later driver is started or resumed, as the run begins or in a thaw. If it doesn't get ready, it has gone before the thaw returns, unless a signal came. A thaw ends no other driver unless that's down or was found dead, and doesn't wait for one to be ready that it hasn't started.
- `thaw DRIVER` resumes, starts or ends no other driver, and stops none. It only resumes that one if it was frozen, and only starts it if it was down or is found dead. It does neither unless each of its own providers is recorded as running, and has been checked. A driver with a ready command is only recorded as running once it has been found ready.
- `thaw DRIVER` succeeds exactly when the driver was resumed, was started and passed any ready command, or was already running and was checked. Once it has found the name, it only fails after trying to start the driver, or when one of its providers is frozen or down.
- No series of commands leaves a consumer recorded as running on a frozen provider.
- A shutdown ends a provider only once its consumers have gone, and resumes nothing.
- Each stop, resume, start and wait for readiness is handed to the log before it's made, and its true result afterward.
- `freeze` and a plain `thaw` are only answered with success if they got through every driver.
- No driver is started, stopped or resumed until the dependency file has been accepted.

These are about how src/processes.stet, src/attempt.stet, src/process_tree.stet and src/process_group.stet carry a request out. They hold however the kernel answers.
- A driver only counts as stopped once two passes in a row have walked every process that /proc lists for it, met the same ones, and found every thread still, and its watcher has then been seen to be alive. A signal or a read that fails makes the stop fail.
- A driver only counts as resumed if the kernel accepted a SIGCONT for its own process, and a look just before hadn't found it dead. Resuming a process is only given up if the kernel refuses SIGCONT itself.
- Every process that was sent SIGSTOP is remembered, even if the stop then fails. Resuming the driver, or taking the stop back, sends SIGCONT to just the remembered ones. The order of those signals is only tested.
- While it polls for a driver to stop, the freezer asks for no pause that reaches past the timeout. It doesn't call the driver too slow before then. Waiting for the watcher of a driver that has died isn't covered.
- A signal is only given up for want of a process if a look at it agrees that it has gone, or if kill(2) says so. A process that's missing from /proc is only taken to have gone by that look if kill(2) says so too.
- A driver is only started again once its old processes are recorded as gone.
- When the freezer clears up after a dead driver or a finished try, it only kills the process group after asking whether its id has been reused. That this finds a reused id is only tested, and it can't if /proc is unreadable.
- A driver is only found ready if the last try exited with 0, a look after that try had finished found the driver alive, and the latest check for a signal found none.
- Each try that starts is finished before the next begins, and before the wait returns. It's only finished once its watcher has been waited for, and the last look at its process group found nothing left to wait for. That this leaves nothing running is only tested.

The proofs stop at the helpers that read /proc, and at the choice of which processes belong to which driver. They don't say how Linux behaves, so they don't show that two such passes can't miss a process. Nor can they keep another process from stopping, resuming or killing a driver. NOTES.md says what happens then.

## What's checked at run time
The start order is checked on every run: a rig is only made if it has every declared driver, each after all of its providers. That this check rules out cycles and unknown drivers is proved.

## What's only tested
- Reading /proc, and telling a process that has gone from an error.
- That nothing in a stopped driver runs, that a driver which can stop does, and that children are resumed before their parents. These are tried on a model of the kernel, src/kernel.tests, where processes fork, block and exit between any two reads, and where each call of a stop fails in turn. The scripts in test/ try the first two on real processes.
- That the second look at a frozen driver finds a process that has been woken, and keeps to the timeout.
- That a driver which has been killed is found dead and then goes, and that a healthy one isn't found dead. Each signal is tried on a real process, and a driver that keeps calling exec from a second thread is tried there and on the model.
- That a reply names the first provider that died during a wait.
- That a driver which is ended for using the terminal, or for outliving a fatal signal, is logged as such.
- That a killed watcher's group has gone before a freeze, a thaw or a shutdown goes on, and that nothing outside it is killed. This and the last are tried on the model and on real processes. Reused ids are only tried on the model.
- That a wait for readiness succeeds once it can, keeps to `ready_within` and to short pauses, and ends soon after a death or a signal, with the right reason. That the right command is tried, and that nothing it started outlives it. These are tried on the model and on real processes.
- Starting and ending a driver's processes, noticing an exit, and that `--timeout` is the timeout that's used.
- That `thaw DRIVER` finds the driver with that name if there is one, and succeeds for a running driver whose provider is down.
- Reading the file, and accepting every valid one.
- Reading commands, the wording of replies, writing the log's lines to the file with the right driver's name, noticing that it has been removed, refusing one that a stream writes to, the lines for commands, replies and exits, and the replay.

On four cores, a rig of 3,000 idle drivers starts in about 6 s, and freezes and thaws again in about 4.5 s. Thawing them all by name, one at a time, takes about 7 s. A ready command that passes at once adds about 2.5 ms to a driver's start. After each wait, looking at a provider again takes about 60 µs, which comes to 15 s if 700 drivers all have ready commands and each needs every earlier one.
