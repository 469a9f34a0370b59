# freezer
The freezer is for test engineers who run a *rig*, which is a group of simulated device drivers that each run as a Linux process. Some drivers are *consumers* of services that others, their *providers*, supply. The freezer starts the rig, and on command it *freezes* it, so that you can take a snapshot or swap in a new build of a driver. Later it *thaws* the rig, which lets the drivers carry on.

It stops consumers before their providers, and resumes them in the reverse order. If a driver doesn't stop in time, the freezer resumes those that it had just frozen, newest first, which is called a *rollback*. A driver needs no code of its own for any of this, since it's stopped by SIGSTOP.

## Running a rig
A dependency file gives each driver's name, its command, and the providers that it needs. This is examples/rig.json:

    {"drivers": [
      {"name": "fs",   "run": ["sleep", "3600"], "needs": ["disk"]},
      {"name": "disk", "run": ["sleep", "3600"], "needs": ["bus"]},
      {"name": "bus",  "run": ["sleep", "3600"]}
    ]}

Build the program by running `stet release -o out/freezer` in this folder. This then starts the rig, freezes it, swaps the disk driver and thaws it again:

    $ printf 'freeze\nswap disk\nthaw\n' | out/freezer run examples/rig.json --log rig.log
    ok: running
    ok: frozen
    ok: the next thaw starts disk again
    ok: running

`run` replies once when the drivers have started, and then reads commands from standard input. Each reply is one line that begins with `ok:` or `failed:`, so a script can wait for it before it takes a snapshot. Whatever the drivers print goes to standard error.

| Command | What it does |
|-|-|
| `freeze` | It stops each driver, with every process that the driver started, and waits for the kernel to confirm. Each driver has `--timeout` to stop, which is 5s by default. The freeze also fails if something else has resumed a driver that had stopped. |
| `thaw` | It gives each driver a turn, providers first. A frozen driver is resumed, and one that has been swapped or has died is started once its old processes have gone. If one can't be started, those after it stay frozen until another `thaw`. |
| `thaw DRIVER` | It gives just that driver its turn, and leaves the others as they are. |
| `swap DRIVER` | It kills a frozen driver, so that the next `thaw` starts the build that's then on the disk. |
| `status` | It lists each driver's pid and state, which is running, frozen or down. A driver is *down* if it's waiting to be started. |
| `quit` | It ends the drivers, consumers first. So do the end of the input, SIGINT, SIGTERM and SIGHUP. |

A driver fails to stop if it's stuck in the kernel, as the one in examples/stuck.py is on purpose:

    $ (sleep 2; echo freeze) | out/freezer run examples/stuck.json --log rig.log --timeout 1s
    ok: running
    failed: disk didn't stop in time, so the freeze was undone

To try a dependency file without starting anything, use `check`. It prints the order that the drivers would start in, or says why the file is rejected, as it is for a cycle or an unknown driver.

    $ out/freezer check examples/rig.json
    bus
    disk
    fs

## Exit codes
| Code | What it means |
|-|-|
| 0 | The program ran to its end. A command that replies `failed:` doesn't change that. |
| 1 | The rig didn't start, its input or output broke, or `replay` found a problem in a log. |
| 2 | An option or a file was bad. |
| 3 | Lines of the log were lost. |

After SIGINT, SIGTERM or SIGHUP, the freezer ends the drivers, and then ends by that signal.

## Thawing one driver
To try a new build before its consumers meet it, thaw it by name:

    $ printf 'freeze\nswap bus\nthaw bus\nthaw fs\nthaw\n' | out/freezer run examples/rig.json --log rig.log
    ok: running
    ok: frozen
    ok: the next thaw starts bus again
    ok: bus is running
    failed: fs needs disk, which is frozen
    ok: running

A frozen driver is resumed, and a running one gets no signal. One that has been swapped or has died is started. If that fails, the reply is as in a `thaw`, and the driver is down.

A driver isn't resumed or started while one that it needs is frozen or down, so thaw its providers first. Unrelated drivers can be thawed in either order. On a partly thawed rig, `thaw` brings up the rest, and `freeze` stops those that are running.

## Waiting until a driver is ready
A driver normally counts as started once it's launched. If it needs time before it can serve its consumers, give it a *ready command*, which exits with 0 once it can. In examples/ready.json, bus takes half a second to open its socket, and disk dies if it can't connect:

    {"drivers": [
      {"name": "disk", "run": ["python3", "examples/bus.py", "use"], "needs": ["bus"]},
      {"name": "bus",  "run": ["python3", "examples/bus.py", "serve"],
       "ready": ["python3", "examples/bus.py", "ping"], "ready_within": "10s"}
    ]}

    $ printf 'freeze\nswap bus\nthaw\n' | out/freezer run examples/ready.json --log rig.log
    ok: running
    ok: frozen
    ok: the next thaw starts bus again
    ok: running

The command is run as the driver's own is, but what it prints is dropped. Each run of it is called a *try*, and whatever a try started is killed when it ends. Whenever the driver is started, the freezer makes one try at a time, until one exits with 0 and the driver is still alive. Until then no later driver is started or resumed, and there's no reply. A driver that's only resumed isn't tried again.

Have the command talk to the driver, as the example's does, because a socket or a file that an old build left can fool it. After that swap, `test -S bus.sock` would pass at once, before the new build is listening.

The driver has `ready_within` to get ready, which is written like `--timeout` and is 30s by default. A wait that fails gives one of these replies:

    failed: bus exited before it was ready
    failed: bus wasn't ready in time
    failed: bus has a ready command that can't be started: ./ping-bus: no such file or folder

By then the driver has been ended, as at the end of a run. Later drivers stay as they were, and the next `thaw` starts it again. If the run was beginning, it ends with exit code 1. SIGINT, SIGTERM or SIGHUP cuts a wait short, and ends the run.

## When a driver dies
A driver has died once its own process exits or is killed, and the next thaw starts it again. It counts as killed once that process is sent a signal that ends a process by default, and that it doesn't handle, ignore or block. So a plain `kill` counts, even if the driver was frozen or you had paused it. After any other signal the driver is only resumed, even if its handler then exits.

Each driver and each try runs below a *watcher*, which is a process named stet-exec. When the driver's own process exits, the watcher kills the driver's *helpers*, which are the other processes that it started. If the watcher is killed, the driver dies too, and the freezer kills whatever is left in the driver's process group.

A provider may die while a thaw is waiting for some driver to be ready, or for its old processes to go. So after such a wait, the thaw starts or resumes no driver if one of that driver's own providers has died. It stops there, and names the first such provider in the start order:

    failed: disk needs bus, which is down

Later drivers stay as they were, and the next `thaw` starts bus again. `thaw DRIVER` keeps the same rule, and a run that was beginning ends with exit code 1. A death that holds back no start or resume fails nothing.

## Replaying the log
Each run adds a JSON line to the log for every command, action and result. `replay` shows those lines, reports any that's damaged or breaks the dependency order, and prints the state that the log ends in. It sends no signals. To see an earlier state, give it part of the log.

    out/freezer replay rig.log
    head -n 15 rig.log | out/freezer replay -

For a driver with a ready command, the log has `awaiting` after `started`, and then `ready` or `not_ready`, whose detail gives the reason and how the last try ended. A replay shows the driver as `starting` meanwhile. It reports a consumer that's started or resumed before `ready`, except in a rollback.

The log needs a file of its own. If it's the same regular file as standard output or standard error, by any name and even with `>>`, the run is refused with exit code 2.

If the log's file is removed during a run, or another is moved over it, each later line goes to standard error and counts as lost. No new file is made. A log that's renamed or emptied goes on, and so does one that had no name when the run began.

## Limits
These are limits on the machine:
- The kernel has to have `/proc/PID/task/TID/children`, as the usual distributions do.
- Each driver takes three file descriptors, which have to fit under the hard limit, `ulimit -Hn`, and a try takes a few more while it runs. With a limit of 1,024, a rig of more than about 335 drivers may start, but every freeze of it fails.

These are limits on how a driver is run. A *wrapper* is a program that runs the real driver below itself, as `timeout` and `sh -c` do.
- A driver can't use the terminal. It runs in the background, so the terminal stops it if it reads there, as for a password, changes the modes, as `stty` does, or prints under `stty tostop`. It could never go on, so the freezer kills it, as it does one that's sent SIGTTIN or SIGTTOU. That counts as the driver's own exit. The log's `exited` has the detail `ended because it used the terminal`, and standard error has `freezer: bus was ended because it used the terminal`.
- A program that's killed below a wrapper isn't noticed until the wrapper exits, so its consumers may be resumed.
- Below a wrapper, a driver gets at most 60 s to exit, whatever `--timeout` is.
- Don't use `script` or `gdb` as a wrapper. `script` stops itself after each thaw, and `gdb -batch` quits.
- A freeze of a driver under `strace -f` may time out. With `strace -p` attached, a driver can finish one more system call after it counts as stopped.

These are limits on what the freezer notices:
- With no ready command, a build that crashes at once still gets `ok`, and a thaw goes on to resume its consumers.
- A provider that dies after its turn in a thaw doesn't hold its consumers back, unless the thaw then waits.
- Only `freeze` notices that something else has woken a frozen driver. `status` and `swap` don't.
- A driver that someone else has stopped still counts as running, and only a freeze and a thaw resume it. A thaw or a rollback of a frozen driver resumes all of its processes, even one that you had paused.

These are the ways in which a helper, of a driver or of a try, can be left behind:
- A killed helper that takes more than about a second to go may still be there after a reply, and beside a new build.
- If a watcher is killed, a helper that had left the process group, as under `setsid` or `timeout`, can't be told from a stranger, so it's left. It may run on after `ok: frozen` and `quit`, or stay stopped if the rig was frozen.
- The same goes for any helper if the watcher is killed in the instant that it starts, before the freezer has learned the group.

These are limits on the log:
- A log that's emptied during a write may begin with NULs.
- A replay of an emptied log checks no order, since the dependencies were in its first lines.

## What's proved
The proofs go by the freezer's own record of each driver, so two words mean less here than you might expect:
- **"Gone" means recorded as gone.** It isn't proved that no process is then left, and the limits above say when a helper can be.
- **"Checked" means looked at, and not found dead.** A driver passes if /proc can't be read, or if someone else has only stopped it.

The first rules are about what the freezer asks of the drivers, and in what order. They hold for any rig, however its drivers answer.
- No driver is started, stopped or resumed until the dependency file has been accepted.
- A freeze asks a provider to stop only once each of its running consumers has confirmed that it has stopped or died. It succeeds only when every running driver has confirmed, and every one that's frozen or down has been seen to be still or gone after the last of those stops.
- A freeze fails only if a stop isn't confirmed, or such a driver can't be seen to be still or gone. It then asks no other driver to stop, takes back any unconfirmed request, and resumes exactly the drivers that it had frozen, once each and newest first.
- A plain `thaw` only resumes or starts a driver once each of its providers has been resumed, started or, if it was already running, checked. It only succeeds once that's so of every driver.
- After a wait for readiness or for old processes, `thaw` and `thaw DRIVER` only resume or start a driver once each of its providers has been checked, resumed, started or found ready since. A plain `thaw` only fails at a driver that it tried to start, or that isn't running and has a provider that was found dead in a thaw that had waited.
- A driver with a ready command only counts as started once it has been found ready since that start. Until then no later driver is started or resumed, as the run begins or in a thaw. If it doesn't get ready, it has gone before the thaw returns, unless a signal came. A thaw ends no other driver unless that's down or was found dead, and doesn't wait for one to be ready that it hasn't started.
- `thaw DRIVER` resumes, starts or ends no other driver, and stops none. It only resumes that one if it was frozen, and only starts it if it was down or is found dead. It does neither unless each of its own providers is recorded as running, and has been checked. A driver with a ready command is only recorded as running once it has been found ready.
- `thaw DRIVER` succeeds exactly when the driver was resumed, was started and passed any ready command, or was already running and was checked. Once it has found the name, it only fails after trying to start the driver, or when one of its providers is frozen or down.
- `freeze` and a plain `thaw` are only answered with success if they got through every driver.
- No series of commands leaves a consumer recorded as running on a frozen provider.
- A shutdown ends a provider only once its consumers have gone, and resumes nothing.
- Each stop, resume, start and wait for readiness is handed to the log before it's made, and its true result afterward. Each request to end a driver is handed to the log before it's made.

The rest are about how those requests are carried out on processes. They hold however the kernel answers.
- A driver only counts as stopped once two passes in a row have walked every process that /proc lists for it, met the same ones, and found every thread stopped or exited, and its watcher has then been seen to be alive. A signal or a read that fails makes the stop fail.
- A driver only counts as resumed if the kernel accepted a SIGCONT for its own process, and a look just before hadn't found it dead. Resuming a process is only given up if the kernel refuses SIGCONT itself.
- Every process that was sent SIGSTOP is remembered, even if the stop then fails. Resuming the driver, or taking the stop back, sends SIGCONT to just the remembered ones.
- While it polls for a driver to stop, the freezer asks for no pause that reaches past the timeout. It doesn't call the driver too slow before then. Waiting for the watcher of a driver that has died isn't covered.
- A signal is only given up for want of a process if a look at it agrees that it has gone, or if kill(2) says so. A process that's missing from /proc is only taken to have gone by that look if kill(2) says so too.
- A driver is only started again once its old processes are recorded as gone.
- When the freezer clears up after a dead driver or a finished try, it only kills the process group after asking whether the group's id has been given to a stranger. That question can't find one if /proc is unreadable.
- A driver is only found ready if the last try exited with 0, a look after that try had finished found the driver alive, and the latest check for a signal found none.
- Each try that starts is finished before the next begins, and before the wait returns. It's only finished once its watcher has been waited for, and the last look at its process group found nothing left to wait for.

The start order itself isn't proved, but is checked on every run. A rig is only made if it has every declared driver, each after all of its providers. It's proved that this check rules out cycles and unknown drivers.

The proofs stop at the code that reads /proc, and at the choice of which processes belong to which driver. They don't say how Linux behaves, so they don't show that two such passes can't miss a process. Nor can they keep another process from stopping, resuming or killing a driver.

## What's only tested
Some tests use real processes. Others use a *model* of the kernel, in which processes fork, block and exit between any two of the freezer's reads, and each call of a stop fails in turn.

These are tried both on real processes and on the model:
- Nothing in a stopped driver runs, and a driver that can stop does.
- The second look at a frozen driver finds a process that has been woken, and keeps to the timeout.
- A driver that has been killed is found dead and then goes, and a healthy one isn't found dead, even if it keeps calling exec from a second thread.
- A killed watcher's group has gone before a freeze, a thaw or a shutdown goes on, and nothing outside it is killed.
- A wait for readiness succeeds once it can, keeps to `ready_within` and to short pauses, and ends soon after a death or a signal, with the right reason. The right command is tried, and nothing that it started outlives it.
- A driver's processes are started and ended, an exit is noticed, and `--timeout` is the timeout that's used.

These are tried on the model:
- Children are resumed before their parents.
- A process group whose id has been given to a stranger is spared.
- A process that has gone is told from an error in reading /proc.

These are tried on real processes:
- Each signal counts as a kill just if the driver would die of it, and a driver that shakes such a signal off is noticed.
- A driver that's ended for using the terminal is logged as such.

These have ordinary tests:
- The dependency file is read correctly, and every valid one is accepted.
- Commands are read, and replies are worded, as this page shows. A reply names the first provider that died during a wait.
- `thaw DRIVER` finds the driver with that name if there is one, and succeeds for a running driver whose provider is down.
- The log's lines reach the file with the right driver's name, including those for commands, replies and exits. A log that has been removed is noticed, and one that a stream writes to is refused.
- A replay shows the log, and finds its problems.

## Speed
On four cores, a rig of 3,000 idle drivers starts in about 6 s, and freezes and thaws again in about 4.5 s. Thawing them all by name, one at a time, takes about 7 s. A ready command that passes at once adds about 2.5 ms to a driver's start. After each wait, looking at a provider again takes about 60 µs, which comes to 15 s if 700 drivers all have ready commands and each needs every earlier one.

## Finding your way in the code
NOTES.md has the rules that a change must keep. Check one with `stet prove --thorough`, and then `stet test --thorough --scripts`.

| Where | What it does |
|-|-|
| src/main.stet, src/session.stet | These read the options and the commands, and write the replies. |
| src/rig.stet | This reads the dependency file, and puts the drivers in order. |
| src/freezer.stet, src/freezer/ | These decide which driver is stopped, resumed or started when. A thaw's rules are in thaw.stet, and its code is in turn.stet. |
| src/processes.stet | This carries out each of those requests, and keeps to the time limits. |
| src/lives.stet, src/attempt.stet | These follow a driver and a try from their start until they have gone. |
| src/process_tree.stet, src/process_group.stet | These send the signals. |
| src/death.stet, src/proc.stet | These judge whether a process is dead, and read /proc. |
| src/events.stet, src/log_writer.stet, src/replay.stet | These write the log and replay it. |
| src/kernel.tests, test/ | These are the model of the kernel, and the scripts that use real processes. |
