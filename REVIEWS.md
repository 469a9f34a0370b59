# Reviews

## 2027-01-07, at c011748
This found one bug. All of it was tried on the program that `stet build` makes.

### Bug: a driver counts as gone while its old helper is still there
If a killed helper takes more than about a second to go, the freezer stops waiting for it, and starts the driver again beside it.

**Input.** bus holds a lock through a helper, and exits with 1 once the file `die` appears:

    {"drivers": [
      {"name": "bus", "run": ["sh", "-c", "flock -n lock true || exit 7; flock -F lock sleep 99 & echo $! >h; until rm die; do sleep .1; done 2>&-; exit 1"]},
      {"name": "disk", "run": ["sleep", "600"], "needs": ["bus"]}
    ]}

Inside test/harness.py's `with slow_to_go(PID)`, for the pid in `h`, create `die`, wait 0.3 s, and send `thaw bus` and then `status`.

**The right answer** is no reply until the helper has gone, and then a bus that runs. README.md says that a thaw starts a driver "once its old processes have gone", and NOTES.md that it "waits for the old processes with no limit". No watcher is killed here, so the two stated limits don't apply. The program does wait if this bus is sent SIGKILL and doesn't exit by itself.

**What it did,** 5 times in 5: it started bus a second after the exit, and replied `ok: bus is running`. The new bus found the lock held and died, so `status` gave `bus down, disk running`. The replay found no problem. The only sign was on standard error: `Exec: some processes in a child's tree didn't exit in time after they were killed.` It needs no tracer: a helper that had mapped one 1 GiB file 200 times took 2.2 s to go, with the same result. One with 12 GiB of plain memory went in time.

These went wrong too, with a helper held in the same way:
- After that exit, a plain `thaw` did the same. A `freeze` replied `ok: frozen` within a second, though NOTES.md has it wait `--timeout` and then fail.
- With `setsid` before the helper's `flock`, and no exit, `freeze`, `swap bus` and `thaw` all replied `ok`. The swap took 6 s. The new bus died on the lock, and disk was resumed.
- With a bus that exits with 0 on SIGTERM, `quit` replied `ok: ended` after 6 s, with the helper still there.
- A try's `setsid` helper was given up on after about 1 s, where NOTES.md says 10 s.

### Gaps for the owner to decide
README.md or NOTES.md allows each of these, and some were settled in a ticket. Each was seen, and could hurt.
1. **A provider that dies after its turn isn't looked at again.** disk needs bus and net. bus was killed while a `thaw` waited for net to be ready. The log has `exited bus`, and 0.7 s later `resumed disk` and `ok: running`. `thaw disk` likewise starts disk if bus dies while disk's old processes are going. A replay passes both. Should the thaw fail there?
2. **`thaw fs` succeeds with bus dead,** if disk, which is between them, still runs. This is NOTES.md's open question.
3. **A driver that someone else has stopped counts as running.** After SIGSTOP to a thawed bus, `thaw bus` said that it was running, and `thaw disk` and `thaw` resumed its consumers while it stayed stopped. A freeze and a thaw also undo such a pause.
4. **Only `freeze` notices that a frozen driver was woken.** After SIGCONT to disk, `status` called it frozen, and `swap bus` killed its provider while it ran.
5. **With no ready command, a build that crashes at once gets `ok: bus is running`.** A `thaw` then resumes its consumers and says `ok: running`, with bus down.
6. **A replay of a log that was emptied during the run checks no order, and doesn't say so.** With the stops put in the wrong order by hand, it found no problem and exited with 0.
7. **A killed watcher lets helpers run.** One under `timeout` kept writing after `ok: frozen` and outlived `quit`. In a frozen rig, one in the group that handles SIGHUP ran briefly before it was killed.
8. **A provider that doesn't get ready is ended while its consumers run,** when a thaw restarts it after a crash.
9. **A driver under `strace -f` sometimes can't be frozen.** With a shell loop that runs `sleep`, 2 freezes in 130 timed out and were undone. README.md only warns of `script` and `gdb`.
10. **A rig that's too large for `ulimit -Hn` starts with no warning, and can't be frozen.** With 1,024, that began at 338 drivers.

### What else was tried, and held
- 10,000 random commands on 250 random rigs, with killed drivers and watchers and failing ready commands, against a separate model, /proc and the replay. The one difference was harmless: a frozen provider that has only just been killed is still called frozen in a refusal.
- A rollback of a partly thawed rig, and SIGTERM in the middle of one. Ctrl-C, Ctrl-Z and a hangup at a terminal. Killing the freezer while it's frozen. 3,000 thaws that race with exits.
- Drivers with 2,000 threads or children, constant forks, orphans, an exited main thread, or helpers that ignore SIGTERM, and drivers under `timeout`, `setsid`, `flock` and `bash -m`.
- Cycles, repeated keys, cut files, odd and 1,000-byte names, tiny and huge times, and CR LF, invalid bytes and a 5 MB line as commands.
- A log that's full, damaged, shared with standard error or replayed into itself. Closed streams, slow readers, and replacing the freezer or a linked build during a run.
- Rigs of 3,000 drivers, and one with 250,000 dependencies. No command took over 6 s.

## 2027-01-07, at dccfc91
This looked where the review above didn't, and found five more bugs, which are worst first. All were seen on the program that `stet build` makes. The code hasn't changed, so the bug and the gaps above still stand.

### Bug 1: the freezer ends a driver that touches the terminal, and doesn't log that it did
**Input.** At a terminal, with standard error left there, run this rig, wait a second, and send `status`:

    {"drivers": [
      {"name": "bus", "run": ["sh", "-c", "stty sane <&2; sleep 600"]},
      {"name": "disk", "run": ["sleep", "600"], "needs": ["bus"]}
    ]}

**The right answer** is that bus is still there, whether it runs or the terminal has paused it. The documents only have the freezer end a driver in a swap, after a failed wait, or at the end of a run. NOTES.md has a driver that's stopped count as running, and its rule 6 has every action in the log.

**What it did.** It replied `ok: running`, and ended bus with no command given, while disk ran on. `status` gave `bus down, disk running`. The log has `exited bus (signal 15)` with no `ending`, as if a stranger had killed it, and the replay finds no problem. Standard error has a line that names no driver, and whose advice an operator can't follow: `Exec: the terminal stopped a child that used it from the background, in its own process group. To keep the child in the foreground, use group: :inherit. (said once an hour)`

These were ended in the same way:
- After `stty tostop`, a driver that only prints: `echo hi; sleep 600`. README.md lets drivers print.
- One that calls `tcsetattr` on its output, and one that reads /dev/tty, as a password prompt does.
- With no controlling terminal, one that's sent SIGTTOU or SIGTTIN. One that's sent SIGTSTP is left alone.

### Bug 2: a freeze can kill a healthy driver that's calling exec from a second thread
**Input.** This driver runs itself again for ever, to make the moment easy to hit. Build it by `go build -o again again.go`:

    package main
    import ("os"; "runtime"; "syscall")
    func init() { runtime.LockOSThread() }
    func main() { go func() { syscall.Exec(os.Args[0], os.Args, os.Environ()) }(); select {} }

Run a rig of eight unrelated drivers with `"run": ["./again"]`, and send `freeze` and `thaw` in turn for a minute.

**The right answer** is that each freeze stops all eight, or fails and is undone, and that no pid changes. None of them exits, and nobody else signals them.

**What it did.** In 3,310 freezes, it killed a driver 7 times, and replied `ok: frozen` each time. The log has `stopping`, `exited` with signal 9 or 15, and `found_dead`, with no `ending`. strace shows the freezer sending the SIGKILL. The next thaw starts a new process, so the driver's state is lost while every reply is ok.

It's rare, but it doesn't need the loop. A Go launcher that execs `sleep` just once was killed 8 times in 33,277 rounds of `swap`, `thaw` and, within 2 ms, `freeze`. Loops in C and Python were killed too. The C loop with the exec in its only thread never was, in 3,935 freezes of eight.

### Bug 3: a thaw can take such a driver for dead, and then never replies
**Input.** The rig of bug 2, with no freeze. Send `thaw` again and again.

**The right answer** is `ok: running` each time. NOTES.md says that a thaw of a rig that's all running signals nothing, and that a driver is only dead once it's sent SIGKILL or begins to exit.

**What it did,** in 5 runs of 5, after 29,000 to 110,000 thaws (under two minutes): it logged `found_dead` and `starting` for a driver that went on running, and gave no reply. SIGTERM didn't end the freezer either. It only went on once I had killed that driver by hand.

### Bug 4: log lines are overwritten with no warning when the log is also the file of standard error or output
**Input.** With one driver, whose `run` is `["sh", "-c", "sleep .2; seq 300; sleep 9"]`, and with the last redirection made by hand or by a CI job:

    (echo freeze; echo thaw; sleep 1) | freezer run rig.json --log /dev/stderr 2>all.txt

**The right answer** is that all 15 lines are kept, or that the log is refused, as the dependency file is, or that the exit code is 3. Rule 6 says that I'm told if the log's lines are going nowhere.

**What it did,** 3 times in 3: the driver's output overwrote the first 12 lines, with all of the freeze and the thaw. There was no warning, and the exit code was 0. Only a later replay shows the damage. `--log log 2>log` does the same, and with `--log /dev/stdout >log` the replies overwrite the log. With `2>>log` no line was lost. The review above lists a log that's shared with standard error as having held, which isn't so with `2>`.

### Bug 5: a log that's emptied during a command can come back at its old size, full of NULs
**Input.** Keep sending `freeze` and `thaw` to a chain of 20 drivers, and truncate the log to 0 bytes meanwhile, as logrotate's `copytruncate` does.

**The right answer** is a log of whole lines. README.md says that one that's emptied goes on.

**What it did,** after 17 truncations in 2,000: the file began with NULs, about as many as it had had bytes, with the next line joined to them. The run exited with 0. A replay said `problem at line 1: it can't be read`, and exited with 1.

### More gaps for the owner to decide
README.md or NOTES.md allows each of these. Each was seen, and could hurt.

11. **A frozen provider that's killed by anything but SIGKILL counts as alive.** After `freeze` and a plain `kill` of bus, `thaw` resumed bus, which died at once, and then resumed disk and said `ok: running`. SIGSEGV and SIGABRT did the same, and `thaw bus` said `ok: bus is running`. NOTES.md only counts SIGKILL, but its rule 2 and README.md just say "killed".
12. **So does one whose real program was killed below a wrapper.** bus was `timeout 900 sleep 600`, and its `sleep` was sent SIGKILL while frozen. The thaw went as in gap 11. A ready command doesn't help in either, since bus is only resumed.
13. **Below a wrapper, a driver gets at most 60 s to exit, whatever `--timeout` is.** With `--timeout 120s`, one that takes 70 s to save its state on SIGTERM did so when it was run directly. Under `sh -c './bus; true'` it was killed at 60 s, with no warning, and `quit` said `ok: ended`.
14. **A new run doesn't wait for the drivers of a freezer that was killed.** In 100 restarts straight after SIGKILL, with the same log, the new bus died twice on the old one's lock. The first reply was `ok: running` each time.

### What else was tried, and held
- 80,000 freezes and thaws and 8,000 swaps with a ready command, with no growth in memory, descriptors or time.
- Every exit code and fatal signal in the log, and drivers that send their watcher each signal but SIGKILL and SIGSTOP.
- The freezer under `timeout` with five signals, under `nohup`, with SIGCHLD ignored or signals blocked, and sent one signal twice in quick succession.
- A graceful `quit` of drivers under `sh`, `timeout`, `setsid -w` and `flock`, and a freeze of one under valgrind. A swap, a thaw and a `quit` kept waiting when the driver's own process took 30 s to go.
- Standard error as a file, a pipe, a socket and a terminal. Commands from a file, a socket and a non-blocking pipe, and split across writes.
- A log that's a FIFO, a folder, a link, or a hard link to the dependency file, and a dependency file from a pipe.
- Commands that are empty, hold a NUL, have no `#!` or have 100,000 arguments. Names that look like commands, JSON or secrets, a repeated need, and a rig of no drivers.
