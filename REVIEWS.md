# Reviews

## 2027-01-07, at c011748
This found one bug. All of it was tried on the program that `stet build` makes.

### Bug: a driver counts as gone while its old helper is still there
If a killed helper takes more than about a second to go, the freezer stops waiting for it, and starts the driver again beside it.

**Input.** bus holds a lock through a helper, and exits with 1 once the file `die` appears:

    {"drivers": [
      {"name": "bus", "run": ["sh", "-c", "flock -n lock true || exit 7; flock -F lock sleep 99 & echo $! >h; until rm die; do sleep .1; done 2>&-; exit 1"]},
      {"name": "disk", "run": ["sleep", "600"], "needs": ["bus"]}
    ]}

Inside test/harness.py's `with slow_to_go(PID)`, for the pid in `h`, create `die`, wait 0.3 s, and send `thaw bus` and then `status`.

**The right answer** is no reply until the helper has gone, and then a bus that runs. README.md says that a thaw starts a driver "once its old processes have gone", and NOTES.md that it "waits for the old processes with no limit". No watcher is killed here, so the two stated limits don't apply. The program does wait if this bus is sent SIGKILL and doesn't exit by itself.

**What it did,** 5 times in 5: it started bus a second after the exit, and replied `ok: bus is running`. The new bus found the lock held and died, so `status` gave `bus down, disk running`. The replay found no problem. The only sign was on standard error: `Exec: some processes in a child's tree didn't exit in time after they were killed.` It needs no tracer: a helper that had mapped one 1 GiB file 200 times took 2.2 s to go, with the same result. One with 12 GiB of plain memory went in time.

These went wrong too, with a helper held in the same way:
- After that exit, a plain `thaw` did the same. A `freeze` replied `ok: frozen` within a second, though NOTES.md has it wait `--timeout` and then fail.
- With `setsid` before the helper's `flock`, and no exit, `freeze`, `swap bus` and `thaw` all replied `ok`. The swap took 6 s. The new bus died on the lock, and disk was resumed.
- With a bus that exits with 0 on SIGTERM, `quit` replied `ok: ended` after 6 s, with the helper still there.
- A try's `setsid` helper was given up on after about 1 s, where NOTES.md says 10 s.

### Gaps for the owner to decide
README.md or NOTES.md allows each of these, and some were settled in a ticket. Each was seen, and could hurt.
1. **A provider that dies after its turn isn't looked at again.** disk needs bus and net. bus was killed while a `thaw` waited for net to be ready. The log has `exited bus`, and 0.7 s later `resumed disk` and `ok: running`. `thaw disk` likewise starts disk if bus dies while disk's old processes are going. A replay passes both. Should the thaw fail there?
2. **`thaw fs` succeeds with bus dead,** if disk, which is between them, still runs. This is NOTES.md's open question.
3. **A driver that someone else has stopped counts as running.** After SIGSTOP to a thawed bus, `thaw bus` said that it was running, and `thaw disk` and `thaw` resumed its consumers while it stayed stopped. A freeze and a thaw also undo such a pause.
4. **Only `freeze` notices that a frozen driver was woken.** After SIGCONT to disk, `status` called it frozen, and `swap bus` killed its provider while it ran.
5. **With no ready command, a build that crashes at once gets `ok: bus is running`.** A `thaw` then resumes its consumers and says `ok: running`, with bus down.
6. **A replay of a log that was emptied during the run checks no order, and doesn't say so.** With the stops put in the wrong order by hand, it found no problem and exited with 0.
7. **A killed watcher lets helpers run.** One under `timeout` kept writing after `ok: frozen` and outlived `quit`. In a frozen rig, one in the group that handles SIGHUP ran briefly before it was killed.
8. **A provider that doesn't get ready is ended while its consumers run,** when a thaw restarts it after a crash.
9. **A driver under `strace -f` sometimes can't be frozen.** With a shell loop that runs `sleep`, 2 freezes in 130 timed out and were undone. README.md only warns of `script` and `gdb`.
10. **A rig that's too large for `ulimit -Hn` starts with no warning, and can't be frozen.** With 1,024, that began at 338 drivers.

### What else was tried, and held
- 10,000 random commands on 250 random rigs, with killed drivers and watchers and failing ready commands, against a separate model, /proc and the replay. The one difference was harmless: a frozen provider that has only just been killed is still called frozen in a refusal.
- A rollback of a partly thawed rig, and SIGTERM in the middle of one. Ctrl-C, Ctrl-Z and a hangup at a terminal. Killing the freezer while it's frozen. 3,000 thaws that race with exits.
- Drivers with 2,000 threads or children, constant forks, orphans, an exited main thread, or helpers that ignore SIGTERM, and drivers under `timeout`, `setsid`, `flock` and `bash -m`.
- Cycles, repeated keys, cut files, odd and 1,000-byte names, tiny and huge times, and CR LF, invalid bytes and a 5 MB line as commands.
- A log that's full, damaged, shared with standard error or replayed into itself. Closed streams, slow readers, and replacing the freezer or a linked build during a run.
- Rigs of 3,000 drivers, and one with 250,000 dependencies. No command took over 6 s.
