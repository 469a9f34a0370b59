# Notes

## Open questions
- **Should a thaw wait for a new build to be ready?** A driver counts as started once its program has been launched. If it crashes at once, its consumers are resumed anyway, and the reply is `ok: running`. To wait, drivers would need a way to say that they're ready.
- **What if a watcher is killed in the instant that its driver starts?** If that's before it has told the freezer the driver's pid, the start fails, and the freezer never learns which group to kill. A helper that the driver had already started then runs on, which breaks rule 4. It has only been seen with a driver whose first act was to kill its own watcher. A control group for each driver would close the gap, but takes privileges.

## Rules that always hold
1. No provider is stopped while any of its consumers is still running.
2. No consumer is resumed before all of its providers, and a thaw never resumes one on a provider that was killed before its turn.
3. If a driver doesn't stop in time, exactly the drivers that this freeze had frozen are resumed, newest first, and the rest are left as they were.
4. When I'm told that the rig is frozen, nothing in it is running, apart from a process that had left the group of a driver whose watcher was killed.
5. A dependency file with a cycle or an unknown driver is rejected before anything is started or signaled.
6. Every action and its result is in the log, in the order that they happened. If the log's lines are going nowhere, I'm told.
7. Nothing that the rig didn't start is killed.

## Other rules
- A name is one word of at most 1,000 bytes, which is where the log would cut it. A repeated name or an unknown field rejects the file.
- A driver's command runs with no shell and no input, in the freezer's working folder.
- If a driver can't be started when the run begins, those already started are ended.
- The signal is SIGSTOP, and the kernel confirms it. So a driver gets no warning, and can't finish a request first.
- The driver that timed out gets one SIGCONT, to take its stop back, before the others are resumed. Drivers that the freeze hadn't reached get no signal.
- A thaw starts an exited provider. A rollback starts nothing, and resumes all that it froze, even if a provider has exited.
- A thaw or a rollback also resumes a process that someone else had stopped. A driver that's stopped after a thaw still counts as running, and only another freeze and thaw resumes it.
- `script` and debuggers needn't work as wrappers. `script` stops itself after each thaw, and `gdb -batch` quits. With `strace -p` attached, a driver can finish one more system call after it counts as stopped.
- The limit on descriptors is as README.md gives it.
- When a driver's own process exits, whatever it started is killed. The exit is logged, its consumers are left alone, and it doesn't fail a freeze. Only `thaw` starts it again, whether or not the rig is frozen.
- A driver is dead from when it or its watcher is sent SIGKILL, or it begins to exit. A thaw or a rollback that reaches it then logs `found_dead` or its exit, and never `resumed`. A thaw waits for the old processes with no limit. One that dies after its turn stays down until the next thaw.
- After a watcher is killed, what's left in the driver's process group is killed, and the exit is logged once that has gone. Until then `status` lists the driver's pid. A freeze waits `--timeout` for it and then fails, while a swap and the end of the run wait with no limit. A zombie has gone, and a group that the freezer isn't allowed to signal isn't waited for.
- After an exit by a signal, the driver's group is sent SIGURG, to see whether anything is left in it. It's spared if its id has been given to a later process, or to another session.
- A second `freeze` signals nothing, and nor does a `thaw` of a rig that's all running.
- A freeze looks again at each driver that's frozen or down, both before it begins and once all have stopped. It fails if one keeps running for `--timeout`, or has been killed and takes that long to go. Drivers that an earlier freeze froze then stay as they are, until a `thaw`.
- Commands run one at a time, and a signal waits for the current one to finish. A second Ctrl-C kills the freezer at once, and killing the freezer kills its drivers.
- At the end, a running driver gets SIGTERM, and SIGKILL after `--timeout`. A frozen one is killed without running again.
- If a driver can't be signaled, or /proc can't be read, the freeze fails and is undone, as after a timeout. Resuming and killing still work without /proc, as when the freezer has no file descriptor free. But a provider whose exit hasn't been reported yet may then be taken for running, and a killed watcher's group is killed with no check of its id, and waited for until its zombies are reaped. If the kernel refuses SIGCONT itself, the freezer exits with 101, which kills the drivers.
- A replay reports a consumer that's started or resumed while its provider is down, except in a rollback, or if the provider was running until some time in that same command.
- Only one rig can use a log at a time. Lines are written as things happen but aren't synced, so a power cut can lose the last ones.
- The log keeps the first 1,000 bytes of a command or a reply, so it cuts the status of a large rig.
- If a log line can't be written, it goes to standard error and the command carries on, so that the rig isn't left half frozen. A log counts as removed when its file's last name goes, so another hard link keeps it going.
