# Notes

## Open questions
- **Does the driver that timed out count as "untouched"?** Its SIGSTOP is still pending, and would stop it later under running consumers. So that one driver gets a SIGCONT, which takes the request back, before the others are resumed. Drivers that the freeze hadn't reached get no signal.
- **Who confirms a stop?** The kernel does, and the signal is SIGSTOP. With a signal that a driver can catch, a slow one could stop itself after the rollback, and break the first rule. The cost is that a driver gets no warning, and can't finish a request first.
- **What if a provider has exited?** It can't be resumed, so a thaw starts it again before its consumers. A rollback starts nothing, and resumes what it froze even if a provider has exited.
- **Should a thaw wait for a new build to be ready?** A driver counts as started once its program has been launched. If it crashes at once, its consumers are resumed anyway, and the reply is `ok: running`. To wait, drivers would need a way to say that they're ready.
- **What if someone kills a watcher?** Each driver runs below a process named stet-exec. After a SIGKILL to that, the driver's own process dies, but what it started runs on, even after `ok: frozen` and `quit`, which breaks rule 4. The freezer could adopt and kill such processes, but can't tell them from the orphans of a helper that its shell left it, as with `2> >(helper)`. A control group for each driver would close the gap, but takes privileges.
- **Should a stop that someone else sent be kept?** It isn't tracked. A thaw or a rollback also resumes a process that was already stopped when the freeze reached it, such as a driver that the operator had paused. A driver that's stopped after a thaw still counts as running, and only another freeze and thaw resumes it.
- **Do drivers have to work under `script` or a debugger?** `script` stops itself after each thaw, on learning that its child had stopped, and `gdb -batch` quits. With `strace -p` attached, a driver can finish one more system call after it counts as stopped. A control group's freezer wouldn't be noticed like this.
- **Should the log follow its name?** If it's removed or renamed during a run, lines go on to the old file, with no warning.

## Rules that always hold
1. No provider is stopped while any of its consumers is still running.
2. No consumer is resumed before all of its providers.
3. If a driver doesn't stop in time, exactly the drivers that this freeze had frozen are resumed, newest first, and the rest are left as they were.
4. When I'm told that the rig is frozen, nothing in it is running.
5. A dependency file with a cycle or an unknown driver is rejected before anything is started or signaled.
6. Every action and its result is in the log, in the order that they happened.

## Other rules
- A name is one word of at most 1,000 bytes, which is where the log would cut it. A repeated name or an unknown field rejects the file.
- A driver's command runs with no shell and no input, in the freezer's working folder.
- If a driver can't be started when the run begins, those already started are ended.
- When a driver's own process exits, whatever it started is killed. The exit is logged, its consumers are left alone, and it doesn't fail a freeze. Only `thaw` starts it again, whether or not the rig is frozen.
- A second `freeze` signals nothing, and nor does a `thaw` of a rig that's all running.
- A freeze looks at each frozen driver again, both before it begins and once all have stopped. It fails if one keeps running for `--timeout`. A killed driver that takes that long to go looks the same. Drivers that an earlier freeze froze then stay as they are, until a `thaw`.
- Commands run one at a time, and a signal waits for the current one to finish. A second Ctrl-C kills the freezer at once, and killing the freezer kills its drivers.
- At the end, a running driver gets SIGTERM, and SIGKILL after `--timeout`. A frozen one is killed without running again.
- If a driver can't be signaled, or /proc can't be read, the freeze fails and is undone, as after a timeout. Resuming and killing still work without /proc, as when the freezer has no file descriptor free. But a provider whose exit hasn't been reported yet may then be taken for running. If the kernel refuses SIGCONT itself, the freezer exits with 101, which kills the drivers.
- A replay reports a consumer that's started or resumed while its provider is down, except in a rollback, or if the provider was running until some time in that same command.
- Only one rig can use a log at a time. Lines are written as things happen but aren't synced, so a power cut can lose the last ones.
- The log keeps the first 1,000 bytes of a command or a reply, so it cuts the status of a large rig.
- If a log line can't be written, it goes to standard error and the command carries on, so that the rig isn't left half frozen.
