# Notes

## Open questions
- **Does the driver that timed out count as "untouched"?** Its SIGSTOP is still pending, and would stop it later under running consumers. So that one driver gets a SIGCONT, which takes the request back, before the others are resumed. Drivers that the freeze hadn't reached get no signal.
- **Who confirms a stop?** The kernel does, and the signal is SIGSTOP. With a signal that a driver can catch, a slow one could stop itself after the rollback, and break the first rule. The cost is that a driver gets no warning, and can't finish a request first.
- **What if a provider has exited?** It can't be resumed, so a thaw starts it again before its consumers. A rollback starts nothing, and resumes what it froze even if a provider has exited.

## Rules that always hold
1. No provider is stopped while any of its consumers is still running.
2. No consumer is resumed before all of its providers.
3. If a driver doesn't stop in time, exactly the drivers that this freeze had frozen are resumed, newest first, and the rest are left as they were.
4. When I'm told that the rig is frozen, nothing in it is running.
5. A dependency file with a cycle or an unknown driver is rejected before anything is started or signaled.
6. Every action and its result is in the log, in the order that they happened.

## Other rules
- A name is one word of at most 1,000 bytes, which is where the log would cut it. A repeated name or an unknown field rejects the file.
- A driver's command runs with no shell and no input, in the freezer's working folder.
- A driver counts as started once its program has been launched. Nothing waits for it to be ready, so its consumers go on even if it then crashes.
- If a driver can't be started when the run begins, those already started are ended.
- When a driver's own process exits, whatever it started is killed. The exit is logged, its consumers are left alone, and it doesn't fail a freeze. Only `thaw` starts it again, whether or not the rig is frozen.
- A second `freeze` signals nothing, and nor does a `thaw` of a rig that's all running.
- A freeze looks at each frozen driver again, both before it begins and once all have stopped. It fails if one is running, and still is after `--timeout`, as is one that has been killed and takes that long to go. Drivers that an earlier freeze froze then stay as they are, until a `thaw`.
- Apart from that, stops and resumes that someone else sends aren't tracked.
- Each driver runs below a watcher process named stet-exec. If someone kills that, the driver's own process dies, but what it started runs on, and no freeze reaches it.
- Commands run one at a time, and a signal waits for the current one to finish. A second Ctrl-C kills the freezer at once, and killing the freezer kills its drivers.
- At the end, a running driver gets SIGTERM, and SIGKILL after `--timeout`. A frozen one is killed without running again.
- If a driver can't be signaled, or /proc can't be read, the freeze fails and is undone, as after a timeout. Resuming and killing still work without /proc, as when the freezer has no file descriptor free. If the kernel refuses SIGCONT itself, the freezer exits with 101, which kills the drivers.
- A replay reports a consumer that's started or resumed while its provider is down, except in a rollback, or if the provider was running until some time in that same command.
- Only one rig can use a log at a time. Lines are written as things happen but aren't synced, so a power cut can lose the last ones.
- If a log line can't be written, it goes to standard error and the command carries on, so that the rig isn't left half frozen.
