# Notes

## Rules that always hold
These hold within the limits that README.md lists.
1. No provider is stopped while any of its consumers is still running.
2. No consumer is resumed before all of its providers. Neither a thaw nor the beginning of a run starts or resumes one on a provider that was killed before its turn, that died during a wait, or that has a ready command and hasn't passed it since last being started.
3. If a driver doesn't stop in time, exactly the drivers that this freeze had frozen are resumed, newest first, and the rest are left as they were.
4. When I'm told that the rig is frozen, nothing in it is running. When I get any reply, nothing that a ready command started is.
5. A dependency file with a cycle or an unknown driver is rejected before anything is started or signaled.
6. Every action and its result is in the log, in the order that they happened. Whenever the freezer ends a driver, the log shows that it did. If the log's lines are going nowhere, I'm told.
7. Nothing that the rig didn't start is killed.
8. `thaw DRIVER` never starts, resumes, stops or ends any other driver.
9. A driver that's alive is never taken for dead.

## Other rules
### The dependency file, and starting
- A name is one word of at most 1,000 bytes. A repeated name, an unknown field, or a `ready` or `ready_within` that's null rejects the file.
- A driver's command runs with no shell and no input, in the freezer's working folder.
- If a driver can't be started when the run begins, or doesn't get ready, those already started are ended.

### Freezing
- A driver gets no warning, and can't finish a request first.
- The driver that timed out gets one SIGCONT, to take its stop back, before the others are resumed. A rollback starts nothing, and resumes all that it froze, even if a provider has exited.
- A freeze looks again at each driver that's frozen or down, both before it begins and once all have stopped. It fails if one keeps running for `--timeout`, or has been killed and takes that long to go. Drivers that an earlier freeze froze then stay as they are, until a `thaw`.
- A second `freeze` signals nothing, and nor does a `thaw` of a rig that's all running.
- If a driver can't be signaled, or /proc can't be read or hides it, the freeze fails and is undone, as after a timeout.

### Thawing
- `thaw DRIVER` looks at each of the driver's own providers first, and no further. One that has been killed is logged as `found_dead`, and is down from then on. A refusal names the first in the start order that's frozen or down. A driver that's already running is never refused.
- After a wait, a provider is looked at again at the turn of the first consumer that has to be started or resumed, so a death between the two holds that back too. If the wait was for the consumer's own old processes, its `starting` is followed by `start_failed`.

### Ready commands
- The first try comes as soon as the driver has started, and the pause between tries is about 20 ms. A try that's killed by a signal, or whose watcher is, has failed like any other.
- A try is ended by SIGKILL, with no warning. The freezer waits for its process group to go, however long that takes.
- A pass doesn't count if /proc can't show that the driver is alive. If a driver is dead and out of time as well, the reply says that it exited.
- A driver that doesn't get ready is ended even if its consumers are running, as they are when a thaw restarts one that crashed. They're left alone.
- A signal that cuts a wait short is logged as `not_ready`, and the reply, `failed: bus wasn't ready when a signal came`, only goes to the log. That driver is ended with the rest, after its consumers. If the signal came earlier in the thaw, the driver is still started, but isn't tried.
- If the last try had to be killed, `not_ready` also says how the one before it ended.

### Deaths
- A driver's exit leaves its consumers alone, and doesn't fail a freeze. Only a thaw starts it again, whether or not the rig is frozen.
- A driver is dead from when it's killed, its watcher is sent SIGKILL, or it begins to exit. A thaw or a rollback that reaches it then logs `found_dead` or its exit, and never `resumed`. A thaw waits for the driver's own process to go, however long that takes.
- A stopped driver that's killed by anything but SIGKILL can't exit until it's sent SIGCONT. It gets that at its turn in a thaw or a rollback, or from a freeze that finds part of it running, and its exit is logged with the signal that it was sent. Until it has been found dead, `status` and `swap` go by the state that it had. If it outlives the SIGCONT, as when another signal's handler blocks the fatal one, the thaw logs `ending` and ends it.
- A driver that waits for a signal with sigwait counts as blocking it. To tell, a thaw gives a running one up to a second to act on a signal that's pending.
- After an exit by a signal, which is how a killed watcher looks too, the driver's group is sent SIGURG to see whether anything is left in it. What's left is killed, unless the group's id has been given to a later process or to another session. The exit is logged once that has gone, and until then `status` lists the driver's pid. A freeze waits `--timeout` for it and then fails, while a thaw, a swap and the end of the run wait as long as it takes. A zombie has gone, and a group that the freezer isn't allowed to signal isn't waited for.
- A driver that has used the terminal is killed without running again, and with no `ending` in the log. So is one that uses it while it's being ended.
- Resuming and killing still work without /proc, as when the freezer has no file descriptor free. But a provider whose exit hasn't been reported yet may then be taken for running, and a killed watcher's group is killed with no check of its id, and waited for until its zombies are reaped. If the kernel refuses SIGCONT itself, the freezer exits with 101, which kills the drivers.

### Ending a run
- Commands run one at a time, and a signal waits for the current one to finish, unless that's waiting for a driver to be ready. A second Ctrl-C kills the freezer at once, and killing the freezer kills its drivers.
- At the end, a running driver gets SIGTERM, and SIGKILL after `--timeout`. A frozen one is killed without running again.

### The log
- Only one rig can use a log at a time. Lines are written as things happen but aren't synced, so a power cut can lose the last ones.
- The log keeps the first 1,000 bytes of a command or a reply, so it cuts the status of a large rig.
- If a line can't be written, it goes to standard error and the command carries on, so that the rig isn't left half frozen. A log counts as removed when its file's last name goes, so another hard link keeps it going.
- A replay reports a consumer that's started or resumed while its provider is down, except in a rollback, or if the provider was running until some time in that same command. That last excuse doesn't hold for a provider with no `ready` since its `awaiting`. A consumer that's `starting` counts as running when its provider is stopped.
