# Notes

## Open questions
- **Does the driver that timed out count as "untouched"?** Its SIGSTOP is still pending, and would stop it later under running consumers. So that one driver gets a SIGCONT, which takes the request back, before the others are resumed. Drivers that the freeze hadn't reached get no signal.
- **Who confirms a stop?** The kernel does, and the signal is SIGSTOP. With a signal that a driver can catch, a slow one could stop itself after the rollback, and break the first rule. The cost is that a driver gets no warning, and can't finish a request first.
- **What if a provider has exited?** It can't be resumed, so a thaw starts it again before its consumers. A rollback starts nothing, and resumes what it froze even if a provider has exited.

## Rules that always hold
1. No provider is stopped while any of its consumers is still running.
2. No consumer is resumed before all of its providers.
3. If a driver doesn't stop in time, exactly the drivers that this freeze had frozen are resumed, newest first, and the rest are left as they were.
4. When I'm told that the rig is frozen, nothing in it is running.
5. A dependency file with a cycle or an unknown driver is rejected before anything is started or signaled.
6. Every action and its result is in the log, in the order that they happened.
