// Judges whether a process is dead. A dead one may take any time to go, and accepts signals
// meanwhile, so there are two signs to look for:
// - It's already on its way out, which `is_exiting_or_gone` finds.
// - It has a fatal signal that it hasn't acted on, as when it's stopped, which
//   `confirm_fatal_signal` finds.
import tasks
import ./proc { ProcessId, live_stat, threads_of }

// Returns true if the process has been sent SIGKILL, has begun to exit or has gone.
pub fn is_exiting_or_gone(process: ProcessId) -> Bool {
  if proc.status_of(process.pid)?.has_pending_kill == true { return true }

  // SIGKILL doesn't show there if it was sent to one thread, or once an exit had begun.
  stat = live_stat(process) else return true
  stat.is_exiting and has_no_surviving_thread(process)
}

// The first thread may exit alone, or be killed by another's exec, so every thread is asked.
fn has_no_surviving_thread(process: ProcessId) -> Bool {
  claim if succeeds { proc.has_read_without_error() }

  pid = process.pid
  loop {
    threads = threads_of(pid) else []
    for thread in threads {
      if proc.thread_stat_of(pid, thread)?.is_exiting == false { return false }
    }

    // One of them may have taken the first's place since, or started another before it went. So the
    // first is read again, and the threads that it counts have to be just those that were read.
    stat = live_stat(process) else return true
    if not stat.is_exiting { return false }
    if Set.of(threads).size == stat.thread_count and threads_of(pid) == threads { return true }
  }
}

// How long a thread that's awake gets to act on a signal.
const signal_patience = 1s

// Returns true if the process has been sent a signal that will end it as soon as it can run. It may
// wait for `signal_patience` to find that out, but only if /proc shows such a signal.
pub fn confirm_fatal_signal(process: ProcessId) -> Bool {
  deadline = Clock.monotonic() + signal_patience
  loop {
    exposed = proc.statuses_of(process.pid).filter(thread => thread.shows_fatal_signal)
    if exposed.is_empty() { return false }

    // An exec sends SIGKILL to the process's other threads, so one thread's own proves nothing.
    if exposed.any(thread => thread.is_held and not thread.has_own_kill) { return true }
    if is_exiting_or_gone(process) { return true }

    // See what happens next. A thread in sigwait shows no block on the signals that it waits for,
    // and one that has just taken a SIGKILL shows no sign of it for a moment.
    if Clock.monotonic() >= deadline or tasks.sleep(1ms) is not :woke { return false }
  }
}
