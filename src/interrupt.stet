// Catches SIGINT, SIGTERM and SIGHUP. `sockets.until_signal` would cancel the session too, but a
// command is shielded from that, and a wait inside one has to be able to ask whether one has come.
import sockets
import tasks
import unix

// There's no level if the signals couldn't be caught. They then end the program as usual.
pub data Interrupt { level: Int? }

// Does `work`, and cancels it when a signal comes. Returns its result, and the signal if one came.
pub fn until_signal<R>(work: fn(Interrupt) -> R) -> (R, unix.SignalKind?) {
  :held(level, _) = Signals.catch([:int, :term, :hup], mutes: false, ms: forever.ms())
    else return (work(Interrupt { level: none }), none)

  outcome = tasks.cancel_when(
    () => work(Interrupt { level }),
    () => while Signals.received(level, forever.ms()) is :quiet {},
  )

  (outcome, Signals.release(level, failed: false))
}

// This is true as soon as a signal has been sent, which may be a little before the cancel.
pub fn Interrupt.has_come(self) -> Bool {
  @level is some(level) and Signals.received(level, 0) is :ok(_)
}

// If a signal has come, waits for its cancel, so that nothing new is begun meanwhile.
pub fn Interrupt.catch_up(self) {
  if @has_come() { _ = tasks.sleep(forever) }
}
