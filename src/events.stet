// What the log can say.
import json { Json }
import logging

// `message` repeats the case's name, because a log's wording has to be written in the source.
pub table Event | message: LogLine | level: logging.Level = :info {
  run_began     | "run_began"
  depends       | "depends"
  command       | "command"
  reply         | "reply"
  starting      | "starting"
  started       | "started"
  start_failed  | "start_failed"   | :error
  awaiting      | "awaiting"
  ready         | "ready"
  not_ready     | "not_ready"      | :error
  stopping      | "stopping"
  stopped       | "stopped"
  timed_out     | "timed_out"      | :error
  stop_failed   | "stop_failed"    | :error
  stop_canceled | "stop_canceled"
  found_running | "found_running"  | :error
  resuming      | "resuming"
  resumed       | "resumed"
  found_dead    | "found_dead"     | :warn
  ending        | "ending"
  exited        | "exited"
  run_ended     | "run_ended"
}

pub Event is Json

claim every event: Event { event.message == event.name }

// The detail of :depends is the name of one of the driver's providers.
pub fn log(event: Event, driver: Str? = none, detail: Str? = none) {
  var fields = List<(LogLine, LogLine)>()
  if driver is some(name) { fields.push(("driver", "{name}")) }
  if detail is some(text) { fields.push(("detail", "{text}")) }
  logging.log(event.level, event.message, fields)
}
