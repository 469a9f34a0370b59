import system { FakeLog }
import ./rig { Driver, Name }

// Plays the processes, and records each thing that's done to them.
shared type FakeDrivers {
  states: List<State> = [:down, :down, :down, :down],
  stuck: Set<Int> = Set(),       // These don't stop.
  unreported: Set<Int> = Set(),  // These have died, but their watchers have yet to say so.
  broken: Set<Int> = Set(),      // These don't start.
  unready: Set<Int> = Set(),     // These never pass their ready commands.
  unchecked: Set<Int> = Set(),   // These haven't passed one since they were last started.
  wakes: List<(Int, Int)> = [],  // As the first is asked to stop, it sends SIGCONT to the second.
  kills: List<(Int, Int)> = [],  // While the first is waited for, the second is killed.
  misled: Set<Int> = Set(),      // These were started or resumed while a provider was down.
  actions: List<Text> = [],
}

fn FakeDrivers.crash(edit self, driver: Int, is_reported: Bool) {
  if not is_reported and @states[driver] is not :down { @unreported.add(driver) }
  @states[driver] = :down
}

fn FakeDrivers.wait_for(edit self, driver: Int) {
  for (awaited, victim) in copy @kills {
    if awaited == driver and victim != driver { @crash(victim, is_reported: false) }
  }
}

fn FakeDrivers.run(edit self, driver: Int) {
  @states[driver] = :running
  for (consumer, provider) in dependencies {
    if consumer == driver and @states[provider] is :down { @misled.add(driver) }
  }
}

fn FakeDrivers.wake(edit self, driver: Int) {
  if @states[driver] is :frozen { @states[driver] = :running }
}

FakeDrivers is Drivers {
  fn let_die(edit self, driver: Size) -> Drivers.let_die {
    @wait_for(driver)
    @unreported.swap_remove(driver)
    :gone
  }

  fn start(edit self, driver: Size) -> Drivers.start {
    expect not @has_processes(driver)
    @actions.push("start {driver}")
    if @broken.has(driver) { return :failed("no such file") }
    @run(driver)
    @unchecked.add(driver)
    :started(100 + driver)
  }

  fn await_ready(edit self, driver: Size) -> Drivers.await_ready {
    @actions.push("await {driver}")
    @wait_for(driver)
    if @unready.has(driver) { return :not_ready(:too_slow, "the last try failed") }
    @unchecked.swap_remove(driver)
    :ready
  }

  fn stop(edit self, driver: Size) -> Drivers.stop {
    @actions.push("stop {driver}")
    if @states[driver] is :down { return :dead }
    if @stuck.has(driver) { return :too_slow }
    for (waker, woken) in copy @wakes {
      if waker == driver { @wake(woken) }
    }

    @states[driver] = :frozen
    :stopped
  }

  fn cancel_stop(edit self, driver: Size) -> Drivers.cancel_stop {
    @actions.push("cancel {driver}")
    :done
  }

  fn recheck(self, driver: Size) -> Drivers.recheck {
    if @states[driver] is :running { :running } else { :still }
  }

  fn resume(edit self, driver: Size) -> Drivers.resume {
    @actions.push("resume {driver}")
    if @states[driver] is :down { return :dead }
    @run(driver)
    :resumed
  }

  fn end(edit self, driver: Size) -> Drivers.end {
    @actions.push("end {driver}")
    @states[driver] = :down
    @unreported.swap_remove(driver)
    :ended
  }

  fn has_processes(self, driver: Size) -> Bool {
    @states[driver] is not :down or @unreported.has(driver)
  }

  fn probe(self, driver: Size) -> Drivers.probe {
    if @states[driver] is :down { :dead } else { :present }
  }
}

with Drivers = FakeDrivers {}, Log = FakeLog.new()

const bus = 0
const disk = 1
const net = 2
const fs = 3

// These are (consumer, provider).
const dependencies = [(disk, bus), (net, bus), (fs, disk), (fs, net)]

// The drivers in `awaited` have ready commands.
fn new_rig(awaited: [Position] = []) -> Freezer {
  var drivers: List<Driver> = [
    Driver { name: "bus", run: ["sim"] },
    Driver { name: "disk", run: ["sim"], needs: ["bus"] },
    Driver { name: "net", run: ["sim"], needs: ["bus"] },
    Driver { name: "fs", run: ["sim"], needs: ["disk", "net"] },
  ]
  for driver in awaited {
    drivers[driver] = Driver { ..drivers[driver], ready: ["ping"] }
  }

  Freezer.new(Rig.of(drivers))
}

fn running_rig() -> Freezer {
  var freezer = new_rig()
  expect freezer.thaw() is none
  expect new_actions() == "start 0, start 1, start 2, start 3"
  Log.lines.clear()
  freezer
}

fn frozen_rig(awaited: [Position] = []) -> Freezer {
  var freezer = new_rig(awaited)
  expect freezer.thaw() is none and freezer.freeze() is none
  skip_setup_actions()
  Log.lines.clear()
  freezer
}

// Returns what has been done since the last call.
fn new_actions() -> Text {
  actions = Drivers.actions.join(", ")
  Drivers.actions.clear()
  actions
}

// Leaves out of `new_actions` what was done to set a test up, which has to be something.
fn skip_setup_actions() {
  expect not Drivers.actions.is_empty()
  Drivers.actions.clear()
}

test "each consumer has stopped before its provider is stopped, and is resumed after it" {
  var freezer = running_rig()
  expect freezer.freeze() is none
  expect new_actions() == "stop 3, stop 2, stop 1, stop 0"
  expect before Drivers.stop(driver) {
    dependencies.all(((consumer, provider)) => {
      provider != driver or Drivers.stop(consumer) returned :stopped
    })
  }

  expect freezer.thaw() is none
  expect new_actions() == "resume 0, resume 1, resume 2, resume 3"
  expect before Drivers.resume(driver) {
    dependencies.all(((consumer, provider)) => {
      consumer != driver or Drivers.resume(provider) returned :resumed
    })
  }
}

test "a second freeze or thaw does nothing" {
  var freezer = running_rig()
  expect freezer.thaw() is none and new_actions() == ""
  expect freezer.freeze() is none and new_actions() == "stop 3, stop 2, stop 1, stop 0"
  expect freezer.freeze() is none and new_actions() == ""
}

test "a timeout resumes just what was frozen, newest first, and every step is logged" {
  var freezer = running_rig()
  Drivers.stuck.add(disk)
  expect freezer.freeze() == Obstacle { driver: disk, reason: "didn't stop in time" }
  expect new_actions() == "stop 3, stop 2, stop 1, cancel 1, resume 2, resume 3"
  expect freezer.states.all(state => state is :running)
  expect Log.lines == [
    `info: stopping driver="fs"`,
    `info: stopped driver="fs"`,
    `info: stopping driver="net"`,
    `info: stopped driver="net"`,
    `info: stopping driver="disk"`,
    `error: timed_out driver="disk"`,
    `info: stop_canceled driver="disk"`,
    `info: resuming driver="net"`,
    `info: resumed driver="net"`,
    `info: resuming driver="fs"`,
    `info: resumed driver="fs"`,
  ]
}

test "any stop that isn't confirmed is rolled back" {
  var freezer = running_rig()
  Drivers.stop.answer_next(:stopped)
  Drivers.stop.answer_next(each(:failed("denied"), :timed_out, :canceled, :malformed))
  expect freezer.freeze()?.driver == net
  expect new_actions() == "cancel 2, resume 3"
}

test "a freeze is rolled back if a driver can't be seen to have stayed stopped" {
  var freezer = running_rig()
  Drivers.recheck.answer_next(:still)
  Drivers.recheck.answer_next(each(:running, :failed("denied"), :timed_out, :canceled, :malformed))
  expect freezer.freeze()?.driver == disk
  expect new_actions() == "stop 3, stop 2, stop 1, stop 0, resume 0, resume 1, resume 2, resume 3"
}

test "a driver that has died doesn't hold up a freeze, and a rollback doesn't start it" {
  var freezer = running_rig()
  Drivers.states[net] = :down
  Drivers.stuck.add(bus)
  expect freezer.freeze()?.driver == bus
  expect new_actions() == "stop 3, stop 2, stop 1, stop 0, cancel 0, resume 1, resume 3"
}

test "a provider that died while frozen is started before its consumers are resumed" {
  var freezer = running_rig()
  expect freezer.freeze() is none
  skip_setup_actions()
  Drivers.states[disk] = :down
  expect freezer.thaw() is none
  expect new_actions() == "resume 0, resume 1, start 1, resume 2, resume 3"
}

test "a killed driver that survives is ended before it's started again, and that's logged" {
  var freezer = running_rig()
  Drivers.crash(bus, is_reported: false)
  Drivers.let_die.answer_next(:survived)
  expect freezer.thaw() is none and new_actions() == "end 0, start 0"
  expect Log.lines == [
    `warn: found_dead driver="bus"`,
    `info: starting driver="bus"`,
    `info: ending driver="bus"`,
    `info: started driver="bus" detail="pid 100"`,
  ]
}

test "a running driver that can't be looked at isn't started again" {
  var freezer = running_rig()
  Drivers.probe.answer_next(each(:unknown, :timed_out, :canceled, :malformed))
  expect freezer.thaw() is none and new_actions() == ""
}

test "consumers stay frozen while their provider can't be started, even through a rollback" {
  var freezer = running_rig()
  expect freezer.freeze() is none
  skip_setup_actions()
  Drivers.states[net] = :down
  Drivers.broken.add(net)
  freezer.note_exits()
  expect freezer.thaw() == Obstacle { driver: net, reason: "can't be started: no such file" }
  expect new_actions() == "resume 0, resume 1, start 2"

  Drivers.stuck.add(bus)
  expect freezer.freeze()?.driver == bus
  expect new_actions() == "stop 1, stop 0, cancel 0, resume 1"

  Drivers.broken.clear()
  expect freezer.thaw() is none
  expect new_actions() == "start 2, resume 3"
}

test "only a frozen driver is swapped, and its new build starts before its consumers resume" {
  var freezer = running_rig()
  expect not freezer.swap(disk) and new_actions() == ""
  expect freezer.freeze() is none
  skip_setup_actions()
  expect freezer.swap(disk) and freezer.swap(disk)
  expect freezer.thaw() is none
  expect new_actions() == "end 1, resume 0, start 1, resume 2, resume 3"
}

test "shutting down ends consumers first, and resumes nothing" {
  var freezer = running_rig()
  if each(false, true) {
    expect freezer.freeze() is none
    skip_setup_actions()
  }

  Drivers.states[net] = :down
  freezer.shut_down()
  expect new_actions() == "end 3, end 1, end 0"
}

test "a driver with a ready command is awaited whenever it's started, and not when it's resumed" {
  var freezer = new_rig([bus, net])
  expect freezer.thaw() is none
  expect new_actions() == "start 0, await 0, start 1, start 2, await 2, start 3"
  expect Log.lines[..4] == [
    `info: starting driver="bus"`,
    `info: started driver="bus" detail="pid 100"`,
    `info: awaiting driver="bus"`,
    `info: ready driver="bus"`,
  ]

  expect freezer.freeze() is none and freezer.swap(net)
  skip_setup_actions()
  expect freezer.thaw() is none
  expect new_actions() == "resume 0, resume 1, start 2, await 2, resume 3"
}

test "a driver that doesn't get ready is ended, and later ones stay frozen until it does" {
  var freezer = new_rig([disk])
  expect freezer.thaw() is none and freezer.freeze() is none and freezer.swap(disk)
  skip_setup_actions()
  (setback, reason) = each(
    (Setback.exited, "exited before it was ready"),
    (Setback.too_slow, "wasn't ready in time"),
    (
      Setback.unstartable("no such file"),
      "has a ready command that can't be started: no such file",
    ),
  )
  Drivers.await_ready.answer_next(:not_ready(setback, "no try was made"))
  expect freezer.thaw() == Obstacle { driver: disk, reason }
  expect new_actions() == "resume 0, start 1, end 1"
  expect freezer.states == [:running, :down, :frozen, :frozen]
  expect Log.lines.last_items(2) == [
    "error: not_ready driver=\"disk\" detail=\"it {reason}, and no try was made\"",
    `info: ending driver="disk"`,
  ]

  expect freezer.thaw() is none
  expect new_actions() == "start 1, await 1, resume 2, resume 3"
}

test "after a signal, the awaited driver is ended with the rest, and nothing later is resumed" {
  var freezer = new_rig([disk])
  expect freezer.thaw() is none and freezer.freeze() is none and freezer.swap(disk)
  skip_setup_actions()
  Drivers.await_ready.answer_next(:not_ready(:signaled, "no try was made"))
  expect freezer.thaw()?.driver == disk
  freezer.shut_down()
  expect new_actions() == "resume 0, start 1, end 3, end 2, end 1, end 0"
}

test "a provider is only looked at again after a wait, and then once" {
  var freezer = frozen_rig([disk])
  has_wait = each(false, true)
  expect freezer.swap(if has_wait { disk } else { net })
  earlier = Drivers.probe.calls.size
  expect freezer.thaw() is none
  probed = Drivers.probe.calls[earlier..].map(call => Int(call.args.driver))
  expect probed == if has_wait { [bus] } else { [] }
}

test "drivers are thawed one at a time, and unrelated ones in either order" {
  var freezer = frozen_rig([bus])
  (first, second) = each((disk, net), (net, disk))
  for driver in [bus, first, second, fs] {
    expect freezer.thaw_one(driver) is none and new_actions() == "resume {driver}"
    expect freezer.thaw_one(driver) is none and new_actions() == ""
  }
}

test "a driver that's thawed by itself is started and awaited if it was swapped or has died" {
  var freezer = frozen_rig([bus])
  expect freezer.swap(bus) and freezer.thaw_one(bus) is none
  expect new_actions() == "end 0, start 0, await 0"

  is_frozen = each(false, true)
  if is_frozen {
    expect freezer.freeze() is none and new_actions() == "stop 0"
  }

  Drivers.states[bus] = :down
  expect freezer.thaw_one(bus) is none
  expect new_actions() == if is_frozen { "resume 0, start 0, await 0" } else { "start 0, await 0" }
  expect freezer.states == [:running, :frozen, :frozen, :frozen]
}

test "a driver isn't resumed or started by itself until each of its providers is running" {
  var freezer = frozen_rig()
  if each(false, true) { expect freezer.swap(fs) }
  (up, behind, name) = each((disk, net, "net"), (net, disk, "disk"))
  expect freezer.thaw_one(bus) is none and freezer.thaw_one(up) is none
  skip_setup_actions()
  expect freezer.thaw_one(fs) == Obstacle { driver: fs, reason: "needs {name}, which is frozen" }
  expect freezer.swap(behind)
  expect freezer.thaw_one(fs) == Obstacle { driver: fs, reason: "needs {name}, which is down" }
  expect new_actions() == "end {behind}"
}

test "a provider that has just died holds up its consumer, unless that's still running" {
  var freezer = running_rig()
  Drivers.states[bus] = :down
  expect freezer.thaw_one(disk) is none and Log.lines.is_empty()

  Drivers.states[disk] = :down
  expect freezer.thaw_one(disk) == Obstacle { driver: disk, reason: "needs bus, which is down" }
  expect Log.lines == [`warn: found_dead driver="disk"`, `warn: found_dead driver="bus"`]
  expect new_actions() == "" and freezer.states == [:down, :down, :running, :running]
}

test "only a driver's own providers hold it up" {
  var freezer = frozen_rig()
  for driver in [bus, disk, net] { expect freezer.thaw_one(driver) is none }
  Drivers.states[bus] = :down
  freezer.note_exits()
  expect freezer.thaw_one(fs) is none
}

test "a driver that fails when it's thawed by itself is down, and holds up its consumers" {
  var freezer = frozen_rig([bus])
  expect freezer.swap(bus)
  skip_setup_actions()
  is_broken = each(false, true)
  if is_broken { Drivers.broken.add(bus) } else { Drivers.unready.add(bus) }
  reason = if is_broken { "can't be started: no such file" } else { "wasn't ready in time" }
  expect freezer.thaw_one(bus) == Obstacle { driver: bus, reason }
  expect freezer.thaw_one(disk) == Obstacle { driver: disk, reason: "needs bus, which is down" }
  expect new_actions() == if is_broken { "start 0" } else { "start 0, await 0, end 0" }
  expect freezer.states == [:down, :frozen, :frozen, :frozen]
}

test "the other commands work on a rig with a running driver after a frozen one" {
  var freezer = frozen_rig()
  expect freezer.thaw_one(bus) is none and freezer.thaw_one(net) is none
  skip_setup_actions()
  expect not freezer.swap(net)

  Drivers.stuck.add(bus)
  expect freezer.freeze()?.driver == bus
  expect new_actions() == "stop 2, stop 0, cancel 0, resume 2"

  Drivers.stuck.clear()
  if each(false, true) {
    expect freezer.freeze() is none and new_actions() == "stop 2, stop 0"
  } else {
    expect freezer.thaw() is none and new_actions() == "resume 1, resume 3"
  }
}

test "a freeze is undone if a thawed driver wakes an earlier one that had stayed frozen" {
  var freezer = frozen_rig()
  expect freezer.thaw_one(bus) is none and freezer.thaw_one(net) is none
  skip_setup_actions()
  Drivers.wakes = [(net, disk)]
  expect freezer.freeze() == Obstacle { driver: disk, reason: "was resumed by something else" }
  expect new_actions() == "stop 2, stop 0, resume 0, resume 2"
}

type Position = Int where 0 <= it < 4

type Step =
  | freeze
  | thaw
  | thaw_one(Position)
  | swap(Position)
  | crash(Position, is_reported: Bool)
  | stick(Position)
  | break_build(Position)
  | spoil_readiness(Position)
  | mend

test "whatever happens, no consumer runs on a provider that's frozen or has yet to be ready" (
  awaited: List<Position>,
  steps: List<Step>,
) {
  var freezer = new_rig(awaited)
  expect freezer.thaw() is none
  for step in steps {
    before = copy Drivers.states
    match step {
      :freeze => if freezer.freeze() is none {
        expect not Drivers.states.has(:running)
      } else {
        expect Drivers.states == before
      }
      :thaw => {
        freezer.note_exits()
        if freezer.thaw() is none { expect Drivers.states.all(state => state is :running) }
        for (consumer, provider) in dependencies {
          if before[consumer] is not :running and Drivers.states[consumer] is :running {
            expect not (awaited.has(provider) and Drivers.unchecked.has(provider))
          }
        }
      }
      :thaw_one(driver) => {
        freezer.note_exits()
        Drivers.actions.clear()
        has_thawed = freezer.thaw_one(driver) is none
        expect Drivers.actions.all(action => action.ends_with(" {driver}"))
        expect has_thawed == (Drivers.states[driver] is :running)

        providers = dependencies.filter(pair => pair.0 == driver).map(pair => pair.1)
        if before[driver] is :running or providers.any(at => before[at] is not :running) {
          expect Drivers.actions.is_empty()
        } else {
          expect providers.all(at => not (awaited.has(at) and Drivers.unchecked.has(at)))
          expect has_thawed or Drivers.broken.has(driver) or Drivers.unready.has(driver)
        }
      }
      :swap(driver) => _ = freezer.swap(driver)
      :crash(driver, is_reported) => Drivers.crash(driver, is_reported)
      :stick(driver) => Drivers.stuck.add(driver)
      :break_build(driver) => Drivers.broken.add(driver)
      :spoil_readiness(driver) => Drivers.unready.add(driver)
      :mend => {
        Drivers.unready.clear()
        Drivers.stuck.clear()
        Drivers.broken.clear()
      }
    }

    for (consumer, provider) in dependencies {
      expect not (Drivers.states[consumer] is :running and Drivers.states[provider] is :frozen)
    }
  }
}

test "whoever dies in a wait, a thaw stops just where a consumer would meet a dead provider" (
  awaited: List<Position>,
  crashed: List<(Position, Bool)>,
  kills: List<(Position, Position)>,
  thawed_first: List<Position>,
  only: Position?,
) {
  var freezer = frozen_rig(awaited)
  for driver in thawed_first { _ = freezer.thaw_one(driver) }
  for (driver, is_reported) in crashed { Drivers.crash(driver, is_reported) }
  Drivers.kills = kills.map(((waited, victim)) => (Int(waited), Int(victim)))
  freezer.note_exits()
  Drivers.actions.clear()
  obstacle = if only is some(driver) { freezer.thaw_one(driver) } else { freezer.thaw() }
  expect Drivers.misled.is_empty()

  if obstacle is some(found) {
    (_, provider) = dependencies.first_where(((consumer, provider)) => {
      consumer == found.driver and Drivers.states[provider] is not :running
    }) else panic("only a provider holds a driver back here")

    name = freezer.rig.drivers[provider].name
    expect found.reason == "needs {name}, which is {Drivers.states[provider].name}"
    expect Drivers.states[found.driver] is not :running
    for later in found.driver + 1..4 {
      expect not Drivers.actions.any(action => action.ends_with(" {later}"))
    }
  }

  Drivers.kills.clear()
  freezer.note_exits()
  expect freezer.thaw() is none and Drivers.states.all(state => state is :running)
}

test "whoever sends SIGCONT and whenever, a freeze succeeds just if nothing is left running" (
  unstartable: Position?,
  thawed: List<Position>,
  woken_before: List<Position>,
  wakes: List<(Position, Position)>,
) {
  // The freeze begins on a rig that's running, frozen, or partly thawed.
  var freezer = running_rig()
  if each(false, true) {
    expect freezer.freeze() is none
    if unstartable is some(driver) {
      Drivers.broken.add(driver)
      expect freezer.swap(driver) and freezer.thaw()?.driver == driver
    }

    for driver in thawed { _ = freezer.thaw_one(driver) }
  }

  unwoken = copy Drivers.states
  for driver in woken_before { Drivers.wake(driver) }
  before = copy Drivers.states
  Drivers.wakes = wakes.map(((waker, woken)) => (Int(waker), Int(woken)))
  is_woken_meanwhile = wakes.any(((waker, woken)) => {
    is_frozen_by_then = unwoken[woken] is :frozen or (unwoken[woken] is :running and woken > waker)
    unwoken[waker] is :running and is_frozen_by_then
  })

  Drivers.actions.clear()
  if freezer.freeze() is none {
    expect not Drivers.states.has(:running)
    return
  }

  expect before != unwoken or is_woken_meanwhile
  for driver, state in before {
    if state is :running { expect Drivers.states[driver] is :running }
  }

  // No provider is stopped under a consumer that was already running again.
  if before != unwoken { expect new_actions() == "" }
}
