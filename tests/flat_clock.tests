// The clock's battery is flat, so it boots in 1970, and is told the right time a little later.

import outlive { Kernel, Recovery, TaskId }
import time { parse }
import ../simulated_storage { SimulatedStorage }
import ../storage { Storage }
import ./reporting { recovery }
import ./scripts { at, new_flash }

type Timer = one_shot(Duration) | repeating(Duration)

// A host with one task, whose memory is the sum of its timer's counts. Times are true ones.
type Station {
  flash: SimulatedStorage,
  kernel: Kernel<Int, Int>,
  task: TaskId,
  time: Duration = 0s,
  wall: Moment,
  // When the timer fired, and with what count. An outage doesn't take these back.
  firings: List<(Duration, Int)> = [],
}

// The task starts its timer at 0 s, and the power is about to be cut at `until`.
fn Station.new(timer: Timer, wall: Moment = at(0s), until: Duration = 600s) -> Station {
  var flash = new_flash()
  var kernel = with Storage = edit flash {
    Kernel<Int, Int>.boot(wall, (edit _) => {})
  }

  task = kernel.spawn(0)
  kernel.run(wall, (edit _, _, edit system) => {
    match timer {
      :one_shot(delay) => system.after(delay, 0)
      :repeating(period) => system.repeat(period, 0)
    }

    :sleep
  })

  var station = Station { flash, kernel, task, wall }
  station.run_to(until)
  station
}

fn Station.run(edit self) {
  @kernel.run(@wall, (edit total, event, edit _) => {
    :timer(_, times) = event else panic("only its timer wakes the task")
    total += times
    @firings.push((@time, times))
    :sleep
  })
}

// This is more than a heartbeat and a snapshot take.
fn Station.save(edit self) {
  with Storage = edit @flash {
    for _ in 0..20 { _ = @kernel.save() }
  }
}

// Runs and saves each second, and stops between the run and the saves at `end`.
fn Station.run_to(edit self, end: Duration) {
  while @time < end {
    @save()
    @time += 1s
    @wall += 1s
    @run()
  }
}

// Cuts the power after this second's saves.
fn Station.boot_at(edit self, time: Duration, wall: Moment) {
  @save()
  @flash.cut_power()
  @time = time
  @wall = wall
  with Storage = edit @flash {
    @kernel = Kernel<Int, Int>.boot(wall, (edit _) => panic("the snapshots were lost"))
  }

  @run()
}

fn Station.flat_boot_at(edit self, time: Duration) { @boot_at(time, Moment.epoch()) }

fn Station.set_clock_at(edit self, time: Duration, error: Duration = 0s) {
  @run_to(time)
  @wall = at(time) + error
  @kernel.clock_was_set(@wall)
}

test "a timer that came due in the outage fires once the clock has been set" {
  var station = Station.new(:one_shot(1200s))
  station.flat_boot_at(4200s)
  before = recovery(station.kernel)
  expect before.outage is none and before.expired_in_outage.is_empty()

  station.set_clock_at(4230s)
  after = recovery(station.kernel)
  expect after.outage == 3600s and station.kernel.idle_time() == 0s
  expect after.expired_in_outage.map(timer => (timer.task, timer.times, timer.late_by))
    == [(station.task, 1, 3030s)]
  expect Recovery { ..after, outage: none, expired_in_outage: [] } == before

  station.run_to(6000s)
  expect station.firings == [(4231s, 1)]
}

test "a timer that isn't overdue fires on time, and setting the clock again counts nothing" {
  var station = Station.new(:one_shot(7200s))
  station.flat_boot_at(4200s)
  station.set_clock_at(4230s)
  report = recovery(station.kernel)
  expect report.outage == 3600s and report.expired_in_outage.is_empty()

  station.set_clock_at(4300s, error: 5h)
  expect recovery(station.kernel) == report
  station.run_to(7300s)
  expect station.firings == [(7200s, 1)]
}

test "a repeating timer counts the periods in the outage, and is back in step" {
  var station = Station.new(:repeating(1200s))
  station.flat_boot_at(4200s)
  station.set_clock_at(4230s)
  station.run_to(4800s)
  expect station.firings == [(4231s, 3), (4800s, 1)]
}

test "a repeating timer that has fired since the boot still counts the periods in the outage" {
  var station = Station.new(:repeating(7s))
  station.flat_boot_at(4200s)
  station.set_clock_at(4230s)
  station.run_to(4231s)
  expect station.kernel.memory(station.task) == 604
  station.firings.clear()
  station.run_to(4235s)
  expect station.firings == [(4235s, 1)]
}

test "a time that's too early counts nothing, and the next setting tries again" {
  var station = Station.new(:one_shot(1200s))
  station.flat_boot_at(4200s)
  station.set_clock_at(4230s, error: 100s - 4230s)
  expect recovery(station.kernel).outage is none
  station.set_clock_at(4260s)
  expect recovery(station.kernel).outage == 3600s
  station.run_to(5000s)
  expect station.firings == [(4261s, 1)]
}

test "a length of zero is counted, and anything less isn't" {
  var station = Station.new(:one_shot(1200s))
  station.flat_boot_at(4200s)
  station.set_clock_at(4230s, error: -3600s - 1us)
  expect recovery(station.kernel).outage is none
  station.set_clock_at(4230s, error: -3600s)
  station.set_clock_at(4230s)
  expect recovery(station.kernel).outage == 0s
}

test "setting the clock after an outage whose length was known moves no timer" {
  var station = Station.new(:one_shot(7200s))
  station.boot_at(4200s, at(4200s))
  expect recovery(station.kernel).outage == 3600s
  station.set_clock_at(4230s, error: 5h)
  expect recovery(station.kernel).outage == 3600s
  station.run_to(7300s)
  expect station.firings == [(7200s, 1)]
}

test "a second outage neither undoes the count nor repeats it" {
  var station = Station.new(:one_shot(7200s))
  station.flat_boot_at(4200s)
  station.set_clock_at(4230s)
  station.run_to(4240s)
  station.boot_at(5000s, each(Moment.epoch(), at(5000s)))
  station.set_clock_at(5030s)
  expect recovery(station.kernel).outage == 760s
  station.run_to(7300s)
  expect station.firings == [(7200s, 1)]
}

test "if the power fails again before the clock is set, neither outage is counted" {
  var station = Station.new(:one_shot(1200s))
  station.flat_boot_at(4200s)
  station.run_to(4220s)
  station.flat_boot_at(5000s)
  station.set_clock_at(5030s)
  expect recovery(station.kernel).outage is none
  station.set_clock_at(5040s)
  expect recovery(station.kernel).outage is none
  station.run_to(6000s)
  expect station.firings == [(5580s, 1)]
}

test "a setting after outages that were never counted has the next outage counted" {
  var station = Station.new(:one_shot(7200s))
  for time in [4200s, 5000s] { station.flat_boot_at(time) }
  station.run_to(5020s)
  station.flat_boot_at(5100s)
  station.set_clock_at(5130s)
  expect recovery(station.kernel).outage is none

  station.flat_boot_at(6000s)
  station.set_clock_at(6030s)
  expect recovery(station.kernel).outage == 870s
}

test "however many flat boots come in a row, the decades since 1970 are never counted" {
  var station = Station.new(:one_shot(1200s))

  // After a boot that's cut short at once, the next one doesn't see the clock go back.
  for time in [4200s, 5000s, 6000s] {
    station.flat_boot_at(time)
    station.run_to(time + each(0s, 20s))
  }

  station.flat_boot_at(7000s)
  station.set_clock_at(7030s)
  station.run_to(7500s)
  expect station.firings.is_empty() and recovery(station.kernel).outage is none
}

test "a setting that was too early doesn't make the clock trusted" {
  var station = Station.new(:one_shot(1200s))
  station.flat_boot_at(4200s)
  station.set_clock_at(4230s, error: 100s - 4230s)
  station.flat_boot_at(5000s)
  station.set_clock_at(5030s)
  expect recovery(station.kernel).outage is none
}

test "a right clock after a flat boot doesn't count the decades, and the next outage is measured" {
  var station = Station.new(:one_shot(1200s))
  station.flat_boot_at(4200s)
  station.run_to(4220s)
  station.boot_at(5000s, at(5000s))
  report = recovery(station.kernel)
  expect report.outage is none
  expect report.expired_in_outage.is_empty() and report.expired_before_outage.is_empty()

  if each(false, true) {
    station.run_to(5100s)
    station.boot_at(5200s, at(5200s))
    expect recovery(station.kernel).outage == 100s
  }

  station.run_to(6000s)
  expect station.firings == [(5580s, 1)]
}

test "if the first boot was flat, neither the next boot nor a setting counts the outage" {
  var station = Station.new(:one_shot(1200s), wall: Moment.epoch(), until: 20s)
  station.boot_at(100s, each(Moment.epoch(), at(100s)))
  expect recovery(station.kernel).outage is none
  station.set_clock_at(130s)
  expect recovery(station.kernel).outage is none
  station.run_to(2000s)
  expect station.firings == [(1280s, 1)]
}

test "the outage between two flat boots is unknown, even if the clock hasn't gone back" {
  var station = Station.new(:one_shot(1200s))
  station.flat_boot_at(4200s)
  station.boot_at(5000s, Moment.epoch() + each(0s, 25s))
  expect recovery(station.kernel).outage is none
  station.set_clock_at(5030s)
  expect recovery(station.kernel).outage is none
  station.run_to(6000s)
  expect station.firings == [(5600s, 1)]
}

test "an outage is measured from the very start of 2020, and not from the second before" {
  (cut, length, firing) =
    each<(Duration, Duration?, Duration)>((600s, 3600s, 4200s), (599s, none, 4801s))
  ten_to_midnight = parse("2019-12-31T23:50:00Z") else panic("that's a time")
  var station = Station.new(:one_shot(1200s), wall: ten_to_midnight, until: cut)
  station.boot_at(4200s, ten_to_midnight + 4200s)
  expect recovery(station.kernel).outage == length
  station.run_to(6000s)
  expect station.firings == [(firing, 1)]
}
