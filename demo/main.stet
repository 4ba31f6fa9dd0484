// A morning at the station, in simulated time, with two outages.

import outlive { Kernel, Recovery, Request }
import ../simulated_storage { SimulatedStorage }
import ../storage { Geometry, Storage }
import ./station { Device, Job, Message }

const eight_o_clock = Moment.from_seconds(1_799_481_600)
const tick = 100ms

// How long a device takes to answer.
const device_time = 12s

// When the power comes on and goes off, counting from eight o'clock.
const powered: List<(Duration, Duration)> = [(0s, 20m + 11.9s), (70m, 90m + 7s), (95m, 105m)]

fn say(time: Duration, text: Str) { Console.print("{"{eight_o_clock + time}"[11..19]}  {text}") }

fn detail(text: Str) { Console.print("            {text}") }

fn print_recovery(recovery: Recovery<Message>) {
  (lost, pauses) = (recovery.lost, recovery.pauses)
  outage = recovery.outage.map(time => "{time.seconds() / 60} minutes") else "an unknown time"
  detail("carrying on from snapshot {recovery.snapshot}, after {outage} without power")
  detail(
    "work lost: {lost.time}, {lost.steps.with_noun("step")}, {lost.messages.with_noun("message")}"
  )
  detail(
    "longest pauses: capture {pauses.capture}, copy {pauses.first_change}, slice {pauses.slice}"
  )
  detail("device calls reset: {recovery.reset_tasks.size}")
  for timer in recovery.expired_in_outage {
    :tick(name) = timer.message else continue
    detail("expired: \"{name}\", {timer.times.with_noun("time")}")
  }
}

// Plays the part of the hardware. The fridge warms up in an outage, and then cools down.
fn carry_out(request: Request<Message>, time: Duration) -> Message {
  if request.message is :page(text) {
    say(time, "page: {text}")
    return :acknowledged
  }

  degrees = if 70m <= time < 80m { 11 } else { 5 }
  say(time, "the fridge reads {degrees} C")
  :degrees(degrees)
}

fn run_until_outage(start: Duration, end: Duration) {
  say(start, "POWER ON")
  var kernel = Kernel<Job, Message>.boot(eight_o_clock + start, station.set_up)
  if kernel.recovery is some(recovery) { print_recovery(recovery) }

  var time = start, in_progress = Deque<(Duration, Request<Message>)>()
  while time < end {
    while in_progress.first() is some((due, request)) and due <= time {
      kernel.reply(request.id, carry_out(request, time))
      in_progress.pop_front()
    }

    kernel.run(eight_o_clock + time, station.step)
    while kernel.next_request() is some(request) {
      in_progress.push_back((time + device_time, request))
    }

    _ = kernel.save() catch error {
      say(time, "couldn't save: {error}")
      none
    }

    time += tick
  }

  say(end, "POWER OFF")
  for (_, request) in in_progress { detail("{Device.all[request.device].title} hadn't answered") }
}

fn main() {
  var flash = SimulatedStorage.new(Geometry { sector_size: 512, sectors: 64 })
  for (start, end) in powered {
    with Storage = edit flash { run_until_outage(start, end) }
    flash.cut_power()
  }
}
