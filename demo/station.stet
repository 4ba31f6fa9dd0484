// The tasks of a nursing station's building controller. None of them knows about outages: they only
// try a device again when it fails, as they would have to anyway.

import bytes { Bytes }
import outlive { Event, Handle, Kernel, Next, QueueId, System }

pub table Device | title: Str {
  thermometer    | "the vaccine fridge's thermometer"
  radio          | "the pager's radio"
}

pub type Message = tick(Text) | measure | degrees(Int) | page(Text) | acknowledged

pub type Job = fridge_watch(FridgeWatch) | reminder(Reminder) | pager(Pager) | fuel_meter(FuelMeter)

pub Message is Bytes
pub Job is Bytes

pub data FridgeWatch { pages: QueueId, thermometer: Handle? = none, was_warm: Bool = false }
pub data Reminder { pages: QueueId, text: Text, delay: Duration }
pub data Pager { pages: QueueId, radio: Handle? = none, unsent: Message? = none }
pub data FuelMeter { seconds_burned: Int = 0 }

const warmest_allowed = 8

pub fn set_up(edit kernel: Kernel<Job, Message>) {
  pages = kernel.add_queue("pages", capacity: 8)
  _ = kernel.spawn(:fridge_watch(FridgeWatch { pages }))
  _ = kernel.spawn(:reminder(Reminder { pages, text: "bed 2's dose is due", delay: 45m }))
  _ = kernel.spawn(:reminder(Reminder { pages, text: "the mail plane lands soon", delay: 100m }))
  _ = kernel.spawn(:pager(Pager { pages }))
  _ = kernel.spawn(:fuel_meter(FuelMeter {}))
}

pub fn step(edit job: Job, event: Event<Message>, edit system: System<Message>) -> Next<Message> {
  match edit job {
    :fridge_watch(watch) => watch.step(event, edit system)
    :reminder(reminder) => reminder.step(event, edit system)
    :pager(pager) => pager.step(event, system)
    :fuel_meter(meter) => meter.step(event, edit system)
  }
}

fn FridgeWatch.step(
  edit self,
  event: Event<Message>,
  edit system: System<Message>,
) -> Next<Message> {
  if event is :started { system.repeat(20m, :tick("check the fridge")) }
  if event is :device_error(_) { @thermometer = none }
  if event is :timer(_, _) | :device_error(_) {
    thermometer = @thermometer else system.open(Int(Device.thermometer))
    @thermometer = thermometer
    return :call(thermometer, :measure)
  }

  :reply(:degrees(degrees)) = event else return :sleep
  is_warm = degrees > warmest_allowed
  if replace(edit @was_warm, is_warm) == is_warm { return :sleep }
  :send(@pages, :page("the vaccine fridge is {if is_warm { "up" } else { "down" }} to {degrees} C"))
}

fn Reminder.step(self, event: Event<Message>, edit system: System<Message>) -> Next<Message> {
  if event is :started {
    system.after(@delay, :tick(@text))
    return :sleep
  }

  if event is :timer(_, _) { :send(@pages, :page(@text)) } else { :exit }
}

fn Pager.step(edit self, event: Event<Message>, system: System<Message>) -> Next<Message> {
  if event is :message(page) { @unsent = page }
  if event is :reply(_) { @unsent = none }
  if event is :device_error(_) { @radio = none }
  page = @unsent else return :receive(@pages)
  radio = @radio else system.open(Int(Device.radio))
  @radio = radio
  :call(radio, page)
}

// It counts one second for each firing, since the boiler doesn't burn while the power is off.
fn FuelMeter.step(edit self, event: Event<Message>, edit system: System<Message>) -> Next<Message> {
  if event is :started { system.repeat(1s, :tick("meter the fuel")) } else { @seconds_burned += 1 }
  :sleep
}
