// A new release of a program boots from what the last one saved, with types that may have changed.

import bytes { Anywhere, Bytes }
import outlive { Event, Kernel, TaskId }
import ../storage { Storage }
import ./scripts { at, new_card, new_flash }

with Storage = new_flash()

data Fan<T: Owned> { run_for: T }
Fan<T: Owned + Bytes<For>> is Bytes

data QuietFan<T: Owned> { run_for: Int, rest_for: T? = none, is_quiet: Bool = true }
QuietFan<T: Owned + Bytes<For>> is Bytes

type Order<T: Owned> = stop | start(T)
Order<T: Owned + Bytes<For>> is Bytes

type LaterOrder = stop | start(Int) | reverse_for(Duration)
LaterOrder is Bytes

type Tenths = Decimal(1)
type Hundredths = Decimal(2)

fn boot<Memory: Owned + Copy + Bytes<Anywhere>, Message: Owned + Copy + Bytes<Anywhere>>() -> Kernel<Memory, Message> {
  Kernel<Memory, Message>.boot(at(0s), (edit _) => {})
}

// The other tasks make it so large that the next snapshots could be added to its log.
fn save<Memory: Owned + Copy + Bytes<Anywhere>>(memory: Memory) -> TaskId {
  var kernel = boot<Memory, Int>()
  for _ in 0..40 { _ = kernel.spawn(memory) }
  task = kernel.spawn(memory)
  kernel.save_now()
  task
}

fn is_refused<Old: Owned + Copy + Bytes<Anywhere>, New: Owned + Copy + Bytes<Anywhere>>(
  memory: Old,
) -> Bool {
  outlive.erase()
  _ = save(Fan { run_for: memory })
  _ = boot<Fan<New>, Int>() catch error { return error is :unreadable }
  false
}

test "a field that has become another kind of value stops the boot, and nothing is written" {
  task = save(Fan { run_for: 90 })
  before = Storage.medium
  expect boot<Fan<Duration>, Int>() fails :unreadable
  Storage.cut_power()
  expect Storage.medium == before and boot<Fan<Int>, Int>().memory(task)?.run_for == 90
}

test "no value is read as another kind that has the same bytes, however deep it is" {
  expect is_refused<Int, Moment>(90) and is_refused<Int, Char>(90) and is_refused<Int, Bool>(1)
  expect is_refused<Duration, Int>(90s) and is_refused<Duration, Moment>(90s)
  expect is_refused<Int, Tenths>(90) and is_refused<Tenths, Hundredths>(9.5)
  expect is_refused<Int, Duration?>(90) and is_refused<Text, List<u8>>("90")
  expect is_refused<List<Int>, List<Duration>>([90]) and is_refused<List<Int>, (Int, Int)>([9, 0])
  expect is_refused<Map<Text, Int>, Map<Text, Duration>>(Map.of_pairs([("fan", 90)]))
  expect is_refused<Order<Int>, Order<Duration>>(:start(90))
}

test "a message that has become another kind of value stops the boot" {
  var kernel = boot<Int, Order<Int>>()
  expect kernel.try_send(kernel.add_queue("orders", 1), :start(90))
  kernel.save_now()
  expect boot<Int, Order<Duration>>() fails :unreadable
}

test "a change that leaves every value as it was is welcome" {
  expect not is_refused<u8, Int>(90) and not is_refused<F32, F64>(0.5)
  expect not is_refused<Int, Int?>(90) and not is_refused<Order<Int>, LaterOrder>(:start(90))
}

test "two ways to widen a number are refused, since the kind of value changes too" {
  expect is_refused<Int, i128>(90) and is_refused<List<u8>, List<Int>>([90])
}

test "a list's texts can become optional, but its numbers can't" with Storage = new_card() {
  _ = save(Fan { run_for: [4, 5].list() })
  before = Storage.medium
  expect boot<Fan<List<Int?>>, Int>() fails :unreadable
  Storage.cut_power()
  expect Storage.medium == before

  outlive.erase()
  task = save(Fan<List<Text>> { run_for: ["fan", "pump"] })
  expect boot<Fan<List<Text?>>, Int>().memory(task) == Fan<List<Text?>> { run_for: ["fan", "pump"] }
}

test "a dropped case stops the boot while the log has it, even in a task that has exited" {
  _ = save(LaterOrder.stop)
  var kernel = boot<LaterOrder, Int>()
  task = kernel.spawn(:reverse_for(1m))
  kernel.save_now()
  kernel.run(at(0s), (edit order, _, edit _) => if order is :stop { :sleep } else { :exit })
  expect kernel.memory(task) is none and not kernel.save_now().is_full
  expect boot<Order<Int>, Int>() fails :unreadable

  while not kernel.save_now().is_full {}
  expect boot<Order<Int>, Int>() succeeds
}

test "a new field gets its default, and can't change its kind later" {
  task = save(Fan { run_for: 90 })
  var kernel = boot<QuietFan<Int>, Int>()
  expect kernel.memory(task) == QuietFan<Int> { run_for: 90, is_quiet: true }
  _ = kernel.spawn(QuietFan { run_for: 1, rest_for: 90 })
  kernel.save_now()

  // A boot with the same types adds to the log, and what that began with still counts.
  kernel = boot<QuietFan<Int>, Int>()
  expect not kernel.save_now().is_full
  expect boot<QuietFan<Duration>, Int>() fails :unreadable
}

data FanV1 { run_for: Int }
FanV1 is Bytes

data FanV2 { run_for: Duration }

FanV2 is Bytes {
  version = 2
  is_saved = true

  fn upgrade(take old: FanV1) -> FanV2 { FanV2 { run_for: Duration.from_seconds(old.run_for) } }
}

test "a field can change its kind if the record has a new version and an upgrade" {
  task = save(Fan { run_for: 90 })
  for _ in 0..2 {
    var kernel = boot<FanV2, Int>()
    expect kernel.memory(task)?.run_for == 90s
    kernel.save_now()
  }
}

test "an upgrade isn't given another kind of value than it takes" {
  _ = save(Fan { run_for: 90s })
  expect boot<FanV2, Int>() fails :unreadable
}

data FridgeV1 { wait: Int }  // In minutes.
FridgeV1 is Bytes

data Fridge { wait: Int }  // In seconds.

Fridge is Bytes {
  version = 2
  is_saved = true

  fn upgrade(take old: FridgeV1) -> Fridge { Fridge { wait: old.wait * 60 } }
}

type Job<T: Owned> = fridge(T) | pager
Job<T: Owned + Bytes<For>> is Bytes

test "a record inside a task's memory is upgraded, and only once" {
  task = save(Job.fridge(FridgeV1 { wait: 5 }))
  for _ in 0..2 {
    var kernel = boot<Job<Fridge>, Int>()
    expect kernel.memory(task) == Job.fridge(Fridge { wait: 300 })
    kernel.save_now()
  }
}

type MarkedJob<T: Owned> = fridge(T) | pager
MarkedJob<T: Owned + Bytes<For>> is Bytes { is_saved = true }

// A third version, in milliseconds, that says nothing about being saved.
data FridgeV3 { wait: Int }

FridgeV3 is Bytes {
  version = 3

  fn upgrade(take old: Fridge) -> FridgeV3 { FridgeV3 { wait: old.wait * 1000 } }
}

// Boots with a value in a task's memory and in a message, if this is the first release, or expects
// them to hold it by now. Then it saves.
fn expect_release_to_hold<T: Owned + Copy + Equal + Bytes<Anywhere>>(value: T) {
  var kernel = Kernel<T, T>.boot(at(0s), (edit fresh) => {
    queue = fresh.add_queue("mail", 40)
    for _ in 0..40 { expect fresh.try_send(queue, value) }
    _ = fresh.spawn(value)
  })

  queue = kernel.find_queue("mail") else panic("the queue was lost")
  var steps = 0
  kernel.run(at(0s), (edit memory, event, edit _) => {
    expect memory == value and (event is :started or event == Event.message(value))
    steps += 1
    :receive(queue)
  }, max_steps: 2)

  expect steps == 2
  kernel.save_now()
}

// The second and third releases may each be skipped, or boot more than once.
fn expect_upgrades<A: Owned + Copy + Equal + Bytes<Anywhere>, B: Owned + Copy + Equal + Bytes<Anywhere>, C: Owned + Copy + Equal + Bytes<Anywhere>>(
  first: A,
  second: B,
  third: C,
) {
  expect_release_to_hold(first)
  for _ in 0..each(0..=2) { expect_release_to_hold(second) }
  for _ in 0..2 { expect_release_to_hold(third) }
}

test "wherever a record is, and whichever type says `is_saved`, each upgrade is made just once" {
  (a, b, c) = (FridgeV1 { wait: 5 }, Fridge { wait: 300 }, FridgeV3 { wait: 300_000 })
  match each(0..7) {
    0 => expect_upgrades(a, b, c)
    1 => expect_upgrades(Fan { run_for: a }, Fan { run_for: b }, Fan { run_for: c })
    2 => expect_upgrades(Job.fridge(a), Job.fridge(b), MarkedJob.fridge(c))
    3 => expect_upgrades(Job.fridge(a), MarkedJob.fridge(b), Job.fridge(c))
    4 => expect_upgrades([a, a].list(), [b, b].list(), [c, c].list())
    5 => expect_upgrades((1, some(a)), (1, some(b)), (1, some(c)))
    else => expect_upgrades(Map.of_pairs([(1, a)]), Map.of_pairs([(1, b)]), Map.of_pairs([(1, c)]))
  }
}

// Each of these is the start of a storage with one Fan, whose `run_for` is 90, as a release of the
// kernel saved it. The first release didn't record the kinds of value.
const without_kinds: [u8] = embed "golden/without_kinds.bin"
const with_kinds: [u8] = embed "golden/with_kinds.bin"

test "what the first release saved still boots, and is then saved with its kinds" {
  Storage.medium[..without_kinds.size].copy_from(without_kinds)
  var kernel = boot<Fan<Int>, Int>()
  var found = 0
  kernel.run(at(0s), (edit fan, _, edit _) => {
    found = fan.run_for
    :sleep
  })

  expect found == 90 and kernel.save_now().is_full
  expect boot<Fan<Duration>, Int>() fails :unreadable
}

test "the kinds that an earlier release recorded are still understood" {
  Storage.medium[..with_kinds.size].copy_from(with_kinds)
  expect boot<Fan<Duration>, Int>() fails :unreadable
  expect not boot<Fan<Int>, Int>().save_now().is_full
}

// The release before once-only calls saved this. The Fan of 90 is waiting on a device, and the one
// of 91 has yet to hear that its call failed.
const in_a_call: [u8] = embed "golden/in_a_call.bin"

test "a task that an earlier release saved in a call wakes with a reset, and isn't in doubt" {
  Storage.medium[..in_a_call.size].copy_from(in_a_call)
  var kernel = boot<Fan<Int>, Int>(), events = List<(Int, Event<Int>)>()
  expect kernel.recovery?.reset_tasks.size == 1 and kernel.recovery?.calls_in_doubt.size == 0
  kernel.run(at(0s), (edit fan, event, edit _) => {
    events.push((fan.run_for, event))
    :sleep
  })

  expect events == [(91, :device_error(:failed)), (90, :device_error(:reset))]
}

// The release before outages were counted late saved this at 600 s. Its Fan has a timer for 1,200
// s.
const with_a_timer: [u8] = embed "golden/with_a_timer.bin"

test "an outage is measured from a heartbeat that an earlier release saved" {
  Storage.medium[..with_a_timer.size].copy_from(with_a_timer)
  is_flat = each(false, true)
  wall = if is_flat { Moment.epoch() } else { at(4200s) }
  var kernel = Kernel<Fan<Int>, Int>.boot(wall, (edit _) => {})
  if is_flat { kernel.clock_was_set(at(4200s)) }
  expect kernel.recovery is some(report)
    and report.outage == 3600s
    and report.expired_in_outage.map(timer => timer.late_by) == [3000s]
}

// The release before versions were always saved wrote these same snapshots for a Job with a
// FridgeV1 of 5, and for one with a Fridge of 5.
const without_versions: [u8] = embed "golden/without_versions.bin"

fn boot_and_save<Memory: Owned + Copy + Bytes<Anywhere>>() -> Memory? {
  var kernel = boot<Memory, Int>(), found: Memory? = none
  kernel.run(at(0s), (edit memory, _, edit _) => {
    found = copy memory
    :again
  }, max_steps: 1)

  kernel.save_now()
  found
}

test "a record that an earlier release saved without its version reads as it did then" {
  Storage.medium[..without_versions.size].copy_from(without_versions)
  for _ in 0..each(0, 1) { _ = boot<Job<Fridge>, Int>() }
  for _ in 0..2 {
    expect boot_and_save<Job<Fridge>>() == Job.fridge(Fridge { wait: 5 })
  }

  expect boot_and_save<MarkedJob<Fridge>>() == MarkedJob.fridge(Fridge { wait: 5 })
}

test "a record that was saved without its version is upgraded if the outermost type says `is_saved`" {
  Storage.medium[..without_versions.size].copy_from(without_versions)
  for _ in 0..2 {
    expect boot_and_save<MarkedJob<Fridge>>() == MarkedJob.fridge(Fridge { wait: 300 })
  }
}

test "a record that was saved without its version is upgraded once the old types have saved it again" {
  Storage.medium[..without_versions.size].copy_from(without_versions)
  expect boot_and_save<Job<FridgeV1>>() == Job.fridge(FridgeV1 { wait: 5 })
  for _ in 0..2 {
    expect boot_and_save<Job<Fridge>>() == Job.fridge(Fridge { wait: 300 })
  }
}
