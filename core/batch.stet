// The format of a batch of saved objects.
//
// A batch is written as its outline, which has a hole for each value of the user's types, and then
// those values in order. Writing it as one generic record would be shorter, but the check that runs
// when the package is added to a project rejects that.

import bytes { Anywhere, Bytes }
import ../calls { Event }
import ./log_format { LogFormat, read_value, write_value }
import ./scheduler { Letter, OnceOnlyCall, Queue, TaskState, Task }
import ./signature { Signature }
import ./table { Entry }
import ./timers { Timer }
import ./totals { Totals }

// A full snapshot has the signature of the types that its whole log is written with.
pub data Summary { number: Int, totals: Totals, signature: Signature? = none }

pub data Batch<Memory: Owned, Message: Owned> {
  memories: List<Entry<Memory>>,
  tasks: List<Entry<Task<Message>>>,
  queues: List<Entry<Queue>>,
  letters: List<Entry<Letter<Message>>>,
  timers: List<Entry<Timer<Message>>>,
  // Only a snapshot's last batch has this.
  summary: Summary? = none,
}

data Hole {}
data Outline { batch: Batch<Hole, Hole> }

Outline is Bytes

pub fn Batch.size(self) -> Int {
  @memories.size + @tasks.size + @queues.size + @letters.size + @timers.size
}

pub fn Batch.is_empty(self) -> Bool { @size() == 0 and @summary is none }

// A snapshot's last batch is padded to the end of its sector. That sector is never all zeros, which
// a FileStorage would take for unused, and cut off.
pub fn Batch.encode_to<Memory: Owned + Bytes<Anywhere>, Message: Owned + Bytes<Anywhere>>(
  self,
  edit out: List<u8>,
  sector_size: Int,
) {
  claim if @summary is not none and sector_size > 0 { out.size % sector_size == 0 }

  var values = List<u8>()
  memories = map_entries(@memories, memory => cut_out(memory, edit values))
  outline = rebuild(self, memories, message => cut_out(message, edit values))
  start = out.size
  write_outline(Outline { batch: outline }, edit out)
  out.extend(values)
  if @summary is none { return }

  // If zeros leave no room for padding, an empty batch goes first, to push them into another
  // sector.
  if out.size % sector_size == 0 and out.last_items(sector_size).all(byte => byte == 0) {
    encoded = out.split_off(start)
    empty = Batch<Hole, Hole> { memories: [], tasks: [], queues: [], letters: [], timers: [] }
    write_outline(Outline { batch: empty }, edit out)
    out.extend(encoded)
  }

  out.grow_to(out.size.round_up(sector_size), 0xff)
}

// Reads the batch at `at`, and moves `at` to the next one.
pub fn decode_at<Memory: Owned + Bytes<Anywhere>, Message: Owned + Bytes<Anywhere>>(
  log: [u8],
  edit at: Int,
  format: LogFormat,
) -> Batch<Memory, Message>? {
  outline = (try read_outline(log, edit at)).batch
  filled = {
    memories =
      map_entries(outline.memories, _ => read_value<Memory>(log, edit at, format.versioning))
    rebuild(outline, memories, _ => read_value<Message>(log, edit at, format.versioning))
  } catch _ {
    return none
  }

  if filled.summary is not none { at = at.round_up(format.sector_size) }
  filled
}

fn write_outline(outline: Outline, edit out: List<u8>) { bytes.encode_to(outline, edit out) }

fn read_outline(log: [u8], edit at: Int) -> Outline? { bytes.try_decode_at<Outline>(log, edit at) }

fn cut_out<T: Bytes<Anywhere>>(value: T, edit out: List<u8>) -> Hole {
  write_value(value, edit out)
  Hole {}
}

// Returns a batch with other memories, and with each message replaced by what `f` returns.
fn rebuild<OldMemory: Owned, Memory: Owned, Old: Owned, New: Owned, E>(
  batch: Batch<OldMemory, Old>,
  take memories: List<Entry<Memory>>,
  f: fn(Old) -> New fails E,
) -> Batch<Memory, New> fails E {
  tasks = map_entries(batch.tasks, (Task { serial, memory, ticket, state }) => {
    Task { serial, memory, ticket, state: map_state(state, f) }
  })

  letters = map_entries(batch.letters, (Letter { queue, ticket, message }) => {
    Letter { queue, ticket, message: f(message) }
  })

  timers = map_entries(batch.timers, (Timer { serial, owner, deadline, period, message }) => {
    Timer { serial, owner, deadline, period, message: f(message) }
  })

  Batch { memories, tasks, queues: batch.queues, letters, timers, summary: batch.summary }
}

fn map_entries<Old: Owned, New: Owned, E>(
  entries: [Entry<Old>],
  f: fn(Old) -> New fails E,
) -> List<Entry<New>> fails E {
  entries.map(entry => Entry<New> {
    slot: entry.slot,
    value: if entry.value is some(value) { f(value) } else { none },
  })
}

fn map_state<Old: Owned, New: Owned, E>(
  state: TaskState<Old>,
  f: fn(Old) -> New fails E,
) -> TaskState<New> fails E {
  match state {
    :running => :running
    :ready(event) => :ready(map_event(event, f))
    :sending(queue, message) => :sending(queue, f(message))
    :receiving(queue) => :receiving(queue)
    :sleeping => :sleeping
    :calling => :calling
    :calling_once(call) => :calling_once(map_call(call, f))
    :in_doubt(call) => :in_doubt(map_call(call, f))
  }
}

fn map_call<Old: Owned, New: Owned, E>(
  call: OnceOnlyCall<Old>,
  f: fn(Old) -> New fails E,
) -> OnceOnlyCall<New> fails E {
  OnceOnlyCall { device: call.device, message: f(call.message), made_at: call.made_at }
}

fn map_event<Old: Owned, New: Owned, E>(event: Event<Old>, f: fn(Old) -> New fails E) -> Event<New>
    fails E {
  match event {
    :started => :started
    :resumed => :resumed
    :sent => :sent
    :message(message) => :message(f(message))
    :timer(message, times) => :timer(f(message), times)
    :reply(message) => :reply(f(message))
    :device_error(error) => :device_error(error)
  }
}
