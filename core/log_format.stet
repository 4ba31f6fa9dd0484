// The formats that a log can be in. Every earlier release's snapshots still boot, and tests/golden
// has a sample of each way in which they differ.
//
// - without_kinds.bin has no signature, so it boots without a check of the types.
// - with_kinds.bin has one, and is added to if the types are the same.
// - ends_with_zeros.bin has a last sector of zeros. If a file has lost that, it reads as zeros.
// - in_a_call.bin is from before once-only calls, which only added cases to a task's state.
// - with_a_timer.bin is from before setbacks, so its heartbeat reads as having none.
// - without_versions.bin lacks its records' versions, as all of these may.
//
// Only the last needs a reader of its own, so a root says which `Versioning` its log has.

import bytes { Anywhere, Bytes }
import format { Layout }
import ../storage { SectorSize }

// When a memory or a message has the versions of the records in it. Version 1 is never written.
pub type Versioning =
  // Earlier releases left it to the bytes package, which asks for `is_saved` on the outermost type.
  | if_is_saved
  | always

// This release writes no other.
pub const current_versioning = Versioning.always

// All that a reader has to be told of a log. Each snapshot in it is padded to a whole sector.
pub data LogFormat { sector_size: SectorSize, versioning: Versioning }

// Whether a memory or a message with this layout has its records' versions.
pub fn Versioning.covers(self, layout: Layout) -> Bool { self is :always or says_is_saved(layout) }

// A layout's `has_versions` is about what the bytes package does unasked, and not about any log.
inline fn says_is_saved(layout: Layout) -> Bool { layout.has_versions }

// Writes a memory or a message, with the current versioning.
pub fn write_value<T: Bytes<Anywhere>>(value: T, edit out: List<u8>) {
  // Asking for the layout is also what makes `stet check` refuse a type that contains itself.
  if says_is_saved(bytes.layout<T, Anywhere>) { return bytes.encode_to(value, edit out) }

  // Without `is_saved`, that would leave out the versions of the records in the value.
  var writer = bytes.Out.onto(edit out)
  writer.use_versions()
  value.put_whole(edit writer)
  if not writer.fits() { panic("a value is nested too deeply to be saved") }
  writer.back(edit out)
}

pub data Unreadable {}

// Reads the memory or message at `at`, and moves `at` past it.
pub fn read_value<T: Owned + Bytes<Anywhere>>(log: [u8], edit at: Int, versioning: Versioning) -> T
    fails Unreadable {
  match versioning {
    :if_is_saved => bytes.try_decode_at<T>(log, edit at) else fail Unreadable {}
    :always => {
      var reader = bytes.In.of(log, at) else fail Unreadable {}
      _ = reader.use_versions(true)
      value = T.get_whole(edit reader) else fail Unreadable {}
      reader.moved(edit at)
      value
    }
  }
}
