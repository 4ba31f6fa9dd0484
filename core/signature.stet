// What kind of value each part of the user's types holds, so that a boot can tell if that changed.
//
// The bytes of a value have the names of its fields and cases, and a reader refuses one that it
// doesn't know. But they don't say whether 90 is a count, a letter or a number of microseconds.

import bytes { Anywhere, Bytes }
import crc
import format { Declared, Laid, Layout, Written }
import ./log_format { Versioning }

pub type Kind =
  | bool
  | char
  | integer
  | decimal(Int)
  | float
  | text
  | bytes
  | moment
  | duration
  | list
  | set
  | map
  | tuple
  | other

// A part is known by a checksum of its path through the fields, cases and items that hold it.
pub data Signature { kinds: Map<u32, Kind> = Map() }

// The signature of these types in a log with this versioning.
pub fn Signature.of<Memory: Bytes<Anywhere>, Message: Bytes<Anywhere>>(
  versioning: Versioning,
) -> Signature {
  var signature = Signature {}
  signature.add_root(bytes.layout<Memory, Anywhere>, "memory", versioning)
  signature.add_root(bytes.layout<Message, Anywhere>, "message", versioning)
  signature
}

// A part that only one of them has is left to the reader, which may have a default for it.
pub fn Signature.agrees_with(self, saved: Signature) -> Bool {
  @kinds.all((path, kind) => (saved.kinds.get(path) else kind) == kind)
}

// The types that make up a memory or a message.
type Types { declared: [Declared], are_versions_saved: Bool }

fn Signature.add_root(edit self, layout: Layout, path: Str, versioning: Versioning) {
  types = Types { declared: layout.types, are_versions_saved: versioning.covers(layout) }
  @add(types, layout.root, path)
}

fn Signature.add(edit self, types: Types, part: Written, path: Str) {
  match part {
    // allow(may-not-terminate): a type that contains itself can't be saved.
    :named(index) => @add_declared(types, types.declared[index].laid, path)
    :optional(_) | :boxed(_) | :frozen(_) => for inner in part.parts() { @add(types, inner, path) }
    else => {
      @note(path, kind_of(part))
      for index, inner in part.parts() { @add(types, inner, "{path}[{index}]") }
    }
  }
}

fn Signature.add_declared(edit self, types: Types, declared: Laid, path: Str) {
  match declared {
    // If versions are saved, each has paths of its own, so `upgrade` is free to change a field.
    :record(record) => {
      version = if types.are_versions_saved { record.version } else { 1 }
      for member in record.members { @add(types, member.value, "{path}/{version}.{member.name}") }
      if version > 1 and record.before is some(before) {
        // Even if no field has a kind, a log that lacks this version has another signature.
        @note("{path}/{version}", :other)
        @add(types, before, path)
      }
    }
    :variant(variant) => for case in variant.cases {
      for index, value in case.values { @add(types, value, "{path}:{case.name}[{index}]") }
    }
    :wrapper(inner, _, _) | :stand_in(inner, _) | :cells(inner, _, _) => @add(types, inner, path)
    :text(_) => @note(path, :text)
    :store(_) | :by_hand => @note(path, :other)
  }
}

fn Signature.note(edit self, path: Str, kind: Kind) { @kinds[crc.crc32c(0, path)] = kind }

// A number's width isn't part of its kind, since the reader refuses one that doesn't fit.
fn kind_of(part: Written) -> Kind {
  match part {
    :bool => :bool
    :char => :char
    :int | :within(_, _) | :uint => :integer
    :decimal(places) => :decimal(places)
    :float | :f32 => :float
    :text | :str | :ascii => :text
    :bytes | :byte_borrow | :byte_array(_) => :bytes
    :moment => :moment
    :duration | :seconds => :duration
    :list(_, _) | :slice(_, _) | :array(_, _, _) => :list
    :set(_) => :set
    :map(_, _, _, _) => :map
    :tuple(_) => :tuple
    else => :other
  }
}
