// Numbered slots for kernel objects, which can be frozen in constant time and then read out a few
// at a time while they go on changing. An object that's about to change before it has been read out
// is copied first.

pub type Slot = u32

// What a slot held when the table was frozen. It's none if the slot was vacant.
pub data Entry<T: Owned> { slot: Slot, value: T? }

// Freezing the table begins a new epoch. A cell's stamp is the epoch in which it last changed, or
// `unchanged` once that change has been read out.
type Cell<T: Owned> { stamp: Int, value: T? }

const unchanged = -1

pub data Copying { count: Int = 0, longest: Duration = 0s }

pub type Table<T: Owned + Copy> {
  cells: List<Cell<T>> = [],
  vacant: List<Slot> = [],
  epoch: Size = 1,
  // The slots that have changed in this epoch.
  changed: List<Slot> = [],

  // A full freeze still owes the slots below `full_end`, and any other owes those in `pending`.
  full_end: Size = 0,
  pending: List<Slot> = [],
  copies: List<Entry<T>> = [],
  reserved: Size = 0,

  // What has been copied since the table was last frozen.
  pub readonly copying: Copying = Copying {},
}

pub fn Table.new() -> Table<T> { Table<T> {} }

// Makes a table in which nothing has changed yet.
pub fn Table.restore(take values: List<T?>) -> Table<T> {
  var table = Table<T> {}
  table.cells.reserve(values.size)
  for value in take values {
    if value is none { table.vacant.push(u32(table.cells.size)) }
    table.cells.push(Cell { stamp: unchanged, value })
  }

  table.reserve_for(table.cells.size)
  table
}

// The number of slots, including vacant ones.
pub fn Table.size(self) -> Size { @cells.size }

pub fn Table.get(self, slot: Slot) -> read T? { try (try @cells.get(slot)).value }

pub fn Table.at(self, slot: Slot) -> read T { @get(slot) else panic("the slot is vacant") }

// Lists the slots that are in use.
pub fn Table.slots_sorted_by(self, key: fn(T) -> Int) -> List<Slot> {
  var keyed = List<(Int, Slot)>()
  for slot, cell in @cells {
    if cell.value is some(value) { keyed.push((key(value), u32(slot))) }
  }

  keyed.sort_by_int(pair => pair.0)
  keyed.map(pair => pair.1)
}

pub fn Table.add(edit self, take value: T) -> Slot {
  slot = @vacant.pop() else { @add_slot() }
  @touch(slot)
  @cells[slot].value = value
  slot
}

fn Table.add_slot(edit self) -> Slot {
  slot = u32(@cells.size)
  @cells.push(Cell { stamp: unchanged, value: none })
  if @cells.size > @reserved { @reserve_for(2 * @cells.size) }
  slot
}

// These lists never have more items than the table has slots. Making room for them as the table
// grows means that a first change never has to wait for a long list to move.
fn Table.reserve_for(edit self, slots: Size) {
  @changed.reserve(slots - @changed.size)
  @pending.reserve(slots - @pending.size)
  @copies.reserve(slots - @copies.size)
  @reserved = slots
}

pub fn Table.change(edit self, slot: Slot) -> edit T {
  @touch(slot)
  @cells[slot].value else panic("the slot is vacant")
}

pub fn Table.remove(edit self, slot: Slot) -> T {
  @touch(slot)
  @vacant.push(slot)
  @cells[slot].value.take() else panic("the slot is vacant")
}

// Every change to a cell comes after this.
inline fn Table.touch(edit self, slot: Slot) {
  if @cells[slot].stamp != @epoch { @note_first_change(slot) }
}

fn Table.note_first_change(edit self, slot: Slot) {
  if @owes(slot) {
    start = Clock.monotonic()
    @copies.push(Entry { slot, value: @cells[slot].value })
    @copying.count += 1
    @copying.longest = max(@copying.longest, Clock.monotonic() - start)
  }

  @cells[slot].stamp = @epoch
  @changed.push(slot)
}

// Whether a slot that hasn't changed in this epoch has yet to be read out.
fn Table.owes(self, slot: Slot) -> Bool {
  slot < @full_end or (not @pending.is_empty() and @cells[slot].stamp == @epoch - 1)
}

// Fixes what `read_out` will give: every slot if `is_full`, and otherwise those that have changed
// since the last freeze.
pub fn Table.freeze(edit self, is_full: Bool) {
  require not @is_frozen()

  if is_full { @full_end = @cells.size } else { swap(edit @changed, edit @pending) }
  @changed.clear()
  @epoch += 1
  @copying = Copying {}
}

pub fn Table.is_frozen(self) -> Bool {
  @full_end > 0 or not @pending.is_empty() or not @copies.is_empty()
}

// Does one step of reading out, and returns a frozen slot unless the step found one that it already
// has a copy of. Copies go first, so that their memory is given back soon.
pub fn Table.read_out(edit self) -> Entry<T>? {
  if @copies.pop() is some(entry) { return entry }
  slot = try @next_owed()
  edit cell = @cells[slot]
  if cell.stamp == @epoch { return none }
  cell.stamp = unchanged
  Entry { slot, value: cell.value }
}

fn Table.next_owed(edit self) -> Slot? {
  if @full_end == 0 { return @pending.pop() }
  @full_end -= 1
  u32(@full_end)
}

// Gives up on reading out. That forgets which slots had changed, so the next freeze has to be full.
pub fn Table.thaw(edit self) {
  @full_end = 0
  @pending.clear()
  @copies.clear()
}
