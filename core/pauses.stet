// The longest that tasks were held up by each part of taking snapshots.
pub data Pauses {
  // Capturing every object at one instant.
  capture: Duration = 0s,
  // Copying one object that was about to change.
  first_change: Duration = 0s,
  // One call of `save`, including any time that the storage took to return.
  slice: Duration = 0s,
}

internal fn Pauses.include(edit self, other: Pauses) {
  @capture = max(@capture, other.capture)
  @first_change = max(@first_change, other.first_change)
  @slice = max(@slice, other.slice)
}
