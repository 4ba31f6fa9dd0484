import ./timeline { Timeline }

// What the kernel has done since its first boot, leaving out any work that an outage undid.
pub data Totals {
  time: Timeline,
  // The part of its age for which it had power.
  running_time: Duration = 0s,
  tickets: Int = 0,
  steps: Int = 0,
  messages: Int = 0,
}
