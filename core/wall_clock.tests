// Times are in seconds since 1970.
fn judge_at(wall: Int, from: Int?, now: Int) -> Verdict {
  setback = from.map(seconds => Setback { from: Moment.from_seconds(seconds) })
  judge(Timeline { wall: Moment.from_seconds(wall) }, setback, Moment.from_seconds(now))
}

fn setback_at(wall: Int, from: Int?, now: Int) -> Int? {
  judge_at(wall, from, now).trust.setback()?.from.seconds()
}

test setback_at {
  600, none, 600 => none
  600, none, 599 => 600
  20, 600, 0     => 600
  20, 600, 30    => 600
  20, 600, 600   => none
  700, 600, 650  => 700
}

type Fate = measured(Duration) | counted_once_set | never_counted

// Times are in seconds since the start of 2020.
fn fate_of_outage(wall: Int, from: Int?, now: Int) -> Fate {
  start = start_of_2020.seconds()
  verdict = judge_at(start + wall, from.map(seconds => start + seconds), start + now)
  if verdict.outage is some(length) { return :measured(length) }
  if verdict.trust is :awaiting_count(_) { :counted_once_set } else { :never_counted }
}

test fate_of_outage {
  -1, none, 600 => :never_counted
  -1, none, -2  => :never_counted
  0, none, 600  => :measured(600s)
  20, 600, 30   => :measured(10s)
  20, none, 19  => :counted_once_set
  20, none, -99 => :counted_once_set
  20, 600, 19   => :never_counted
}
