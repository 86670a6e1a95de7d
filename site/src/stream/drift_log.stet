// How many nymphs let go in each hour of the last day.

pub type Hour = Int where 0 <= it < 24

pub type DriftLog { pub readonly counts: [Size; 24] = [0; 24], pub readonly hour: Hour }

pub fn DriftLog.new(hour: Hour) -> DriftLog { DriftLog { hour } }

// A new hour takes the place of the same hour yesterday.
pub fn DriftLog.move_to(edit self, hour: Hour) {
  if hour != @hour { @counts[hour] = 0 }
  @hour = hour
}

pub fn DriftLog.add_one(edit self) { @counts[@hour] += 1 }

test "an hour's count lasts until that hour comes round again" {
  var log = DriftLog.new(5)
  log.add_one()
  log.move_to(5)
  log.add_one()
  log.move_to(6)
  log.add_one()
  expect log.counts[4..8] == [0, 2, 1, 0]
  log.move_to(5)
  expect log.counts[4..8] == [0, 0, 1, 0]
}
