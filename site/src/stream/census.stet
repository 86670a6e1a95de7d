// The figures that the page shows.
import ./body { Mayflies }

pub data Census {
  eggs: Int,
  clinging: Int,
  drifting: Int,
  winged: Int,
  living: Int,
  eaten: Int,
  washed_out: Int,
  finished: Int,
  total: Int,
}

pub fn Census.of(colony: Mayflies) -> Census {
  // The figures on the page add up.
  claim result.total == result.living + result.eaten + result.washed_out + result.finished
  claim result.living == result.eggs + result.clinging + result.drifting + result.winged
  claim (result.living, result.eaten, result.washed_out, result.finished)
    == (colony.insects.size, colony.eaten, colony.washed_out, colony.finished)

  Census {
    eggs: colony.insects.count(one => one.life.stage == :egg),
    clinging: colony.insects.count(one => one.life.stage == :clinging),
    drifting: colony.insects.count(one => one.life.stage == :drifting),
    winged: colony.insects.count(one => one.life.stage == :winged),
    living: colony.insects.size,
    eaten: colony.eaten,
    washed_out: colony.washed_out,
    finished: colony.finished,
    total: colony.total(),
  }
}
