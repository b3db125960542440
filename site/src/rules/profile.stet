// The water's surface from the river below to the river above. The hydraulics only propose a level
// for each pool, in floating point. The drops come from here, so no rounding can lose part of the
// fall.
import ./units { Millimeters }

// Returns the river below, then each pool, and then the river above. A proposed level is moved only
// if water would have to run uphill to reach it.
pub fn surface(
  downstream: Millimeters,
  proposed: [Millimeters],
  upstream: Millimeters,
) -> List<Millimeters> {
  claim result.size == proposed.size + 2
  claim result[0] == downstream and result[result.size - 1] == upstream
  claim if downstream <= upstream {
    every i in 1..result.size { result[i - 1] <= result[i] }
  }

  claim every i, level in proposed {
    if downstream > upstream or result[i] <= level <= upstream { result[i + 1] == level }
  }

  var levels: List<Millimeters> = [downstream]
  for i, level in proposed {
    levels.push(if downstream <= upstream { min(max(level, levels[i]), upstream) } else { level })
  }

  levels.push(upstream)
  levels
}

pub fn drops(levels: [Millimeters]) -> List<Millimeters> {
  require levels.size >= 1
  claim result.size == levels.size - 1
  claim every i, drop in result { drop == levels[i + 1] - levels[i] }
  claim result.sum() == levels[levels.size - 1] - levels[0]

  var found = List<Millimeters>()
  for i in 1..levels.size { found.push(levels[i] - levels[i - 1]) }
  found
}

expect surface(100, [90, 150, 140, 320], 300) == [100, 100, 150, 150, 300, 300]
expect drops(surface(300, [200], 100)) == [-100, -100]
