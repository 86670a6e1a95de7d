import random

fn new_bed(seed: Int) -> Bed {
  var rng = random.new(seed)
  Bed.new(edit rng)
}

test "the stones lie in the water, and each can be found by its center" {
  bed = new_bed(each(1..6))
  expect bed.stones.size >= 50
  for index, one in bed.stones {
    expect channel.from_bank(one.center) > one.radius - 0.01
    expect bed.stone_at(one.center) == index
  }
}

// Whether any of the stone lies on the line across the stream at `x`.
pub fn crosses(one: Stone, x: F32) -> Bool {
  List
    .filled_by(501, k => F32(k - 250) / 200)
    .any(across => one.covers(vec2(x, one.center.y + across * one.radius)))
}

test "a stone's end is where its outline ends, to a hundredth of a unit" (seed: u16) {
  for one in new_bed(seed).stones {
    expect crosses(one, one.end() - 0.01) and not crosses(one, one.end() + 0.01)
  }
}

test "a meal is just the film that was scraped away, and comes from that one spot" {
  var bed = new_bed(1)
  (at, before) = (bed.stones[3].center + vec2(1, -2), bed.film)
  var eaten = 0
  for _ in 0..50 { eaten += bed.graze(3, at) }

  expect eaten > 100 and 0 <= bed.film_at(3, at) < 0.02
  expect ((before.sum() - bed.film.sum()) * cell_energy).is_near(F32(eaten), 2)
  expect bed.film_at(3, at + vec2(0.5, 0)) > 0.6 and bed.film_at(3, at + vec2(0, 0.5)) > 0.6
}

test "bare rock grows back in about two days of light, and never past full" {
  var bed = new_bed(1)
  at = bed.stones[0].center
  for _ in 0..50 { _ = bed.graze(0, at) }
  for _ in 0..10 { bed.grow(1) }
  expect bed.film_at(0, at) < 0.15
  for _ in 0..100 { bed.grow(1) }
  expect bed.film_at(0, at) > 0.9 and bed.film.all(thickness => thickness <= 1)
}

test "no two stones share any film, even for a nymph that has strayed over the edge" {
  bed = new_bed(each(1..6))
  var first = 0
  for one in bed.stones {
    size = Int(one.side) * Int(one.side)
    for corner in [vec2(-9, -9), vec2(9, -9), vec2(-9, 9), vec2(9, 9)] {
      expect first <= Int(one.cell(one.on_film(one.center + corner * 2))) < first + size
    }

    first += size
  }

  expect first == bed.film.size
}

test "each cell of film lies where a nymph would find it, even on a stone that's been moved" {
  var bed = new_bed(1)
  bed.lift(3, bed.stones[3].center)
  bed.carry(vec2(80, 0))
  _ = bed.shift(1)
  spots = bed.spots()
  expect spots.size == bed.film.size
  for one in bed.stones {
    for k in Int(one.first_cell)..Int(one.first_cell + one.side * one.side) {
      for nearby in [vec2(-0.24, -0.24), vec2(0.24, 0.24)] {
        expect Int(one.cell(one.on_film(spots[k] + nearby))) == k
      }
    }
  }
}
