// Tests that the picture shows things where the world has them.
import shading { vec2 }
import test_tabs
import ./looking { Visit, brightness, is_blue, is_brown, is_gold, is_green }
import ./places { film_patches, flank_of, is_clear_of_trout, nearly_all, open_water }

with test_tabs

test "the first picture has green stones with bright grazed patches, in blue water" {
  set_time_limit(5m)
  var visit = Visit()
  visit.look()
  expect not visit.tab.is_visible("This page needs WebGPU.")
  (thick, bare) = (film_patches(visit.twin, 0.8, 1), film_patches(visit.twin, 0, 0.2))
  gaps = open_water(visit.twin)

  // Twelve runs had at least 7 bare patches, and there were over 35 of each of the others.
  expect thick.size > 20 and bare.size > 3 and gaps.size > 20
  expect nearly_all(thick, at => is_green(visit.color_of(at)))
  expect nearly_all(gaps, at => is_blue(visit.color_of(at)))

  // Thick film has a brightness of about 90. Bare rock has from 146 to 224, by its stone and shade.
  expect nearly_all(thick, at => brightness(visit.color_of(at)) < 125)
  expect bare.all(at => brightness(visit.color_of(at)) > 125)
  expect bare.sum(at => brightness(visit.color_of(at))) > bare.size * 150
  expect is_green(visit.color_of(vec2(80, 40)))
  expect visit.tab.browser_messages() == []
}

test "grown nymphs and trout are drawn where they are" {
  set_time_limit(5m)
  var visit = Visit()
  visit.look()

  grown = visit.twin.mayflies.insects.filter(
    one => one.life.stage == :clinging
      and one.life.energy > 4000
      and is_clear_of_trout(visit.twin, one.body.at)
  )[..12]
  expect grown.all(one => visit.shows(one.body.at, is_brown))

  trout = visit.twin.habitat.shoal.fish
  expect trout.size == 3
    and trout.all(fish => visit.shows(flank_of(fish), color => color.r > color.g + 10))
}

test "the evening brings a golden hatch, and the night is dark with its eggs and drifters shining" {
  set_time_limit(8m)
  var visit = Visit()
  visit.skip(21)
  visit.look()
  flying =
    visit.twin.mayflies.insects.filter(one => one.body.height > 0.5 and one.body.at.x > 3)[..10]
  expect flying.all(one => visit.shows(one.body.at, is_gold))

  mossy = brightness(visit.color_of(vec2(80, 36)))
  visit.skip(9)
  visit.look()
  spent = visit.twin.habitat.spent.filter(adult => 1 < adult.age < 2.5)[..4]
  expect spent.all(adult => visit.shows(adult.at, color => color.r > color.b + 30))

  visit.skip(7)
  visit.look()
  expect 5 < brightness(visit.color_of(vec2(80, 36))) < mossy
  eggs = visit.twin.mayflies.insects.filter(one => one.life.stage == :egg)[..10]
  expect eggs.all(egg => visit.shows(egg.body.at, color => brightness(color) > 130))

  // These have only just let go, so none of them can land while the picture is being taken.
  adrift = visit.twin.mayflies.insects.filter(
    one => one.life.stage == :drifting
      and 0.4 < one.body.seconds_in_stage < 1.1
      and one.body.at.x < 155
  )
  expect adrift.size >= 4 and adrift.all(one => visit.shows(one.body.at, color => color.b > 150))
}

test "the dipper starts on the bank, with a dark back and a white bib" {
  set_time_limit(5m)
  var visit = Visit()
  visit.look()
  expect visit.shows_dipper()
}

test "sunlit ferns stand out from the dark moss" {
  set_time_limit(5m)
  var visit = Visit()
  visit.look()
  line = List.filled_by(60, k => vec2(F32(k) * 0.9 + 100, 33))
  expect line.any(at => is_green(visit.color_of(at)) and visit.color_of(at).g > 140)
}
