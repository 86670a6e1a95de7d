import random
import shading { vec2 }
import /site/src/rules/colony { Fate }
import /site/src/rules/life { Life, energy_for_wings }
import /site/src/stream/body { Body }
import /site/src/stream/habitat { level }
import /site/src/stream/scenes { empty_world, step_seconds }
import /site/src/stream/world { World }

fn mayfly_with(life: Life) -> Mayfly {
  var rng = random.new(1)
  Mayfly { id: 0, life, body: Body.new(edit rng, vec2(0, 0), 0) }
}

fn line_at_noon(life: Life) -> Text {
  Story.of(Followed { mayfly: mayfly_with(life) }, empty_world(12).habitat).line
}

test "the card gives the reason that a nymph let go" {
  var hungry = Life.nymph(1000), alarmed = Life.nymph(1000)
  expect line_at_noon(hungry) == "It's grazing."
  for _ in 0..60 { hungry.undergo(:beat) }
  hungry.undergo(:weigh(alarm: 0, risk: 90))
  expect line_at_noon(hungry) == "It's hungry, but holding on."
  hungry.undergo(:weigh(alarm: 40, risk: 50))
  expect line_at_noon(hungry) == "It let go from hunger."
  alarmed.undergo(:weigh(alarm: 60, risk: 50))
  expect line_at_noon(alarmed) == "It let go in alarm."
}

test "the card says what a nymph that's holding on is doing" {
  (is_on_a_stone, hunger, alarm, line) = each(
    (true, 0, 30, "It's grazing."),
    (true, 0, 31, "It's frightened, but holding on."),
    (true, 55, 0, "It's grazing."),
    (true, 56, 0, "It's hungry, but holding on."),
    (false, 60, 0, "It's crawling to another stone."),
  )
  var mayfly = mayfly_with(Life.nymph(1000))
  if not is_on_a_stone { mayfly.body.stone = none }
  for _ in 0..hunger { mayfly.life.undergo(:beat) }
  mayfly.life.undergo(:weigh(alarm: alarm, risk: 90))
  expect Story.of(Followed { mayfly }, empty_world(12).habitat).line == line
}

fn ending(life: Life, fate: Fate) -> Text {
  Story.of(Followed { mayfly: mayfly_with(life), fate }, empty_world(12).habitat).line
}

test "the card tells how its life ended" {
  expect ending(Life.nymph(1000), :washed_out) == "It has been washed out of the valley."

  var mother = Life.nymph(energy_for_wings)
  mother.undergo(:emerge)
  expect line_at_noon(mother) == "It's flying upstream to lay."
  expect ending(mother, :finished) == "It died without laying."
  expect mother.pay_for_egg()
  expect ending(mother, :finished) == "It laid 1 egg, and its life is over."
  expect mother.pay_for_egg()
  expect ending(mother, :finished) == "It laid 2 eggs, and its life is over."
  expect ending(mother, :eaten) == "It has been eaten."
}

test "a nymph that let go from hunger has just landed too, until its next choice" {
  var life = Life.nymph(1000)
  for _ in 0..60 { life.undergo(:beat) }
  life.undergo(:weigh(alarm: 0, risk: 50))
  life.undergo(:settle)
  expect line_at_noon(life) == "It has just landed."
  life.undergo(:weigh(alarm: 0, risk: 90))
  expect line_at_noon(life) == "It's hungry, but holding on."
}

test "a grown nymph waits for the evening or for a spate to pass, unless it's frightened" {
  (hour, usual_line) = each(
    (15, "It's grown, and waiting for evening."),
    (16.99, "It's grown, and waiting for evening."),
    (17, "It's grown, and about to take wing."),
    (18.5, "It's grown, and about to take wing."),
    (19.49, "It's grown, and about to take wing."),
    (19.5, "It's grown, and waiting for evening."),
  )
  (is_wet, alarm) = (each(false, true), each(0, 40))
  var world = empty_world(F32(hour)), life = Life.nymph(energy_for_wings)
  if is_wet { world.start_spate() }
  life.undergo(:weigh(alarm: alarm, risk: 80))
  expect Story.of(Followed { mayfly: mayfly_with(life) }, world.habitat).line == match is_wet {
    _ if alarm == 40 => "It's frightened, but holding on."
    true => "It's grown, and waiting for the spate to pass."
    false => usual_line
  }
}

fn expect_true_story(one: Mayfly, has_just_landed: Bool, around: Habitat) {
  Story { line, scales } = Story.of(Followed { mayfly: one }, around)
  expect (line == "It has just landed.") == has_just_landed
  if line.contains("holding on") { expect max(scales.hunger, scales.alarm) <= scales.risk }
  if has_just_landed {
    expect scales.hunger == one.life.hunger and scales.alarm == level(one.body.alarm)
    expect scales.risk == around.senses(one.body.at, one.body.caution()).risk()
  } else {
    expect scales == one.life.scales
  }
}

test "through a spate and a night of jolts, every mayfly's card is true at every step" {
  set_time_limit(3m)
  var stream = World.new(7), landing_ages = Map<Int, Int>(), jolted_on_landing = 0
  stream.start_spate()
  for step in 0..16 * 64 {
    adrift =
      Set.of(stream.mayflies.insects.filter(one => one.life.stage == :drifting).map(one => one.id))
    stream.step(step_seconds)
    if step % 16 == 0 {
      stream.begin_drag(stream.habitat.bed.stones[step / 16 % 50].center)
      stream.end_drag()
    }

    // A nymph that's holding on chooses on each beat, and each adds one to its age.
    for one in stream.mayflies.insects {
      is_clinging = one.life.stage == :clinging
      if is_clinging and adrift.has(one.id) { landing_ages[one.id] = one.life.age }
      has_just_landed = is_clinging and landing_ages.get(one.id) == one.life.age
      expect_true_story(one, has_just_landed, stream.habitat)
      if has_just_landed and one.body.alarm > 0 { jolted_on_landing += 1 }
    }
  }

  expect landing_ages.size > 200 and jolted_on_landing > 0
}
