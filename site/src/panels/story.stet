// What the card says about the mayfly that the viewer is following.
import /site/src/rules/life { Scales }
import /site/src/stream/body { Mayfly }
import /site/src/stream/follower { Followed }
import /site/src/stream/habitat { Habitat }
import /site/src/stream/nymph

// Above these levels, the card calls a nymph that's holding on frightened, or hungry.
const frightened_above = 30
const hungry_above = 55

// `scales` are the card's three bars.
pub data Story { line: Text, scales: Scales }

pub fn Story.of(followed: Followed, around: Habitat) -> Story {
  // It never says that a nymph is holding on while a bar is past the risk.
  claim if followed.fate is none and result.line.contains("holding on") {
    result.scales.hunger <= result.scales.risk and result.scales.alarm <= result.scales.risk
  }

  // The bars show its latest choice, unless that was made upstream, before it let go.
  (life, body) = (followed.mayfly.life, followed.mayfly.body)
  scales = if life.has_just_landed() { nymph.feelings(life, body, around) } else { life.scales }
  Story { line: tell(followed, around), scales }
}

fn tell(followed: Followed, around: Habitat) -> Text {
  eggs = followed.mayfly.life.eggs_laid
  match followed.fate {
    none => doing(followed.mayfly, around)
    some(:eaten) => "It has been eaten."
    some(:washed_out) => "It has been washed out of the valley."
    some(:finished) if eggs > 0 => "It laid {eggs.with_noun("egg", "eggs")}, and its life is over."
    some(:finished) => "It died without laying."
  }
}

fn doing(mayfly: Mayfly, around: Habitat) -> Str {
  scales = mayfly.life.scales
  match mayfly.life.stage {
    :egg => "It's waiting to hatch."
    :drifting if scales.alarm > scales.risk => "It let go in alarm."
    :drifting => "It let go from hunger."
    :winged => "It's flying upstream to lay."
    :clinging if mayfly.life.has_just_landed() => "It has just landed."
    :clinging if scales.alarm > frightened_above => "It's frightened, but holding on."
    :clinging if mayfly.life.is_ready_for_wings() => waiting_for_wings(around)
    :clinging if mayfly.body.stone is none => "It's crawling to another stone."
    :clinging if scales.hunger > hungry_above => "It's hungry, but holding on."
    :clinging => "It's grazing."
  }
}

fn waiting_for_wings(around: Habitat) -> Str {
  if around.weather.is_in_spate() { return "It's grown, and waiting for the spate to pass." }
  if around.time.is_evening() { return "It's grown, and about to take wing." }
  "It's grown, and waiting for evening."
}
