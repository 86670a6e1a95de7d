// Which mayfly the viewer is following, and what becomes of it. It only looks at the colony.
import shading { Vec2 }
import /site/src/rules/colony { Fate }
import ./body { Mayflies, Mayfly }

// `fate` is none while the mayfly lives.
pub data Followed { mayfly: Mayfly, fate: Fate? = none }

// The colony forgets a mayfly as soon as it dies, so `last_seen` keeps it for the card.
pub type Follower {
  last_seen: Followed? = none,
  // The ids of those that have had their turn, since the viewer began following.
  once_followed: Set<Size> = Set(),
}

pub fn Follower.new() -> Follower { Follower {} }

// Of those that haven't had a turn, it favors a nymph that's well grown and hungry, since more is
// about to happen to that one.
pub fn Follower.choose_near(edit self, colony: Mayflies, at: Vec2) {
  last = @last_seen?.mayfly.id
  chosen = colony.insects
    .filter(one => one.life.stage == :clinging and one.id != last)
    .min_by(one => {
      appeal = F32(one.life.hunger) / 3 + F32(one.life.energy) / 150
      (@once_followed.has(one.id), (one.body.at - at).length() - appeal)
    })

  if chosen is some(next) { @once_followed.add(next.id) }
  @last_seen = chosen.map(mayfly => Followed { mayfly })
}

// It's shown each mayfly after its step, with its fate if that step was its last.
pub fn Follower.see(edit self, mayfly: Mayfly, fate: Fate?) {
  if edit @last_seen is some(watched) and watched.mayfly.id == mayfly.id {
    watched = Followed { mayfly, fate }
  }
}

// One that has gone with no fate was taken between its steps, by a trout or the dipper.
pub fn Follower.notice_if_eaten(edit self, colony: Mayflies) {
  if edit @last_seen is some(watched) and watched.fate is none {
    if colony.insects.all(one => one.id != watched.mayfly.id) { watched.fate = :eaten }
  }
}

pub fn Follower.followed(self, colony: Mayflies) -> Followed? {
  claim result?.mayfly.id == @last_seen?.mayfly.id and result?.fate == @last_seen?.fate

  // While it lives, the page shows the mayfly itself, whatever has moved it.
  claim if result is some(shown) and colony.insects.any(one => one.id == shown.mayfly.id) {
    any one in colony.insects { identical(one, shown.mayfly) }
  }

  seen = try @last_seen
  living = colony.insects.first_where(one => one.id == seen.mayfly.id) else return seen
  Followed { ..seen, mayfly: living }
}
