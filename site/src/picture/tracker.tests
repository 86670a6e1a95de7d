import shading { vec2 }
import ./clearing { Area }

const foot = vec2(158, 0)

// A phone that's upright, with a card over the lower half of it.
fn following_on_a_phone(edit view: Lens) -> Tracker {
  var tracker = Tracker {}
  view.aspect = 0.5
  tracker.clearing.fit(vec2(400, 800), [Area { low: vec2(0, 450), high: vec2(400, 800) }])
  tracker.start_following(view)
  for _ in 0..120 { tracker.step(edit view, foot, :idle) }
  tracker
}

fn end_of(view: Lens) -> F32 { view.camera().top_left.x + view.camera().size.x }

test "the view goes no farther past the foot than the ring needs" {
  var view = Lens {}
  _ = following_on_a_phone(edit view)

  // A unit is 17.5 pixels. The card takes 350 of them, and the margin 12.
  expect end_of(view).is_near(158 + 1.9 + (350 + 12) / 17.5, 0.01)
}

test "from farther out, or with nothing to follow, the view comes back to the stream" {
  var view = Lens {}
  var tracker = following_on_a_phone(edit view)
  (zoom, followed) = each((1.0, some(foot)), (2.33, foot), (3.5, none))
  tracker.wanted_zoom = F32(zoom)
  for _ in 0..180 { tracker.step(edit view, followed, :idle) }
  expect view.aside == Vec2.zero() and end_of(view).is_near(160, 0.001)
}

test "the view glides to another nymph, and to one that a drag has carried off" {
  var view = Lens {}
  var tracker = following_on_a_phone(edit view)
  if each(false, true) {
    tracker.start_following(view)
  } else {
    tracker.step(edit view, foot, :dragging)
  }

  for _ in 0..120 {
    before = view.middle()
    tracker.step(edit view, vec2(60, 0), :idle)
    expect (view.middle() - before).length() < 10
  }

  expect (view.middle() - vec2(60, 0)).length() < 0.1
}

test "the view doesn't move when the card shrinks" {
  var view = Lens {}
  var tracker = following_on_a_phone(edit view)
  before = view.middle()
  tracker.clearing.fit(vec2(400, 800), [Area { low: vec2(0, 600), high: vec2(400, 800) }])
  tracker.step(edit view, foot, :idle)
  expect (view.middle() - before).length() < 0.01
}

test "what's under the fingers stays under them, when the view has moved aside" {
  var view = Lens {}
  _ = following_on_a_phone(edit view)
  held = view.place_under(vec2(0.5, 0.2))
  view.pinch(vec2(0.5, 0.2), vec2(0.5, 0.25), 1.2)
  expect (view.place_under(vec2(0.5, 0.25)) - held).length() < 0.01
}

test "a zoom that the viewer chooses stays, until the whole stream is asked for" {
  var view = Lens {}
  var tracker = following_on_a_phone(edit view)
  if each(false, true) {
    tracker.zoom_by(edit view, 1.5)
  } else {
    tracker.pinch(edit view, vec2(0.5, 0.2), vec2(0.5, 0.2), 1.5)
  }

  for _ in 0..120 { tracker.step(edit view, foot, :idle) }
  expect view.zoom == 5.25
  tracker.show_whole_stream()
  for _ in 0..120 { tracker.step(edit view, none, :idle) }
  expect view.zoom == 1
}
