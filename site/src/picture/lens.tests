test "a tall window shows the stream running down it" {
  expect Lens { aspect: 2 }.place_under(vec2(0.25, 1)) == vec2(40, 40)
  expect Lens { aspect: 0.5 }.place_under(vec2(1, 0.25)) == vec2(40, 40)
}

test "what's under the fingers stays under them" {
  var view = Lens { aspect: F32(each(0.5, 1.6, 3.0)) }
  held = view.place_under(vec2(0.3, 0.6))
  view.pinch(vec2(0.3, 0.6), vec2(0.4, 0.5), 3)
  expect view.zoom == 3 and (view.place_under(vec2(0.4, 0.5)) - held).length() < 0.01
}

test "zooming all the way out comes back to the whole stream" {
  var view = Lens {}
  view.pinch(vec2(0.9, 0.1), vec2(0.1, 0.9), 100)
  view.pinch(vec2(0, 0), vec2(0, 0), 0.001)
  expect view.camera() == Lens {}.camera()
}
