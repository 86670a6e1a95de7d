// The windows that the page supports. test/controls_keep_still.py reads the same list.
import json { Json }

const listing: [u8] = embed "windows.json"

// Each of its widths is tried with each of its heights.
data Family { kind: Text, widths: List<Int>, heights: List<Int> }

Family is Json

pub fn supported_windows() -> List<(Int, Int)> {
  families = json.decode<List<Family>>(listing) catch e { panic("windows.json is wrong: {e}") }
  families.flat_map(
    family => family.widths.flat_map(width => family.heights.map(height => (width, height)))
  )
}

// These are for tests that would take too long in all of them.
pub const a_few_windows = [(320, 480), (375, 667), (568, 320), (1280, 720)]

test "the list has the smallest windows that README.md promises, and none that's smaller" {
  windows = supported_windows()
  expect windows.has((320, 480)) and windows.has((568, 320))
  expect windows.all(
    ((width, height)) => min(width, height) >= 320 and (width >= 568 or height >= 480)
  )
}
