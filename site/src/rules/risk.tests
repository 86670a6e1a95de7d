test "among trout, noon seems nearly twice as risky as midnight" {
  noon = Senses { light: 100, fish: 80, current: 30, caution: 20 }
  expect noon.risk() == 86
  expect Senses { ..noon, light: 0 }.risk() == 46
}

test "fast water and a cautious temper each add to the risk" {
  calm = Senses { light: 0, fish: 0, current: 0, caution: 0 }
  expect calm.risk() == 25
  expect Senses { ..calm, current: 60 }.risk() == 35
  expect Senses { ..calm, caution: 60 }.risk() == 55
}
