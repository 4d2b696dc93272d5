test "the limits follow the air" {
  expect Job {}.limits(WhatIf {}) == Limits { bucket: 120 * 60, patch: 20 * 60 }
  expect Job {}.limits(WhatIf { warmer_air: true }) == Limits { bucket: 84 * 60, patch: 14 * 60 }
  expect Job { air: 9 }.limits(WhatIf {}) == Limits { bucket: 160 * 60, patch: 27 * 60 }
}

test "smaller patches are half the size, rounded up" {
  expect Job { patch_tiles: 7 }.patch_size(WhatIf { smaller_patches: true }) == 4
}

test "every time of day reads back as it's written, and none is finer than a minute" {
  for minutes in 0..24 * 60 {
    expect ClockTime.read("{ClockTime(minutes)}") == ClockTime(minutes)
  }

  expect "{at(9, 5)}" == "09:05" and at(9, 5).seconds() == 32700
  for text in ["", "9", "09:60", "24:00", "09:10:30"] { expect ClockTime.read(text) is none }
}
