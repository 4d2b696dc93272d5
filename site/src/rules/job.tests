test "the limits follow the air" {
  expect Job {}.limits(WhatIf {}) == Limits { bucket: 120 * 60, patch: 20 * 60 }
  expect Job {}.limits(WhatIf { warmer_air: true }) == Limits { bucket: 84 * 60, patch: 14 * 60 }
  expect Job { air: 9 }.limits(WhatIf {}) == Limits { bucket: 160 * 60, patch: 27 * 60 }
}

test "smaller patches are half the size, rounded up" {
  expect Job { patch_tiles: 7 }.patch_size(WhatIf { smaller_patches: true }) == 4
}
