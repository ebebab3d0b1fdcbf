import ./eye { shows_on }

test "a stripe shows on every one of the 16,777,216 colors" {
  set_time_limit(120s)
  for rgb in 0..1 << 24 {
    ground = Color.from_hex(u32(rgb))
    expect shows_on(ground.stripe(), ground)
  }
}

test "a light gray gets a darker stripe, since a lighter one wouldn't show" {
  gray = Color.from_hex(0xb0b0b0)
  expect gray.stripe() == Color.from_hex(0x919191)
  expect not shows_on(Color.from_hex(0xb5b5b5), gray)
}
