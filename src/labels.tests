import ./tokens { Mistake }

// Reads the label of a clip that's ten frames long.
fn labeled(label: Str) -> Clip {
  words = tokens.split("[{label}")
  read_clip(words[0], words[1..], 0, 10)
}

expect labeled("sh010 1001") == Clip { shot: "sh010", start: 0, end: 10, source: 1001 }
expect labeled("cafe\u{301} 1").shot == labeled("caf\u{e9} 1").shot

test "a speed and a transparent mark come in either order" {
  clip = labeled(each("a 1 50% transparent", "a 1 transparent 50%"))
  expect clip.speed == 500_000 and clip.is_transparent
}

test "speeds are read exactly" {
  expect labeled("a 1 100.1001%").speed == 1_001_001
  expect labeled("a 9 -100%").speed == -1_000_000
  expect labeled("a 1 0%").speed == 0
  expect labeled("a 1 {each("+50%", "50.%", "50.00000%", "5e1%")}").speed == 500_000
  expect labeled("a 1 100000%").speed == max_speed
}

test "a mistake in a label is pointed at" {
  expect labeled(each("", "a")) fails Mistake { column: 0, .. }
  expect labeled(each("a b", "a -1", "a 50%", "a 8 -100%")) fails Mistake { column: 3, .. }
  expect labeled(
    "a 1 {each("50", "%", "5%%", "x%", "1.00001%", "100001%", "transparnt")}"
  ) fails Mistake { column: 5, .. }
  expect labeled("a 1 5% 6%") fails Mistake { column: 8, .. }
}
