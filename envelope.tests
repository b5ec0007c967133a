test "an envelope gives back its version and contents" (version: u32, contents: List<u8>) {
  saved = sealed(version, contents)
  expect opened(saved) == Envelope { version, contents }
}

test "an envelope that's cut short, has extra bytes or has a bit changed doesn't open" {
  saved = sealed(1, each("", "oven"))
  expect opened(saved + [0]) is none and opened(saved + saved) is none
  for at in 0..saved.size {
    expect opened(saved[..at]) is none
    for bit in 0..8 {
      var changed = copy saved
      changed[at] ^= u8(1 << bit)
      expect opened(changed) is none
    }
  }
}

test "the blank bytes that a power cut can leave don't open as an envelope" {
  blank = List.filled(each(0..=40), u8(each(0, 255)))
  expect opened(blank) is none
}
