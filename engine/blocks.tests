test "the last block has the last bytes" (text: List<u8>, last: u8) {
  bytes = text + [last]
  expect last_block(bytes).le_bytes()[..] == concat([[u8(0); 8], bytes]).last_items(8)
}

test "the bytes after the last zero are counted" (bytes: [u8; 8]) {
  ascii = bytes.map(byte => byte % 4 * 42)
  expect size_after_zero(ascii.load_le64(0)) == 7 - (ascii.find_last(0) else -1)
}

test "a run is eight of one ordinary byte" {
  expect [-1, 0, 1, 2, 3].filter(start => is_run("abbbbbbbbb", start)) == [1, 2]
  expect not is_run([0xbb; 8], 0) and not is_run([1; 8], 0)
}

test "a block is ordinary just when each byte that counts is" {
  (place, count) = (each(0..8), each(1..=8))
  for byte in 0..256 {
    var bytes: [u8; 8] = ['\t', '\r', ' ', '~', '\t', '\r', ' ', '~']
    bytes[place] = u8(byte)
    expect are_ordinary(bytes.load_le64(0), count) == bytes.last_items(count).all(is_ordinary)
  }
}

test "the zeros in front of a short text aren't taken for control characters" {
  expect ends_in_ordinary("ab", each(1..=8)) and not ends_in_ordinary("\u{0}ab", 3)
}
