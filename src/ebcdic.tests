expect quoted([0xc6, 0x85, 0x85, 0xa2, 0x40, 0xf1, 0x4a, 0x40, 0x40]) == `"Fees 1¢"`
expect quoted([0x40, 0x40]) == `""`
expect quoted([0x40, 0xc1]) == `" A"`
expect quoted([0x00, 0x25, 0x15, 0xff, 0x7f, 0xe0]) == `"\x00\x25\x15\xFF\"\\"`
expect Set.of(to_latin1).size == 256

test "no text can break a report line" (field: List<u8>) {
  expect not quoted(field).chars.any(char => char.is_unsafe_to_print())
}

// Texts that looked the same would share a subtotal. None do, if no byte is shown as the start of
// what another is shown as.
test "different texts never look the same" {
  shown = List.filled_by(256, byte => copy quoted([u8(byte), 0xc1]).trim_suffix("A\""))
  expect shown.all(one => shown.count(other => other.starts_with(one)) == 1)
}
