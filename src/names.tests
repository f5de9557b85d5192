// The proofs take `key_of` and `has_direction_control` on trust, so these go through the characters
// one by one. The later planes have no space or control character.

fn characters() -> List<Char> {
  List.filled_by(0x10000, code => code).filter_map(code => Char.of(code))
}

test "each character counts as a space, as nothing, or as something to see" {
  set_time_limit(2m)
  for c in characters() {
    (code, within, alone) = (Int(c), key_of("1{c}2"), key_of("{c}"))
    if c.is_space() or code == 0x2800 {
      expect (within, alone) == ("1 2", "")
    } else if code < 0x20 or 0x7f <= code <= 0x9f or unicode.is_default_ignorable(c) {
      expect (within, alone) == ("12", "")
    } else {
      expect within != "1 2" and within != "12" and alone != ""
    }
  }
}

test "just nine characters are direction controls" {
  expect characters().filter(c => has_direction_control("a{c}b")).map(c => Int(c))
    == [0x202a, 0x202b, 0x202c, 0x202d, 0x202e, 0x2066, 0x2067, 0x2068, 0x2069]
}
