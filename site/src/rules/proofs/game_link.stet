// The lemmas that show that a link to a game reads back.
part of game_link

proof fn splits(a: Str, b: Str, c: Str, d: Str, e: Str, f: Str, g: Str) {
  require not a.has('.') and not b.has('.') and not c.has('.') and not d.has('.')
  require not e.has('.') and not f.has('.') and not g.has('.')
  claim "{a}.{b}.{c}.{d}.{e}.{f}.{g}".bytes.parts('.')
    == [a.bytes, b.bytes, c.bytes, d.bytes, e.bytes, f.bytes, g.bytes]

  parts_join(a, '.', b)
  parts_join("{a}.{b}", '.', c)
  parts_join("{a}.{b}.{c}", '.', d)
  parts_join("{a}.{b}.{c}.{d}", '.', e)
  parts_join("{a}.{b}.{c}.{d}.{e}", '.', f)
  parts_join("{a}.{b}.{c}.{d}.{e}.{f}", '.', g)
}

proof fn decodes(bytes: [u8]) {
  claim decoded(codec.base64_url(bytes)) is some(back) and back == bytes
  claim not codec.base64_url(bytes).has('.')
}

proof fn unpacks(shots: [Shot]) {
  claim unpacked(packed(shots)) is some(back) and back == shots
}

spec fn is_packed_at(bytes: [u8], i: Int, shot: Shot) -> Bool {
  0 <= i
    and 3 * i + 2 < bytes.size
    and bytes[3 * i] == shot.angle - lowest_angle
    and bytes[3 * i + 1] == shot.strength
    and bytes[3 * i + 2] == shot.spin + most_spin
}
