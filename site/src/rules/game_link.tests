import ./journal { Move, Seat }
import ./samples

const sample = GameLink {
  game_id: 7,
  place: :bakery_row,
  first: :left,
  left_name: "Ann",
  right_name: "Zoë",
  shots: [samples.wild, samples.left_chimney, samples.left_soda_tank],
}

// Links that have been sent have to go on working.
expect sample.code() == "7.bakery_row.left.QW5u.Wm_Dqw.jGQKVAcPSjoP.1069f8e0"

test "a link reads back as it was written, and needs no escapes in an address" (link: GameLink) {
  code = link.code()
  expect GameLink.parse(code) == link
  expect code.bytes.all(c => c is 'a'..='z' | 'A'..='Z' | '0'..='9' | '.' | '-' | '_')
}

test "a link that's cut short is refused" (link: GameLink) {
  code = link.code()
  for size in 0..code.size { expect GameLink.parse(code[..size]) is none }
}

test "a link with a character changed, dropped, added or swapped is refused" {
  code = sample.code()
  for i in 0..code.size {
    (before, after) = (code[..i], code[i + 1..])
    var typos = List<Text>()
    typos.push("{before}{after}")
    if i > 0 {
      typos.push("{code[..i - 1]}{code[i..i + 1]}{code[i - 1..i]}{after}")
    }

    for byte in u8(32)..=126 {
      typos.push("{before}{Char(byte)}{after}")
      typos.push("{before}{Char(byte)}{code[i..]}")
    }

    for typo in typos { expect typo == code or GameLink.parse(typo) is none }
  }
}

test "100 shots and the longest names leave 400 of 1,000 characters for the site's address" {
  name = "語".repeat(12)
  link = GameLink {
    game_id: 1 << 53,
    place: :cannery_docks,
    first: :right,
    left_name: name,
    right_name: name,
    shots: List.filled(100, samples.wild),
  }

  expect link.code().size <= 600
}

test "a link is the same whatever shot the page found, and from either roof" (
  found: Shot,
  roof: Side,
) {
  journal = Journal {
    place: :bakery_row,
    lineup: samples.ann_and_zoe,
    moves: sample.shots.map(shot => Move.shoot(shot)) + [Move.accept(found)],
    seat: Seat { game_id: 7, roof },
  }

  expect GameLink.of(journal) == sample
}
