// A whole game that's sent in an address, as in
// "?game=7.bakery_row.left.QW5u.Wm_Dqw.SjoP.1a2b3c4d".
import codec
import crc
import ./journal { Journal }
import ./places { Place }
import ./shot { Angle, Shot, Side, Spin, Strength, lowest_angle, most_spin }

part proofs/game_link

// It has only the shots that were taken. The page that opens it rules on them and searches for
// their matches, so a link can't give a match away, or claim a ruling that isn't due.
pub data GameLink {
  game_id: Int,
  place: Place,
  first: Side,
  left_name: Text,
  right_name: Text,
  shots: List<Shot>,
}

// There's none unless it's a game by link.
pub fn GameLink.of(journal: Journal) -> GameLink? {
  GameLink {
    game_id: try journal.game_id(),
    place: journal.place,
    first: journal.first,
    left_name: journal.lineup.left.name,
    right_name: journal.lineup.right.name,
    shots: journal.shots(),
  }
}

// The checksum comes last, and in hex, since a chat may take a final "-" or "_" for punctuation.
pub fn GameLink.code(self) -> Text {
  (left, right) = (codec.base64_url(@left_name), codec.base64_url(@right_name))
  shots = codec.base64_url(packed(@shots))
  body = "{@game_id}.{@place.name}.{@first.name}.{left}.{right}.{shots}"
  "{body}.{crc.crc32(0, body).hex(8)}"
}

pub fn GameLink.parse(code: Str) -> GameLink? {
  claim if result is some(link) { link.code() == code }

  [game_id, place, first, left, right, shots, _] = code.split('.').list() else return none
  link = GameLink {
    game_id: try game_id.to_int(),
    place: try Place.from_name(place),
    first: try Side.from_name(first),
    left_name: try (try decoded(left)).utf8(),
    right_name: try (try decoded(right)).utf8(),
    shots: try unpacked(try decoded(shots)),
  }

  // Writing it out again checks the checksum.
  if link.code() == code { link } else { none }
}

pub proof fn reads_back(link: GameLink) {
  claim GameLink.parse(link.code()) == link

  left = codec.base64_url(link.left_name)
  right = codec.base64_url(link.right_name)
  shots = codec.base64_url(packed(link.shots))
  body = "{link.game_id}.{link.place.name}.{link.first.name}.{left}.{right}.{shots}"
  sum = crc.crc32(0, body).hex(8)
  decodes(link.left_name)
  decodes(link.right_name)
  decodes(packed(link.shots))
  unpacks(link.shots)
  prove not sum.has('.')
  splits("{link.game_id}", link.place.name, link.first.name, left, right, shots, sum)
  prove link.code().bytes.parts('.') == [
    "{link.game_id}".bytes,
    link.place.name.bytes,
    link.first.name.bytes,
    left.bytes,
    right.bytes,
    shots.bytes,
    sum.bytes,
  ]
}

fn decoded(text: Str) -> List<u8>? { codec.from_base64_exact(text, codec.base64_url_safe) }

// Each shot has a byte for each dial.
fn packed(shots: [Shot]) -> List<u8> {
  claim result.size == 3 * shots.size
  claim every i in 0..shots.size { is_packed_at(result, i, shots[i]) }

  var bytes = List<u8>()
  for shot in shots {
    bytes.extend([u8(shot.angle - lowest_angle), u8(shot.strength), u8(shot.spin + most_spin)])
  }

  bytes
}

fn unpacked(bytes: [u8]) -> List<Shot>? {
  claim if result is some(found) {
    found.size == bytes.size / 3 and every i in 0..found.size { is_packed_at(bytes, i, found[i]) }
  }

  claim if result is none {
    any i in 0..bytes.size / 3 {
      every shot: Shot { not is_packed_at(bytes, i, shot) }
    }
  }

  var shots = List<Shot>()
  for i in 0..bytes.size / 3 {
    shots.push(Shot {
      angle: try Angle.of(Int(bytes[3 * i]) + lowest_angle),
      strength: try Strength.of(Int(bytes[3 * i + 1])),
      spin: try Spin.of(Int(bytes[3 * i + 2]) - most_spin),
    })
  }

  shots
}
