// A shot that's sent to a friend in an address, as in "?shot=bakery_row.left.44.58.5".
import ./flight { outcome_of }
import ./journal { Journal }
import ./lineup { Lineup }
import ./places { Place }
import ./shot { Angle, Shot, Side, Spin, Strength }

pub data ShotLink { place: Place, side: Side, shot: Shot }

pub fn ShotLink.code(self) -> Text {
  "{@place.name}.{@side.name}.{@shot.angle}.{@shot.strength}.{@shot.spin}"
}

pub fn ShotLink.parse(code: Str) -> ShotLink? {
  [place, side, angle, strength, spin] = code.split('.').list() else return none
  shot = Shot {
    angle: try Angle.of(try angle.to_int()),
    strength: try Strength.of(try strength.to_int()),
    spin: try Spin.of(try spin.to_int()),
  }

  ShotLink { place: try Place.from_name(place), side: try Side.from_name(side), shot }
}

pub proof fn reads_back(link: ShotLink) { claim ShotLink.parse(link.code()) == link }

// A game that opens with this shot, which is checked like any other. The computer then plays on for
// whoever sent it. There's none if the shot doesn't go in.
pub fn ShotLink.journal(self) -> Journal? {
  claim (result is none) == (outcome_of(@place, @side, @shot).ending != :basket)
  claim if result is some(journal) {
    journal.place == @place
      and journal.first == @side
      and journal.opening == @shot
      and journal.moves.is_empty()
  }

  if outcome_of(@place, @side, @shot).ending != :basket { return none }
  var lineup = Lineup.against(:regular)
  lineup.right.name = "Your friend"
  if @side == :left { lineup = lineup.swapped() }
  Journal { place: @place, lineup, first: @side, opening: @shot }
}
