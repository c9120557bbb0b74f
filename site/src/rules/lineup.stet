// Who is playing.
import unicode
import ./shot { Side }

pub data Player { name: Text }

pub fn Player.named(typed: Str, if_blank: Str) -> Player {
  name = unicode.trim(typed)
  Player { name: if name.is_empty() { if_blank } else { name } }
}

// Someone who plays alone is called "You", which takes its own grammar.
pub const you = "You"

pub fn Player.does(self, verb: Str) -> Text {
  if @name == you { "You {verb}" } else { "{@name} {verb}s" }
}

pub fn Player.possessive(self) -> Text {
  if @name == you { "Your" } else { "{@name}’s" }
}

pub data Lineup { left: Player, right: Player }

pub fn Lineup.on(self, side: Side) -> read Player {
  if side == :left { @left } else { @right }
}

pub fn Lineup.swapped(self) -> Lineup { Lineup { left: @right, right: @left } }
