// Who is playing.
import json { Json }
import unicode
import ./computer { Skill }
import ./shot { Side }

pub const longest_name = 12

// A player who has a skill is the computer.
pub data Player { name: Text, skill: Skill? = none }
pub Player is Json

pub fn Player.named(typed: Str, if_blank: Str) -> Player {
  name = unicode.trim(typed)
  Player { name: if name.is_empty() { if_blank } else { name } }
}

// Someone who plays alone is called "You", which takes its own grammar.
const you = "You"

pub fn Player.does(self, verb: Str) -> Text {
  if @name == you { "You {verb}" } else { "{@name} {verb}s" }
}

pub fn Player.possessive(self) -> Text {
  if @name == you { "Your" } else { "{@name}’s" }
}

pub data Lineup { left: Player, right: Player }
pub Lineup is Json

pub fn Lineup.against(skill: Skill) -> Lineup {
  Lineup { left: Player { name: you }, right: Player { name: skill.player_name, skill } }
}

pub fn Lineup.on(self, side: Side) -> read Player {
  if side == :left { @left } else { @right }
}

pub fn Lineup.swapped(self) -> Lineup { Lineup { left: @right, right: @left } }
