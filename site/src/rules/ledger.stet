// A game and its journal, which can only change together.
import unicode
import ./game { Game, Verdict }
import ./journal { Journal, Move, after_move, replayed }
import ./lineup { Player }
import ./shot { Shot, Side }

// The referee hears of a shot once it has been shown, so that the score doesn't give it away. It's
// in the journal at once, though, so that a reload can't take back a miss.
pub type Ledger {
  pub readonly journal: Journal,
  pub readonly game: Game,
  pub readonly in_air: Shot? = none,
}
  // A reload gives back this very game, once any shot that's in the air has landed.
  claim replayed(Game(@journal.place, @journal.first), @journal.moves)
    == (if @in_air is some(shot) { after_move(@game, :shoot(shot)) } else { @game })
  claim @game.place == @journal.place
  claim if @in_air is not none { @game.phase is :setting | :copying(_) }

pub fn Ledger.new(take journal: Journal) -> Ledger {
  claim result.journal == journal and result.in_air is none

  Ledger { game: journal.game(), journal }
}

pub fn Ledger.launch(edit self, shot: Shot) {
  require @in_air is none and @game.phase is :setting | :copying(_)
  claim @in_air == shot and @game == old @game
  claim @journal.shots() == (old @journal).shots() + [shot]
  claim @journal == Journal { ..old @journal, moves: @journal.moves, is_onlooker: false }

  @journal.moves.push(:shoot(shot))
  @journal.is_onlooker = false
  @in_air = shot
}

// A claim can't make a call that edits, so it calls this.
fn verdict_on(before: Game, shot: Shot) -> Verdict? {
  var game = copy before
  game.shoot(shot)
}

pub fn Ledger.land(edit self) -> Verdict {
  require @in_air is not none
  claim @in_air is none and @journal == old @journal
  claim old @in_air is some(taken) and verdict_on(old @game, taken) == result

  shot = @in_air.take() else panic("no shot is in the air")
  @game.shoot(shot) else panic("a shot was taken out of turn")
}

pub fn Ledger.settle(edit self, found: Shot?) -> Bool {
  require @game.phase is :checking(_)
  claim result == (@game.phase is :copying(_))
  claim @game == after_move(old @game, move_for(found))
  claim @journal.shots() == (old @journal).shots()
  claim @journal == Journal { ..old @journal, moves: @journal.moves }

  @journal.moves.push(move_for(found))
  @game.settle(found)
}

fn move_for(found: Shot?) -> Move {
  if found is some(solution) { :accept(solution) } else { :refuse }
}

// Whether that roof is played by a person at this screen.
pub fn Ledger.is_played_here(self, side: Side) -> Bool {
  @journal.lineup.on(side).skill is none and (@journal.seat is none or @journal.seat?.roof == side)
}

// By link, a name has to be settled before the shot that ends a turn. From then on the link may
// have been sent, and the friend's reply would bring the old name back.
pub fn Ledger.can_rename(self, side: Side) -> Bool {
  // A person who is due to shoot at this screen always can, and so can any person if there's no
  // link.
  spec is_person = @journal.lineup.on(side).skill is none
  claim if is_person and @journal.seat is none { result }
  claim if is_person and @journal.seat?.roof == side and @game.shooter == side and @in_air is none {
    result == (@game.phase is :setting | :copying(_))
  }

  has_ball = @game.shooter == side and @in_air is none and @game.phase is :setting | :copying(_)
  @is_played_here(side) and (@journal.seat is none or has_ball)
}

pub fn Ledger.rename(edit self, side: Side, typed: Str) {
  spec was = old @journal.lineup.on(side)
  spec name = unicode.trim(typed)
  claim @journal.lineup.on(side) == Player {
    ..was,
    name: if (old self).can_rename(side) and name != "" { name } else { was.name },
  }

  // The game, its moves, the computer's luck and the other player stay as they were.
  claim @game == old @game and @in_air == old @in_air
  claim @journal == Journal { ..old @journal, lineup: @journal.lineup, renames: @journal.renames }
  claim @journal.lineup.on(side.other()) == old @journal.lineup.on(side.other())

  // Nobody renames the computer or a friend by link, or alters a game whose link may have been
  // sent.
  claim if was.skill is not none { self == old self }
  claim if @journal.seat is some(seat) {
    spec replayed_game = replayed(Game(@journal.place, @journal.first), @journal.moves)
    if seat.roof != side or replayed_game.shooter != side or replayed_game.phase == :over {
      self == old self
    }
  }

  if not @can_rename(side) { return }
  edit player = if side == :left { @journal.lineup.left } else { @journal.lineup.right }
  renamed = Player.named(typed, player.name)
  if renamed == player { return }
  player = renamed
  @journal.renames += 1
}

// Follows a change of name that another tab has made.
pub fn Ledger.take_names(edit self, version: Journal) {
  claim @game == old @game and @in_air == old @in_air
  claim @journal == Journal { ..old @journal, lineup: version.lineup, renames: version.renames }

  @journal.lineup = version.lineup
  @journal.renames = version.renames
}
