// A game and its journal, which can only change together.
import ./game { Game, Verdict }
import ./journal { Journal, Move, after_move, replayed }
import ./shot { Shot }

// The referee hears of a shot once it has been shown, so that the score doesn't give it away. It's
// in the journal at once, though, so that a reload can't take back a miss.
pub type Ledger {
  pub readonly journal: Journal,
  pub readonly game: Game,
  pub readonly in_air: Shot? = none,
}
  // A reload gives back this very game, once any shot that's in the air has landed.
  claim replayed(Game(@journal.place, @journal.first), @journal.moves)
    == (if @in_air is some(shot) { after_move(@game, :shoot(shot)) } else { @game })
  claim @game.place == @journal.place
  claim if @in_air is not none { @game.phase is :setting | :copying(_) }

pub fn Ledger.new(take journal: Journal) -> Ledger {
  claim result.journal == journal and result.in_air is none

  Ledger { game: journal.game(), journal }
}

pub fn Ledger.launch(edit self, shot: Shot) {
  require @in_air is none and @game.phase is :setting | :copying(_)
  claim @in_air == shot and @game == old @game
  claim @journal.shots() == (old @journal).shots() + [shot]
  claim @journal == Journal { ..old @journal, moves: @journal.moves }

  @journal.moves.push(:shoot(shot))
  @in_air = shot
}

// A claim can't make a call that edits, so it calls this.
fn verdict_on(before: Game, shot: Shot) -> Verdict? {
  var game = copy before
  game.shoot(shot)
}

pub fn Ledger.land(edit self) -> Verdict {
  require @in_air is not none
  claim @in_air is none and @journal == old @journal
  claim old @in_air is some(taken) and verdict_on(old @game, taken) == result

  shot = @in_air.take() else panic("no shot is in the air")
  @game.shoot(shot) else panic("a shot was taken out of turn")
}

pub fn Ledger.settle(edit self, found: Shot?) -> Bool {
  require @game.phase is :checking(_)
  claim result == (@game.phase is :copying(_))
  claim @game == after_move(old @game, move_for(found))
  claim @journal.shots() == (old @journal).shots()
  claim @journal == Journal { ..old @journal, moves: @journal.moves }

  @journal.moves.push(move_for(found))
  @game.settle(found)
}

fn move_for(found: Shot?) -> Move {
  if found is some(solution) { :accept(solution) } else { :refuse }
}
