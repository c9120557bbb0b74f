// The sender's latest turn, which is shown to whoever opens a link.
import ./flight { outcome_of }
import ./game { Game }
import ./journal { Journal, after_move }
import ./report { Report, Ruling }
import ./shot { Shot }

// A shot, with the game as it stood before it and after the ruling.
pub data Scene { before: Game, shot: Shot, after: Game, report: Report }

// A turn sets at most one challenge, and `matches` is how many shots can match it.
pub fn latest_turn(journal: Journal, matches: Int) -> List<Scene> {
  var game = Game(journal.place, journal.first), scenes = List<Scene>()
  for move in journal.moves {
    if move is :shoot(shot) {
      if scenes.last()?.before.shooter != game.shooter { scenes.clear() }
      before = copy game
      verdict = game.shoot(shot) else panic("a shot was taken out of turn")
      outcome = outcome_of(before.place, before.shooter, shot)
      report = Report(before, outcome.route(), outcome.ending, :verdict(verdict))
      scenes.push(Scene { before, shot, after: game, report })
    } else {
      game = after_move(game, move)
      edit basket = scenes[scenes.size - 1]
      basket.after = game
      basket.report.ruling = Ruling.after_check(game, matches)
    }
  }

  scenes
}
