// Puts a link's shots before the referee, and searches for each basket's match just as the sender's
// page did. That's too much work for one frame, so it's done a slice at a time.
import ./game_link { GameLink }
import ./journal { Journal, Move, Seat }
import ./ledger { Ledger }
import ./lineup { Lineup, Player }
import ./search { Search }
import ./shot { Side }

// `heard` counts the link's shots that the referee has had, and `sender` took the latest of them.
// `matches` is how many shots the latest search found.
pub type Hearing {
  link: GameLink,
  seen_moves: List<Move>,
  ledger: Ledger,
  sender: Side,
  heard: Int = 0,
  search: Search? = none,
  pub readonly matches: Int = 0,
}
  claim 0 <= @heard <= @link.shots.size and @ledger.journal.shots() == @link.shots[..@heard]
  claim @ledger.in_air is none and (@search is not none) == (@ledger.game.phase is :checking(_))
  claim @ledger.journal.place == @link.place and @ledger.journal.first == @link.first
  claim @ledger.journal.lineup.left == Player { name: @link.left_name }
  claim @ledger.journal.lineup.right == Player { name: @link.right_name }
  claim if @ledger.game.phase is :checking(_) | :over { @ledger.game.shooter == @sender }
  claim every method { @link == old @link }

// `seen` is the version of this game that the browser has, whose searches needn't be done again.
pub fn Hearing.new(take link: GameLink, seen: Journal?) -> Hearing {
  claim result.link == link

  seen_moves: List<Move> = match seen {
    some(journal) if journal.place == link.place and journal.first == link.first => journal.moves
    else => []
  }

  lineup = Lineup { left: Player { name: link.left_name }, right: Player { name: link.right_name } }
  ledger = Ledger(Journal { place: link.place, lineup, first: link.first })
  Hearing { seen_moves, ledger, sender: link.first, link }
}

fn Hearing.has_shot_to_hear(self) -> Bool {
  @heard < @link.shots.size and @ledger.game.phase is :setting | :copying(_)
}

pub fn Hearing.is_done(self) -> Bool { @search is none and not @has_shot_to_hear() }

pub fn Hearing.share_done(self) -> F64 {
  searched = @search?.share_done() else 1.0
  (F64(@heard) + searched) / F64(@link.shots.size + 1)
}

// Goes on to the next basket, and flies about that many shots in search of its match.
pub fn Hearing.work(edit self, flights: Int) {
  while @has_shot_to_hear() { @hear_shot() }
  if edit @search is some(search) {
    search.work(flights)
    if not search.is_done() { return }
    _ = @ledger.settle(search.most_forgiving())
    @matches = search.matches.size
    @search = none
  }
}

fn Hearing.hear_shot(edit self) {
  proved require @has_shot_to_hear()

  seen_ruling = @seen_ruling()
  @sender = @ledger.game.shooter
  @ledger.launch(@link.shots[@heard])
  _ = @ledger.land()
  @heard += 1
  :checking(basket) = @ledger.game.phase else return
  match seen_ruling {
    some(:accept(solution)) => _ = @ledger.settle(solution)
    some(:refuse) => _ = @ledger.settle(none)
    else => @search = Search(@link.place, basket.setter.other(), basket.route)
  }
}

// The move that followed the next shot in the version that's been seen. The link's last basket is
// always searched for, since its ruling is shown with the number of matches.
fn Hearing.seen_ruling(self) -> Move? {
  moves = @ledger.journal.moves + [Move.shoot(@link.shots[@heard])]
  if @heard == @link.shots.size - 1 or not @seen_moves.starts_with(moves) { return none }
  @seen_moves.get(moves.size)
}

// The link's game, from the roof that it was sent to. There's none if it has a shot after the game
// ended, or if the sender's turn isn't over.
pub fn Hearing.journal(self) -> Journal? {
  claim if result is some(journal) {
    // It has the link's number, skyline, names and shots, and neither player is the computer.
    GameLink.of(journal) == @link
      and journal.lineup.left.skill is none
      and journal.lineup.right.skill is none
  }

  // Whoever opens it has the ball, or has won, and has taken no shot yet.
  claim if result is some(journal) { journal.is_onlooker }
  claim if result is some(journal) {
    journal.game().phase is not :checking(_) and journal.seat?.roof == journal.game().who_is_up()
  }

  game = @ledger.game
  if @heard < @link.shots.size or game.phase != :over and game.shooter == @sender { return none }
  seat = Seat { game_id: @link.game_id, roof: @sender.other() }
  Journal { ..@ledger.journal, seat, is_onlooker: true }
}
