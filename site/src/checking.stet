// The search for a shot that matches a basket, which runs whenever there's one to check.
import ./latest
import ./rules/report { Report, Ruling }
import ./rules/search { Search }
import ./session

const flights_a_frame = 600

// How far the search has got, from 0 to 1.
pub var progress = 0.0

task check_basket {
  run while session.game.phase is :checking(_)
  restart on session.journal

  before = session.game
  :checking(basket) = before.phase else return
  var search = Search(before.place, basket.setter.other(), basket.route)
  while not search.is_done() {
    @progress = search.share_done()
    _ = await Window.next_frame()
    search.work(flights_a_frame)
  }

  session.settle(search.most_forgiving())
  ruling = Ruling.after_check(session.game, search.matches.size)
  latest.announce(Report(before, basket.route, :basket, ruling))
}
