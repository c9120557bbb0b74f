import test_tabs { css }
import ./helpers {
  RefusingCopier, copy_game_link, miss_every_try, new_game_says, open_page, saved_game,
  start_by_link, take_shot, way_back_note,
}
import ./rules/game_link { GameLink }
import ./rules/samples

test "a link is offered only once the turn is over, and a reload gives the same one"
    with test_tabs {
  set_time_limit(2m)
  ann = open_page(browser: "Ann")
  start_by_link(ann)
  take_shot(ann, samples.left_chimney)
  expect not ann.is_visible("Copy link")
  take_shot(ann, samples.left_soda_tank)
  link = copy_game_link(ann)
  expect link.starts_with("/?game=") and ann.is_visible("Link copied. Send it to Zoë.")
  ann.reload()
  ann.set_clipboard("")
  expect copy_game_link(ann) == link
}

test "the link is shown if the clipboard refuses it" with test_tabs, Copier = RefusingCopier {} {
  ann = open_page(browser: "Ann")
  start_by_link(ann)
  miss_every_try(ann)
  ann.click("Copy link")
  code = GameLink.of(saved_game(ann))?.code() else panic("it isn't a game by link")
  field = css(".turn input")
  expect ann.value(field).starts_with("http") and ann.value(field).ends_with("/?game={code}")
  expect ann.is_focused(field) and not ann.is_visible("Link copied. Send it to Zoë.")
  expect new_game_says(ann) == [way_back_note]
}
