import test_tabs { BrowserTab, css }
import ./helpers {
  copy_game_link, heading, link_to, miss_every_try, open_page, saved_game, start_by_link, take_shot,
  wait_for_link,
}
import ./rules/game_link { GameLink }
import ./rules/samples

test "a link is offered only once the turn is over, and a reload gives the same one"
    with test_tabs {
  set_time_limit(2m)
  ann = open_page(browser: "Ann")
  start_by_link(ann)
  take_shot(ann, samples.left_chimney)
  expect not ann.is_visible("Copy link")
  take_shot(ann, samples.left_soda_tank)
  link = copy_game_link(ann)
  expect link.starts_with("/?game=") and ann.is_visible("Link copied. Send it to Zoë.")
  ann.reload()
  ann.set_clipboard("")
  expect copy_game_link(ann) == link
}

type RefusingCopier {}

RefusingCopier is Copier {
  fn write(self, _text: Str) -> Copier.write { :refused }
}

test "the link is shown if the clipboard refuses it" with test_tabs, Copier = RefusingCopier {} {
  ann = open_page(browser: "Ann")
  start_by_link(ann)
  miss_every_try(ann)
  ann.click("Copy link")
  code = GameLink.of(saved_game(ann))?.code() else panic("it isn't a game by link")
  field = css(".turn input")
  expect ann.value(field).starts_with("http") and ann.value(field).ends_with("/?game={code}")
  expect ann.is_focused(field) and not ann.is_visible("Link copied. Send it to Zoë.")
}

const warning = "This ends the game that you’re playing."
const comfort = "Any of this game’s links will bring it back."

fn new_game_says(tab: BrowserTab) -> List<Text> {
  tab.click("New game")
  said = tab.texts(css(".setup footer small"))
  tab.click("Cancel")
  said
}

fn open_other_game(tab: BrowserTab) {
  tab.visit(link_to(List.filled(3, samples.wild), game_id: 8))
  wait_for_link(tab)
}

test "a game by link isn't given up without a warning until its link has been copied"
    with test_tabs {
  set_time_limit(2m)
  ann = open_page(browser: "Ann")
  start_by_link(ann)
  take_shot(ann, samples.wild)
  expect new_game_says(ann) == [warning]
  take_shot(ann, samples.left_soda_tank)
  ann.reload()
  open_other_game(ann)
  ann.click("Keep my game")
  expect heading(ann) == "Waiting for Zoë"

  link = copy_game_link(ann)
  ann.reload()
  expect new_game_says(ann) == [comfort]
  open_other_game(ann)
  ann.click("Skip replay")
  expect heading(ann) == "Zoë’s shot to set, Try 1 of 3"
  ann.visit(link)
  wait_for_link(ann)
  expect heading(ann) == "Waiting for Zoë"
  expect ann.texts(css(".target li")) == ["Soda sign", "Water tank"]
}
