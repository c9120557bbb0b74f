import test_tabs { BrowserTab, css }
import ./helpers {
  RefusingCopier, copy_game_link, dial_in, duplicate, heading, link_to, lost_game, miss_every_try,
  open_link, open_page, open_saved_game, saved_game, start_by_link, take_shot, wait_for_link,
}
import ./rules/game_link { GameLink }
import ./rules/journal { Journal, Seat }
import ./rules/samples

test "a link is offered only once the turn is over, and a reload gives the same one"
    with test_tabs {
  set_time_limit(2m)
  ann = open_page(browser: "Ann")
  start_by_link(ann)
  take_shot(ann, samples.left_chimney)
  expect not ann.is_visible("Copy link")
  take_shot(ann, samples.left_soda_tank)
  link = copy_game_link(ann)
  expect link.starts_with("/?game=") and ann.is_visible("Link copied. Send it to Zoë.")
  ann.reload()
  ann.set_clipboard("")
  expect copy_game_link(ann) == link
}

test "the link is shown if the clipboard refuses it" with test_tabs, Copier = RefusingCopier {} {
  ann = open_page(browser: "Ann")
  start_by_link(ann)
  miss_every_try(ann)
  ann.click("Copy link")
  code = GameLink.of(saved_game(ann))?.code() else panic("it isn't a game by link")
  field = css(".turn input")
  expect ann.value(field).starts_with("http") and ann.value(field).ends_with("/?game={code}")
  expect ann.is_focused(field) and not ann.is_visible("Link copied. Send it to Zoë.")
  expect new_game_says(ann) == [comfort]
}

const warning = "This ends the game that you’re playing."
const comfort = "Any of this game’s links will bring it back."

fn new_game_says(tab: BrowserTab) -> List<Text> {
  tab.click("New game")
  said = tab.texts(css(".setup footer small"))
  tab.click("Cancel")
  said
}

fn open_other_game(tab: BrowserTab) {
  tab.visit(link_to(List.filled(3, samples.wild), game_id: 8))
  wait_for_link(tab)
}

test "a game by link isn't given up without a warning until its link has been copied"
    with test_tabs {
  set_time_limit(2m)
  ann = open_page(browser: "Ann")
  start_by_link(ann)
  take_shot(ann, samples.wild)
  expect new_game_says(ann) == [warning]
  take_shot(ann, samples.left_soda_tank)
  ann.reload()
  open_other_game(ann)
  ann.click("Keep my game")
  expect heading(ann) == "Waiting for Zoë"

  link = copy_game_link(ann)
  ann.reload()
  expect new_game_says(ann) == [comfort]
  open_other_game(ann)
  ann.click("Skip replay")
  expect heading(ann) == "Zoë’s shot to set, Try 1 of 3"
  ann.visit(link)
  wait_for_link(ann)
  expect heading(ann) == "Waiting for Zoë"
  expect ann.texts(css(".target li")) == ["Soda sign", "Water tank"]
}

// Tries each way of leaving the game, in a copy of the tab. Only a game that has a link may go
// without a question, and then that link has to bring back all of its shots.
fn try_each_way_out(first: BrowserTab, link: Text?) {
  expect new_game_says(first) == [if link is none { warning } else { comfort }]
  tab = duplicate(first)
  shots = saved_game(tab).shots()
  expect new_game_says(tab) == [if link is none { warning } else { comfort }]
  tab.visit("/?shot=bakery_row.left.44.58.5")
  tab.click("Keep my game")
  open_other_game(tab)
  expect tab.is_visible("Keep my game") == (link is none)
  if link is some(way_back) {
    tab.visit(way_back)
    wait_for_link(tab)
  } else {
    tab.click("Keep my game")
  }

  expect saved_game(tab).shots() == shots
  tab.close()
}

type Start = new_game | rematch
type WayToLink = copied | copied_in_another_tab | opened

test "at each point of a game by link, every way out warns, or else a link brings it back"
    with test_tabs {
  set_time_limit(3m)
  (start, way) = (each(Start.all), each(WayToLink.all))
  tab = open_saved_game(Journal {
    ..lost_game(:bakery_row),
    seat: Seat { game_id: 7, roof: :right },
  })

  if start == :rematch { tab.click("Swap roofs and play again") } else { start_by_link(tab) }
  expect new_game_says(tab) == []

  // The first shot counts while it's still in the air.
  dial_in(tab, samples.wild)
  tab.click("Shoot")
  try_each_way_out(tab, none)
  tab.reload()
  for _ in 0..2 { take_shot(tab, samples.wild) }
  try_each_way_out(tab, none)

  game = GameLink.of(saved_game(tab)) else panic("it's a game by link")
  link = "/?game={game.code()}"
  match way {
    :copied => tab.click("Copy link")
    :copied_in_another_tab => duplicate(tab).click("Copy link")
    :opened => open_link(link, "tab").close()
  }

  try_each_way_out(tab, link)
  tab.visit("/?game={GameLink { ..game, shots: List.filled(6, samples.wild) }.code()}")
  wait_for_link(tab)
  tab.click("Skip replay")
  take_shot(tab, samples.wild)
  try_each_way_out(tab, link)
}

test "a game that was remembered before links were noted has one only if the friend has shot"
    with test_tabs {
  set_time_limit(2m)
  (misses, said) = each((1, warning), (3, warning), (6, comfort))
  moves = List.filled(misses, `{"shoot":{"angle":110,"strength":100,"spin":0}}`).join(",")
  game = `{"place":"bakery_row","lineup":{"left":{"name":"Ann"},"right":{"name":"Zoë"}},`
    + `"seat":{"game_id":7,"roof":"left"},"moves":[`
    + moves
    + "]}"
  tab = open_page()
  tab.store(:tab, "game", game, is_heard: false)
  tab.store(:unsent, "games", `{"games":[` + game + "]}", is_heard: false)
  tab.reload()
  expect saved_game(tab).shots().size == misses and new_game_says(tab) == [said]
}
