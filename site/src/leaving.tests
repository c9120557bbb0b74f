import test_tabs { BrowserTab, css }
import ./helpers {
  copy_game_link, dial_in, duplicate, ends_game_note, heading, join, lost_game, new_game_says,
  open_friends_game, open_link, open_page, open_saved_game, other_game_link, saved_game, shot_link,
  soda_tank_link, start_by_link, take_shot, visit_link, way_back_note,
}
import ./rules/game_link { GameLink }
import ./rules/journal { Journal, Seat }
import ./rules/samples

with test_tabs

// The title and the buttons of the question that a link asks, if it asks one.
fn link_asks(tab: BrowserTab, link: Str) -> List<Text> {
  visit_link(tab, link)
  tab.texts(css("dialog h2, dialog button"))
}

const shot_question: List<Text> = ["A friend sent you a shot", "Keep my game", "Play their shot"]
const game_question: List<Text> = ["A friend sent you a game", "Keep my game", "Open their game"]

test "before a game's first challenge, and once it's won, both links ask but New game doesn't warn" {
  set_time_limit(2m)
  is_won = each(false, true)
  tab = if is_won { open_saved_game(lost_game(:bakery_row)) } else { open_friends_game() }
  if not is_won { take_shot(tab, samples.wild) }
  expect new_game_says(tab) == []
  for (link, question) in [(shot_link, shot_question), (other_game_link, game_question)] {
    expect link_asks(tab, link) == question
    tab.click("Keep my game")
  }

  expect heading(tab) == (if is_won { "Sky wins!" } else { "Sunny’s shot to set, Try 2 of 3" })
}

test "a game that a link brings back is asked about only by a link to one shot" {
  set_time_limit(2m)
  zoe = join(soda_tank_link, "Zoë")
  expect new_game_says(zoe) == [way_back_note]
  expect link_asks(zoe, shot_link) == shot_question
  zoe.click("Keep my game")
  expect heading(zoe) == "Zoë’s turn to match, Try 1 of 3"
  expect link_asks(zoe, other_game_link) == [] and saved_game(zoe).game_id() == 8
}

test "a game by link that has no shot goes without a warning" {
  ann = open_page(browser: "Ann")
  start_by_link(ann)
  expect new_game_says(ann) == []
  expect link_asks(ann, other_game_link) == [] and saved_game(ann).game_id() == 8
}

test "a game by link isn't given up without a warning until its link has been copied" {
  set_time_limit(2m)
  ann = open_page(browser: "Ann")
  start_by_link(ann)
  take_shot(ann, samples.wild)
  expect new_game_says(ann) == [ends_game_note]
  take_shot(ann, samples.left_soda_tank)
  ann.reload()
  visit_link(ann, other_game_link)
  ann.click("Keep my game")
  expect heading(ann) == "Waiting for Zoë"

  link = copy_game_link(ann)
  ann.reload()
  expect new_game_says(ann) == [way_back_note]
  visit_link(ann, other_game_link)
  ann.click("Skip replay")
  expect heading(ann) == "Zoë’s shot to set, Try 1 of 3"
  visit_link(ann, link)
  expect heading(ann) == "Waiting for Zoë"
  expect ann.texts(css(".target li")) == ["Soda sign", "Water tank"]
}

// Tries each way of leaving the game, in a copy of the tab. Only a game that has a link may go
// without a question, and then that link has to bring back all of its shots.
fn try_each_way_out(first: BrowserTab, link: Text?) {
  expect new_game_says(first) == [if link is none { ends_game_note } else { way_back_note }]
  tab = duplicate(first)
  shots = saved_game(tab).shots()
  expect new_game_says(tab) == [if link is none { ends_game_note } else { way_back_note }]
  tab.visit("/?shot=bakery_row.left.44.58.5")
  tab.click("Keep my game")
  visit_link(tab, other_game_link)
  expect tab.is_visible("Keep my game") == (link is none)
  if link is some(way_back) { visit_link(tab, way_back) } else { tab.click("Keep my game") }

  expect saved_game(tab).shots() == shots
  tab.close()
}

type Start = new_game | rematch
type WayToLink = copied | copied_in_another_tab | opened

test "at each point of a game by link, every way out warns, or else a link brings it back" {
  set_time_limit(3m)
  (start, way) = (each(Start.all), each(WayToLink.all))
  tab = open_saved_game(Journal {
    ..lost_game(:bakery_row),
    seat: Seat { game_id: 7, roof: :right },
  })

  if start == :rematch { tab.click("Swap roofs and play again") } else { start_by_link(tab) }
  expect new_game_says(tab) == []

  // The first shot counts while it's still in the air.
  dial_in(tab, samples.wild)
  tab.click("Shoot")
  try_each_way_out(tab, none)
  tab.reload()
  for _ in 0..2 { take_shot(tab, samples.wild) }
  try_each_way_out(tab, none)

  game = GameLink.of(saved_game(tab)) else panic("it's a game by link")
  link = "/?game={game.code()}"
  match way {
    :copied => tab.click("Copy link")
    :copied_in_another_tab => duplicate(tab).click("Copy link")
    :opened => open_link(link, "tab").close()
  }

  try_each_way_out(tab, link)
  visit_link(tab, "/?game={GameLink { ..game, shots: List.filled(6, samples.wild) }.code()}")
  tab.click("Skip replay")
  take_shot(tab, samples.wild)
  try_each_way_out(tab, link)
}

test "a game that was remembered before links were noted has one only if the friend has shot" {
  set_time_limit(2m)
  (misses, said) = each((1, ends_game_note), (3, ends_game_note), (6, way_back_note))
  moves = List.filled(misses, `{"shoot":{"angle":110,"strength":100,"spin":0}}`).join(",")
  game = `{"place":"bakery_row","lineup":{"left":{"name":"Ann"},"right":{"name":"Zoë"}},`
    + `"seat":{"game_id":7,"roof":"left"},"moves":[`
    + moves
    + "]}"
  tab = open_page()
  tab.store(:tab, "game", game, is_heard: false)
  tab.store(:unsent, "games", `{"games":[` + game + "]}", is_heard: false)
  tab.reload()
  expect saved_game(tab).shots().size == misses and new_game_says(tab) == [said]
}
