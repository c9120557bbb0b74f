import test_tabs { BrowserTab, css }
import ./helpers {
  heading, join, lost_game, open_friends_game, open_page, open_saved_game, other_game_link,
  saved_game, shot_link, soda_tank_link, start_by_link, take_shot, visit_link,
}
import ./rules/samples

with test_tabs

const way_back_note = "Any of this game’s links will bring it back."

fn new_game_says(tab: BrowserTab) -> List<Text> {
  tab.click("New game")
  said = tab.texts(css(".setup footer small"))
  tab.click("Cancel")
  said
}

// The title and the buttons of the question that a link asks, if it asks one.
fn link_asks(tab: BrowserTab, link: Str) -> List<Text> {
  visit_link(tab, link)
  tab.texts(css("dialog h2, dialog button"))
}

const shot_question: List<Text> = ["A friend sent you a shot", "Keep my game", "Play their shot"]
const game_question: List<Text> = ["A friend sent you a game", "Keep my game", "Open their game"]

test "before a game's first challenge, and once it's won, both links ask but New game doesn't warn" {
  set_time_limit(2m)
  is_won = each(false, true)
  tab = if is_won { open_saved_game(lost_game(:bakery_row)) } else { open_friends_game() }
  if not is_won { take_shot(tab, samples.wild) }
  expect new_game_says(tab) == []
  for (link, question) in [(shot_link, shot_question), (other_game_link, game_question)] {
    expect link_asks(tab, link) == question
    tab.click("Keep my game")
  }

  expect heading(tab) == (if is_won { "Sky wins!" } else { "Sunny’s shot to set, Try 2 of 3" })
}

test "a game that a link brings back is asked about only by a link to one shot" {
  set_time_limit(2m)
  zoe = join(soda_tank_link, "Zoë")
  expect new_game_says(zoe) == [way_back_note]
  expect link_asks(zoe, shot_link) == shot_question
  zoe.click("Keep my game")
  expect heading(zoe) == "Zoë’s turn to match, Try 1 of 3"
  expect link_asks(zoe, other_game_link) == [] and saved_game(zoe).game_id() == 8
}

test "a game by link that has no shot goes without a warning" {
  ann = open_page(browser: "Ann")
  start_by_link(ann)
  expect new_game_says(ann) == []
  expect link_asks(ann, other_game_link) == [] and saved_game(ann).game_id() == 8
}
