import random
import test_tabs { BrowserTab, css, wait }
import ./helpers {
  copy_game_link, dial_in, heading, join, laundry_link, letters, link_to, miss_every_try, names,
  new_game_says, nothing_new_notice, open_link, open_page, readings, rename, ruling, saved_game,
  shots_of_a, shots_of_b, shots_of_c, soda_tank_link, standing, start_by_link, take_shot,
  visit_link, wait_for_turn, watch_replay, way_back_note, zoes_turn_in_b,
}
import ./rules/samples
import ./rules/shot { Shot, Side }

with test_tabs

const differs_question = "This link differs from your game"

test "a player's own link leaves them waiting, and is the link that they copy again" {
  set_time_limit(2m)
  ann = open_page(browser: "Ann")
  start_by_link(ann)
  for shot in shots_of_a { take_shot(ann, shot) }
  a = copy_game_link(ann)
  ann.close()

  tab = open_link(a, "Ann")
  expect heading(tab) == "Waiting for Zoë" and tab.is_visible(nothing_new_notice)
  expect copy_game_link(tab) == a
}

test "a shot that was in the air when the tab closed counts, and there's no replay" {
  set_time_limit(2m)
  zoe = join(link_to(shots_of_a), "Zoë")
  dial_in(zoe, samples.right_miss)
  zoe.click("Shoot")
  zoe.close()

  tab = open_link(link_to(shots_of_a), "Zoë")
  expect tab.is_visible(nothing_new_notice) and not tab.is_visible("Skip replay")
  expect heading(tab) == "Zoë’s turn to match, Try 2 of 3"
  expect readings(tab) == ["30°", "60", "backspin 3"]
  expect tab.texts(css(".hint")) == ["It can be done with backspin 3."]
}

test "a basket that was in the air when the tab closed is checked, and becomes the challenge" {
  set_time_limit(2m)
  link = link_to(List.filled(3, samples.wild))
  zoe = join(link, "Zoë")
  dial_in(zoe, samples.right_bank)
  zoe.click("Shoot")
  zoe.close()

  tab = open_link(link, "Zoë")
  wait(30s)
  expect heading(tab) == "Waiting for Ann" and tab.texts(css(".target li")) == ["Backboard"]
}

test "an older link doesn't take a game back" {
  set_time_limit(2m)
  ann = join(link_to(shots_of_b), "Ann")
  before = standing(ann)
  visit_link(ann, link_to(shots_of_a))
  expect standing(ann) == before and ann.is_visible(nothing_new_notice)
  expect standing(open_link(link_to(shots_of_a), "Ann")) == before
  expect heading(ann) == "Ann’s turn to match, Try 1 of 3" and letters(ann) == ("", "R")
}

// Ann sets Soda sign, Water tank at once. Zoë misses three times, and sets Laundry roof.
const first_turn: List<Shot> = [samples.left_soda_tank]
const second_turn = first_turn + List.filled(3, samples.wild) + [samples.right_laundry]

test "once they've shot, a player's own link from another browser keeps their roof" {
  set_time_limit(2m)
  zoe = join(link_to(first_turn), "Zoë")
  take_shot(zoe, samples.wild)
  zoe.close()

  tab = join(link_to(second_turn), "Zoë")
  expect heading(tab) == "Waiting for Ann" and letters(tab) == ("", "R")
}

test "a look at their own link doesn't lock a player out" {
  set_time_limit(3m)
  expect heading(join(link_to(first_turn), "chat")) == "Zoë’s turn to match, Try 1 of 3"
  ann = open_link(link_to(second_turn), "chat")
  expect watch_replay(ann).size == 4
  expect heading(ann) == "Ann’s turn to match, Try 1 of 3" and letters(ann) == ("", "R")
  expect ann.texts(css(".target li")) == ["Laundry roof"]
  expect readings(ann) == ["44°", "58", "topspin 5"]
  before = standing(ann)
  ann.reload()
  expect standing(ann) == before
  visit_link(ann, link_to(first_turn))
  expect standing(ann) == before

  for _ in 0..2 { miss_every_try(ann) }
  expect letters(ann) == ("R", "R")
  expect heading(open_link(copy_game_link(ann), "chat")) == "Waiting for Zoë"
}

test "a link that differs changes nothing until the player chooses a version" {
  set_time_limit(3m)
  ann = join(link_to(shots_of_b), "Ann")
  (mine, remembered) = (standing(ann), ann.stored(:unsent, "games"))
  ann.close()

  for keeps_by_escape in [false, true] {
    tab = open_link(link_to(shots_of_c), "Ann")
    expect tab.is_visible(differs_question) and tab.stored(:unsent, "games") == remembered
    if keeps_by_escape { tab.press("escape") } else { tab.click("Keep my version") }
    expect standing(tab) == mine and tab.stored(:unsent, "games") == remembered
    tab.close()
  }

  tab = open_link(link_to(shots_of_c), "Ann")
  tab.click("Take the link’s version")
  wait_for_turn(tab)
  expect heading(tab) == "Ann’s shot to set, Try 1 of 3" and letters(tab) == ("", "")
  expect open_link(link_to(shots_of_b), "Ann").is_visible(differs_question)
}

test "a version that's chosen gives the roof that it was sent to, until there's a shot here" {
  set_time_limit(3m)
  has_shot = each(false, true)
  tab = join(link_to(List.filled(3, samples.wild)), "tab")
  if has_shot { take_shot(tab, samples.wild) }

  // The first of these takes back that shot, and is sent to Zoë too.
  for (shots, said) in [
    (first_turn, "Zoë’s turn to match, Try 1 of 3"),
    (
      List.filled(6, samples.wild),
      if has_shot { "Waiting for Ann" } else { "Ann’s shot to set, Try 1 of 3" },
    ),
  ] {
    visit_link(tab, link_to(shots))
    for button in ["Take the link’s version", "Skip replay"] { tab.click(button) }
    expect heading(tab) == said
    tab.reload()
    expect heading(tab) == said
  }
}

test "a link asks again if another tab has played on while it was asking" {
  set_time_limit(2m)
  first = join(link_to(shots_of_b), "Ann")
  second = open_link(link_to(shots_of_c), "Ann")
  take_shot(first, samples.wild)
  second.click("Take the link’s version")
  second.click("Keep my version")
  expect heading(second) == "Ann’s turn to match, Try 2 of 3"
}

type Event = shot | next_link | link_after_next | old_link | chosen_version | kept_version

// In a game of nothing but misses, the ball passes at every third.
fn roof_due(misses: Int) -> Side {
  if misses / 3 % 2 == 0 { :left } else { :right }
}

// This is played out beside a plain model of the rule, while another tab looks on.
test "in any order of links and shots, the roof follows the links until the first shot here" {
  set_time_limit(3m)
  var rng = random.new(each(0..8))
  var miss = samples.wild, misses = 3, roof = Side.right, has_shot = false
  other = join(link_to(List.filled(misses, miss)), "tab")
  tab = open_link(link_to(List.filled(misses, miss)), "tab")
  var events = Event.all.list() + [Event.shot]
  rng.shuffle(edit events)
  for event in events {
    if event == :shot {
      if roof != roof_due(misses) { continue }
      take_shot(tab, miss)
      (misses, has_shot) = (misses + 1, true)
    } else {
      sent = 3 * (misses / 3 + (if event == :link_after_next { 2 } else { 1 }))
      is_different = event is :chosen_version | :kept_version
      sent_miss = if is_different { miss.nudged(angle: -1) } else { miss }
      visit_link(tab, link_to(List.filled(if event == :old_link { 3 } else { sent }, sent_miss)))
      if event == :kept_version {
        tab.click("Keep my version")
      } else if event != :old_link {
        if is_different { tab.click("Take the link’s version") }
        tab.click("Skip replay")
        (miss, misses) = (sent_miss, sent)
        if not has_shot { roof = roof_due(misses) }
      }
    }

    for each_tab in [tab, other] {
      expect each_tab.count(css("button.score.side-{roof.name}")) == 1
      expect each_tab.is_visible("Shoot") == (roof == roof_due(misses))
      expect saved_game(each_tab).shots().size == misses
    }
  }
}

// Ann starts a game and loses her turn, and this gives its link.
fn pass_first_turn(tab: BrowserTab) -> Text {
  start_by_link(tab)
  miss_every_try(tab)
  copy_game_link(tab)
}

test "two games with the same names and shots stay apart, and neither asks before the other" {
  set_time_limit(2m)
  ann = open_page(browser: "Ann")
  first = pass_first_turn(ann)
  expect new_game_says(ann) == [way_back_note]
  second = pass_first_turn(ann)
  ann.close()

  zoe = join(first, "Zoë")
  take_shot(zoe, samples.wild)
  for (link, tries) in [(second, "Try 1 of 3"), (first, "Try 2 of 3")] {
    visit_link(zoe, link)
    wait_for_turn(zoe)
    expect heading(zoe) == "Zoë’s shot to set, {tries}"
  }
}

test "the browser remembers 20 games" {
  set_time_limit(3m)
  misses = List.filled(3, samples.wild)
  tab = open_page()
  for game_id in 1..=21 { visit_link(tab, link_to(misses, game_id: game_id)) }

  for (game_id, is_remembered) in [(2, true), (1, false)] {
    visit_link(tab, link_to(misses, game_id: game_id))
    expect tab.is_visible(nothing_new_notice) == is_remembered
  }
}

test "a browser that won't store anything still plays a game by its links" {
  set_time_limit(2m)
  zoe = open_page(browser: "Zoë")
  zoe.set_storage_full(true)
  visit_link(zoe, link_to(shots_of_a))
  zoe.click("Skip replay")
  for shot in zoes_turn_in_b { take_shot(zoe, shot) }
  expect copy_game_link(zoe) == link_to(shots_of_b) and zoe.stored(:unsent, "games") is none

  visit_link(zoe, link_to(shots_of_b + List.filled(6, samples.wild)))
  wait_for_turn(zoe)
  expect heading(zoe) == "Zoë’s shot to set, Try 1 of 3" and letters(zoe) == ("R", "R")
  expect ruling(zoe) == "That’s 3 misses, so the turn passes."
}

test "a link asks before it ends a game by link that the browser has forgotten" {
  set_time_limit(2m)
  zoe = join(link_to(shots_of_a), "Zoë")
  zoe.store(:unsent, "games", none)
  visit_link(zoe, link_to(shots_of_a, game_id: 8))
  zoe.click("Keep my game")
  expect heading(zoe) == "Zoë’s turn to match, Try 1 of 3"
}

test "two tabs on one game keep in step, and a tab on another game isn't disturbed" {
  set_time_limit(3m)
  other = join(link_to(shots_of_a, game_id: 8), "Zoë")
  other.hide()
  first = join(link_to(shots_of_a), "Zoë")
  take_shot(first, samples.right_miss)
  second = open_link(link_to(shots_of_a), "Zoë")
  take_shot(first, samples.wild)
  expect heading(second) == "Zoë’s turn to match, Try 3 of 3"
  take_shot(second, samples.wild)
  expect letters(first) == ("", "R") and letters(second) == ("", "R")
  take_shot(second, samples.right_soda_tank)
  expect ruling(second) == "That route has been set already. It doesn’t cost a try."
  expect heading(first) == "Zoë’s shot to set, Try 1 of 3"

  // Both tabs check this basket, and the one that shot it still gets to give the ruling.
  take_shot(second, samples.right_laundry)
  expect ruling(second).starts_with("Challenge on!")
  for tab in [first, second] {
    expect tab.texts(css(".target li")) == ["Laundry roof"]
    expect copy_game_link(tab) == link_to(shots_of_b)
  }

  other.show()
  expect heading(other) == "Zoë’s turn to match, Try 1 of 3"
}

test "a shot from a second tab, while the first's is in the air, is the next try" {
  set_time_limit(2m)
  first = join(link_to(shots_of_a), "Zoë")
  second = open_link(link_to(shots_of_a), "Zoë")
  dial_in(first, samples.wild)
  first.click("Shoot")
  take_shot(second, samples.right_bank)
  for tab in [first, second] {
    expect saved_game(tab).shots() == shots_of_a + [samples.wild, samples.right_bank]
    expect heading(tab) == "Zoë’s turn to match, Try 3 of 3"
  }
}

test "a tab that has missed another's shot catches up, at a reload or before it can shoot" {
  set_time_limit(2m)
  elsewhere = join(link_to(shots_of_a), "elsewhere")
  take_shot(elsewhere, samples.wild)
  further = elsewhere.stored(:unsent, "games")
  elsewhere.close()

  for browser in ["reloads", "shoots"] {
    tab = join(link_to(shots_of_a), browser)
    tab.store(:unsent, "games", further, is_heard: false)
    if browser == "reloads" { tab.reload() } else { tab.click("Shoot") }
    expect heading(tab) == "Zoë’s turn to match, Try 2 of 3" and tab.is_enabled("Shoot")
    expect tab.stored(:unsent, "games") == further
    tab.close()
  }
}

test "a shot that another tab's save has overwritten, or that wasn't saved, is put back" {
  set_time_limit(2m)
  tab = join(link_to(shots_of_a), "Zoë")
  earlier = tab.stored(:unsent, "games")
  take_shot(tab, samples.wild)
  later = tab.stored(:unsent, "games")
  for is_heard in [true, false] {
    tab.store(:unsent, "games", earlier, is_heard: is_heard)
    if not is_heard { tab.reload() }
    expect heading(tab) == "Zoë’s turn to match, Try 2 of 3"
    expect tab.stored(:unsent, "games") == later
  }
}

test "a link that's opened in one tab moves the other on, or changes it once that's agreed" {
  set_time_limit(2m)
  waiting = open_page(browser: "Ann")
  start_by_link(waiting)
  for shot in shots_of_a { take_shot(waiting, shot) }
  game_id = saved_game(waiting).game_id() else panic("it's a game by link")
  join(link_to(shots_of_b, game_id: game_id), "Ann").close()
  expect heading(waiting) == "Ann’s turn to match, Try 1 of 3"

  tab = open_link(link_to(shots_of_c, game_id: game_id), "Ann")
  expect letters(waiting) == ("", "R")
  tab.click("Take the link’s version")
  expect heading(waiting) == "Ann’s shot to set, Try 1 of 3" and letters(waiting) == ("", "")
}

// The page wrote this when someone opened the link to Soda sign, Water tank, and renamed Zoë.
const stored_album = `{"games":[{"place":"bakery_row","lineup":{"left":{"name":"Ann"},`
  + `"right":{"name":"Zo"}},"first":"left","moves":[{"shoot":{"angle":44,"strength":58,"spin":5}},`
  + `{"accept":{"angle":40,"strength":62,"spin":-3}}],"seed":0,"seat":{"game_id":7,"roof":"right"},`
  + `"renames":1,"is_first_visit":false,"is_onlooker":true}],"linked":[7],"unplayed":[]}`

test "remembered games are written as they always were" {
  set_time_limit(2m)
  tab = join(soda_tank_link, "Zoë")
  rename(tab, :right, "Zo")
  expect tab.stored(:unsent, "games") == stored_album
}

test "a remembered game opens with an onlooker's new name, and the next link brings its own" {
  set_time_limit(2m)
  tab = open_page()
  tab.store(:unsent, "games", stored_album, is_heard: false)
  visit_link(tab, soda_tank_link)
  expect heading(tab) == "Zo’s turn to match, Try 1 of 3" and not tab.is_visible("Skip replay")

  visit_link(tab, laundry_link)
  expect watch_replay(tab).size == 4
  expect heading(tab) == "Ann’s turn to match, Try 1 of 3"
  expect tab.texts(css(".target li")) == ["Laundry roof"]
  expect names(tab) == ["Ann", "Zoë"] and letters(tab) == ("", "R")
}
