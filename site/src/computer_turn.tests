import json
import test_tabs { BrowserTab, becomes_true, css, wait }
import ./helpers {
  dial_in, heading, letters, lost_game, names, open_page, open_saved_game, picture, readings,
  readings_for, reload_into, rename, ruling, saved_game, scoreboard, take_shot, wait_for_turn,
  written_route,
}
import ./rules/journal { Journal, Move }
import ./rules/lineup { Lineup }
import ./rules/samples

with test_tabs

fn pass_turn(tab: BrowserTab) {
  for _ in 0..2 { take_shot(tab, samples.wild) }
  tab.click("Shoot")
  expect becomes_true(10s, () => heading(tab) == "Pigeon’s shot to set, Try 1 of 3")
}

test "the computer sets a shot, and failing to copy it earns a letter" {
  set_time_limit(2m)
  tab = open_page()
  expect names(tab) == ["You", "Pigeon"] and heading(tab) == "Your shot to set, Try 1 of 3"
  pass_turn(tab)
  wait_for_turn(tab)
  expect heading(tab) == "Your turn to match, Try 1 of 3"
  expect written_route(tab) == tab.texts(css(".target li")) + ["In!"]

  for _ in 0..3 { take_shot(tab, samples.wild) }
  expect letters(tab) == ("R", "") and ruling(tab).ends_with("You earn the letter R.")
}

test "the computer earns a letter for a shot that it can't copy" {
  set_time_limit(2m)
  tab = open_page()
  dial_in(tab, samples.left_hotel)
  tab.click("Shoot")
  expect becomes_true(2m, () => heading(tab) == "Pigeon’s turn to match, Try 3 of 3")
  expect letters(tab) == ("", "")
  expect becomes_true(20s, () => ruling(tab).ends_with("Pigeon earns the letter R."))
  expect letters(tab) == ("", "R")
}

test "the computer copies an easy shot on another skyline, and then sets one there" {
  set_time_limit(2m)
  tab = open_page()
  for button in ["New game", "Cannery Docks", "Gargoyle", "Start"] { tab.click(button) }
  dial_in(tab, samples.tricks_on(:cannery_docks)[1].left)
  tab.click("Shoot")
  wait_for_turn(tab)
  expect tab.texts(css(".rounds small")) == ["Gargoyle matched it"] and letters(tab) == ("", "")
  expect heading(tab) == "Your turn to match, Try 1 of 3"
}

test "a person can't aim or shoot for the computer" {
  tab = open_page()
  pass_turn(tab)
  for key in ["up", "right", "d", "space"] { tab.press(key) }
  expect readings(tab) == ["45°", "40", "none"] and tab.is_disabled("Shoot")
  expect ruling(tab) == "That’s 3 misses, so the turn passes."
}

test "the computer waits for a dialog, and leaves the next game alone" {
  tab = open_page()
  pass_turn(tab)
  tab.click("New game")
  wait(20s)
  expect ruling(tab) == "That’s 3 misses, so the turn passes."
  tab.click("Cancel")
  expect becomes_true(10s, () => readings(tab) != ["45°", "40", "none"])

  for button in ["New game", "Gargoyle", "Start"] { tab.click(button) }
  wait(20s)
  expect names(tab) == ["You", "Gargoyle"] and readings(tab) == ["45°", "40", "none"]
  expect heading(tab) == "Your shot to set, Try 1 of 3" and written_route(tab) == []
}

test "the computer waits while a name is being changed" {
  tab = open_page()
  pass_turn(tab)
  tab.click(scoreboard(:left))
  wait(20s)
  expect saved_game(tab).moves.size == 3
  tab.click("Save")
  expect becomes_true(20s, () => saved_game(tab).moves.size > 3)
}

// Waits for the shot that follows that many moves.
fn shot_after(tab: BrowserTab, moves: Int) -> Shot {
  expect becomes_true(1m, () => saved_game(tab).moves.size > moves)
  :shoot(shot) = saved_game(tab).moves[moves] else panic("that move isn't a shot")
  shot
}

// How far into the computer's turn its dials are at rest, and it's about to shoot.
fn aiming_time(journal: Journal) -> Duration {
  game = journal.game()
  skill = journal.lineup.on(game.shooter).skill else panic("it's a person's turn")
  thinking_frames = if game.phase == :setting { skill.daydreams / daydreams_a_frame } else { 0 }
  250ms * thinking_frames + 2350ms
}

// The computer's turn has to have just begun.
fn settled_readings(tab: BrowserTab) -> List<Text> {
  journal = saved_game(tab)
  wait(aiming_time(journal))
  expect saved_game(tab) == journal
  readings(tab)
}

type Interruption = help | setup | replay | link | reload | back | hiding | keys | renaming

fn interrupt(tab: BrowserTab, how: Interruption) {
  match how {
    :help => for button in ["How to play", "Got it"] { tab.click(button) }
    :setup => for button in ["New game", "Cancel"] { tab.click(button) }
    :replay => if tab.is_visible("Watch it again") and tab.is_enabled("Watch it again") {
      tab.click("Watch it again")
      expect becomes_true(20s, () => not tab.is_visible("Stop replay"))
    }
    :link => {
      tab.visit("/?shot=neon_heights.left.57.65.7")
      tab.click("Keep my game")
    }
    :reload => tab.reload()
    :back => {
      // The space makes it a save that this page didn't write, of the game that it already has.
      rewritten = "{json.encode(saved_game(tab))} "
      tab.store(:tab, "game", rewritten, is_heard: false)
      tab.store(:local, "game", rewritten)
    }
    :hiding => {
      tab.hide()
      wait(1s)
      tab.show()
    }
    :keys => {
      tab.click(css(picture))
      for key in ["up", "right", "d", "space"] { tab.press(key) }
    }
    :renaming => rename(tab, saved_game(tab).game().shooter.other(), "Max")
  }
}

// The computer comes back to the same readings after each of these, and then takes that shot.
fn expect_one_shot(tab: BrowserTab, turn: Str, interruptions: [Interruption]) {
  (moves, chosen) = (saved_game(tab).moves.size, settled_readings(tab))
  for how in interruptions {
    interrupt(tab, how)
    expect settled_readings(tab) == chosen and heading(tab) == turn
  }

  expect readings_for(shot_after(tab, moves)) == chosen
}

// Starts a game against that player, and sets the soda sign and the water tank.
fn challenge(tab: BrowserTab, name: Str) {
  for button in ["New game", name, "Start"] { tab.click(button) }
  dial_in(tab, samples.left_soda_tank)
  tab.click("Shoot")
  expect becomes_true(2m, () => heading(tab) == "{name}’s turn to match, Try 1 of 3")
}

test "the computer sticks to its copy through dialogs, a replay and a reload" {
  set_time_limit(2m)
  tab = open_page()
  challenge(tab, "Gargoyle")
  expect_one_shot(tab, "Gargoyle’s turn to match, Try 1 of 3", [:help, :setup, :replay, :reload])
}

test "the computer sticks to the shot that it means to set" {
  set_time_limit(2m)
  tab = open_page()
  pass_turn(tab)
  expect_one_shot(tab, "Pigeon’s shot to set, Try 1 of 3", [:help, :link, :reload])
}

test "after a link's shot is refused, the computer chooses its own and sticks to it" {
  set_time_limit(2m)
  tab = open_page("/?shot=bakery_row.left.54.7.5")
  expect shot_after(tab, 0) == samples.left_chimney
  expect becomes_true(2m, () => ruling(tab).starts_with("None of the 296,100 shots"))
  expect_one_shot(tab, "Your friend’s shot to set, Try 1 of 3", [:reload])
  expect shot_after(tab, 2) != samples.left_chimney
}

// The page wrote this before games had seeds.
const old_save = `{"place":"bakery_row","lineup":{"left":{"name":"You"},`
  + `"right":{"name":"Pigeon","skill":"rookie"}},"first":"left","moves":[`
  + `{"shoot":{"angle":44,"strength":58,"spin":5}},{"accept":{"angle":44,"strength":60,"spin":-3}},`
  + `{"shoot":{"angle":110,"strength":100,"spin":0}},`.repeat(2)
  + `{"shoot":{"angle":110,"strength":100,"spin":0}}]}`

test "a game that was saved without a seed has its score, and the computer sticks to its shot" {
  set_time_limit(2m)
  tab = open_page()
  tab.store(:tab, "game", old_save, is_heard: false)

  // The rule holds even if nothing more can be saved.
  tab.set_storage_full(true)
  tab.reload()
  chosen = settled_readings(tab)
  tab.reload()
  expect settled_readings(tab) == chosen and letters(tab) == ("", "R")
  tab.set_storage_full(false)
  tab.reload()
  expect_one_shot(tab, "Pigeon’s shot to set, Try 1 of 3", [:help, :reload])
}

// The kinds of shot that can be due from the computer.
type Due = to_set | to_set_again | after_refusal | to_copy | to_copy_again

fn game_with(due: Due) -> Journal {
  miss = Move.shoot(samples.wild)
  set: List<Move> = [:shoot(samples.left_soda_tank), :accept(samples.right_soda_tank)]
  journal = Journal { place: :bakery_row, lineup: Lineup.against(:rookie) }
  match due {
    :to_set => Journal { ..journal, moves: [miss, miss, miss] }
    :to_set_again => Journal { ..journal, first: :right, moves: [miss] }
    :after_refusal => Journal {
      ..journal,
      lineup: journal.lineup.swapped(),
      moves: [:shoot(samples.left_chimney), :refuse],
    }
    :to_copy => Journal { ..journal, moves: set }
    :to_copy_again => Journal { ..journal, moves: set + [miss, miss] }
  }
}

test "nothing that a player does, at any point in the computer's turn, changes its shot" {
  set_time_limit(3m)
  due = each(Due.all)
  journal = Journal { ..game_with(due), seed: Int(due) }
  tab = open_saved_game(journal)
  left_alone = shot_after(tab, journal.moves.size)
  for how in Interruption.all {
    reload_into(tab, journal)

    // Between them, the kinds of shot try each of these early, midway and at the last moment.
    wait(aiming_time(journal) - 1s * ((Int(due) + Int(how)) % 3))
    interrupt(tab, how)
    expect shot_after(tab, journal.moves.size) == left_alone
  }
}

// The shot that a player of that skill takes next, with this game's luck.
fn shot_due(journal: Journal, skill: Skill) -> Shot {
  var rng = journal.luck(), ideas = Ideas()
  game = journal.game()
  if game.phase is :copying(standing) {
    return copying_attempt(standing, game.misses, skill, edit rng)
  }

  ideas.daydream(game, skill.daydreams, edit rng)
  setting_attempt(ideas.best(game, skill, edit rng), skill, edit rng)
}

// rules/computer.tests says how often each skill's shots are copies.
test "the computer plays every shot of its turn with the skill that was chosen" {
  set_time_limit(3m)
  skill = each(Skill.all)
  tab = open_page()
  challenge(tab, skill.player_name)
  wait_for_turn(tab)

  // The first two moves are the challenge, and the rest are the computer's.
  played = saved_game(tab)
  expect played.moves.size >= 4
  for i in 2..played.moves.size {
    :shoot(shot) = played.moves[i] else continue
    expect shot == shot_due(Journal { ..played, moves: played.moves[..i] }, skill)
  }
}

fn count_different(shots: [Shot]) -> Int { Set.of(shots.map(readings_for)).size }

test "the computer doesn't open ten new games with the same shot" {
  set_time_limit(3m)
  tab = open_page()
  first_shots = List.filled_by(10, _ => {
    for button in ["New game", "Pigeon", "Start"] { tab.click(button) }
    pass_turn(tab)
    shot_after(tab, 3)
  })

  expect count_different(first_shots) >= 8
}

test "each first visit, rematch and link has luck of its own" {
  set_time_limit(2m)
  var seeds = Set<Int>()
  for _ in 0..2 {
    newcomer = open_page()
    newcomer.click("Shoot")
    rematch = open_saved_game(lost_game(:bakery_row))
    seeds.add(saved_game(rematch).seed)
    rematch.click("Swap roofs and play again")
    for tab in [newcomer, rematch, open_page("/?shot=bakery_row.left.44.58.5")] {
      seeds.add(saved_game(tab).seed)
      tab.close()
    }
  }

  // That's six new ones, and the lost game's.
  expect seeds.size == 7
}

test "the computer chooses afresh after a basket that's refused or repeated" {
  set_time_limit(2m)

  // The computer is on the left, and has just copied a bank shot. The rest cost it no try.
  var journal = Journal {
    place: :bakery_row,
    lineup: Lineup.against(:rookie).swapped(),
    first: :right,
    moves: [:shoot(samples.right_bank), :accept(samples.left_bank), :shoot(samples.left_bank)],
  }

  refused: List<Move> = [:shoot(samples.left_chimney), :refuse]
  repeated: List<Move> = [:shoot(samples.left_bank)]
  var shots = List<Shot>()
  for moves in [[], refused, repeated, refused, repeated] {
    journal.moves.extend(moves)
    tab = open_saved_game(journal)
    expect heading(tab) == "Pigeon’s shot to set, Try 1 of 3"
    shots.push(shot_after(tab, journal.moves.size))
    tab.close()
  }

  expect count_different(shots) == 5
}
