import ./game { Basket }
import ./journal { Journal }
import ./ledger { Ledger }
import ./lineup { Lineup }
import ./places { Place }
import ./samples
import ./search { Search }

fn searched(game: Game, basket: Basket) -> Search {
  var search = Search(game.place, basket.setter.other(), basket.route)
  while not search.is_done() { search.work(1000) }
  search
}

fn idea(game: Game, skill: Skill, edit rng: Rng) -> Shot {
  var ideas = Ideas()
  ideas.daydream(game, skill.daydreams, edit rng)
  ideas.best(game, skill, edit rng)
}

test "what a rookie means to set is short, new and accepted, on every skyline" {
  set_time_limit(2m)
  var rng = random.new(1)
  for place in Place.all {
    var game = Game(place, :left)
    for _ in 0..3 {
      expect game.shoot(idea(game, :rookie, edit rng)) == :made
      :checking(basket) = game.phase else panic("it was made")
      expect basket.route.size <= 2
      solution = searched(game, basket).most_forgiving() else panic("nothing matches it")
      expect game.settle(solution) and game.shoot(solution) == :copied
    }
  }
}

test "with no ideas it still takes a shot" {
  var rng = random.new(1), game = Game(:bakery_row, :left)
  expect game.shoot(Ideas().best(game, :legend, edit rng)) is not none
}

// How many of 100 turns at copying this shot succeed.
fn copies_of(shot: Shot, skill: Skill) -> Int {
  var rng = random.new(1), game = Game(:bakery_row, :left), copies = 0
  _ = game.shoot(shot)
  :checking(basket) = game.phase else panic("it was made")
  expect game.settle(searched(game, basket).most_forgiving())
  for _ in 0..100 {
    var turn = copy game
    while turn.phase is :copying(challenge) {
      if turn.shoot(copying_attempt(challenge, turn.misses, skill, edit rng)) == :copied {
        copies += 1
      }
    }
  }

  copies
}

test "the three players copy the soda sign and the tank in about 24, 59 and 93% of games" {
  set_time_limit(2m)
  var game = Game(:bakery_row, :left)
  _ = game.shoot(samples.left_soda_tank)
  :checking(basket) = game.phase else panic("it was made")
  solution = searched(game, basket).most_forgiving() else panic("it can be matched")
  for (skill, percent) in [(Skill.rookie, 24), (:regular, 59), (:legend, 93)] {
    challenged = Journal {
      place: :bakery_row,
      lineup: Lineup.against(skill),
      moves: [:shoot(basket.shot), :accept(solution)],
    }

    var copies = 0
    for seed in 0..10_000 {
      if is_copied(Journal { ..challenged, seed }, skill) { copies += 1 }
    }

    expect (copies - percent * 100).abs() <= 200
  }
}

// Plays out the challenge that stands, with that game's own luck.
fn is_copied(journal: Journal, skill: Skill) -> Bool {
  var ledger = Ledger(journal)
  while ledger.game.phase is :copying(challenge) {
    var rng = ledger.journal.luck()
    ledger.launch(copying_attempt(challenge, ledger.game.misses, skill, edit rng))
    if ledger.land() == :copied { return true }
  }

  false
}

test "a better player copies more, and a finer shot is copied less" {
  set_time_limit(2m)
  tricky = Skill.all.map(skill => copies_of(samples.left_soda_tank, skill))
  expect 0 < tricky[0] < tricky[1] < tricky[2] < 100

  // Just one shot matches the hotel's, and 323 match the other.
  expect copies_of(samples.left_hotel, :legend) < tricky[2] / 2
}
