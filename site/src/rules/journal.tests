import ./samples

fn journal_of(take moves: List<Move>) -> Journal {
  Journal { place: :bakery_row, lineup: Lineup.against(:rookie), moves }
}

test "a journal reads back as it was written" (journal: Journal) {
  expect json.try_decode<Journal>(json.encode(journal)) == journal
}

test "a saved solution that doesn't match brings in no challenge" {
  honest = journal_of([:shoot(samples.left_bank), :accept(samples.right_bank)])
  forged = journal_of([:shoot(samples.left_chimney), :accept(samples.right_bank)])
  expect honest.game().phase is :copying(_)
  expect forged.game().phase == :setting
}
