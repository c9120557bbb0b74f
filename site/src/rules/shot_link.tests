test "a link reads back as it was written" (link: ShotLink) {
  expect ShotLink.parse(link.code()) == link
}

test "a link that's cut short, or goes past the dials, isn't read" {
  codes = ["", "bakery_row.left.44.58", "bakery_row.left.44.101.5", "atlantis.left.44.58.5"]
  for code in codes { expect ShotLink.parse(code) is none }
}

test "the computer stands on the roof that the shot came from" (link: ShotLink) {
  journal = link.journal() else return
  expect journal.first == link.side and journal.lineup.on(link.side).skill is not none
  expect journal.lineup.on(link.side.other()).skill is none
}
