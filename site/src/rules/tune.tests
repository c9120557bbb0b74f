import ./samples

// The pitches that are heard when a shot is shown that many ticks to a frame.
fn heard(recording: Recording, ticks: Int) -> List<Int> {
  var notes = List<Note>()
  for from in 0..3000 by ticks { notes.append(notes_between(recording, from, from + ticks)) }
  notes.filter(note => note.voice != :clank).map(note => note.pitch)
}

test "a shot and its copy play the same tune, at any frame rate" {
  tune = [19, 14, 12, 16, 19, 24]
  expect heard(Recording(:bakery_row, :left, samples.left_soda_tank), 1) == tune
  expect heard(Recording(:bakery_row, :right, samples.right_soda_tank), 50) == tune
}

expect heard(Recording(:bakery_row, :left, samples.wild), 4) == []
