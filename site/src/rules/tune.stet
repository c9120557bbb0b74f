// What a shot sounds like. Each surface has a note of its own, so a copy plays the same tune.
import ./flight { Bounce }
import ./recording { Recording }

pub type Voice = thud | clank | chime

// The pitch is in semitones above middle C, and the delay is in seconds.
pub data Note { voice: Voice, pitch: Int, loudness: F64 = 0.6, delay: F64 = 0.0 }

pub fn Note.frequency(self) -> F64 { 261.63 * (F64(@pitch) / 12.0).exp2() }

// Any notes of this scale sound well together, in any order.
const pentatonic = [0, 2, 4, 7, 9]

fn note_for(bounce: Bounce) -> Note {
  loudness = (bounce.impact / 700.0).clamp(0.15, 1.0)
  match bounce.touch {
    :rim => Note { voice: :clank, pitch: 22, loudness }
    :surface(id) => Note { voice: :thud, pitch: id / 5 * 12 + pentatonic[id % 5] - 12, loudness }
  }
}

fn run_of(voice: Voice, pitches: [Int], gap: F64) -> List<Note> {
  List.filled_by(pitches.size, i => Note { voice, pitch: pitches[i], delay: F64(i) * gap })
}

pub const for_letter = run_of(:thud, [3, 2, 1, -4], 0.16)
const for_basket = run_of(:chime, [12, 16, 19, 24], 0.07)

// The notes that fall after the tick `from`, up to and including `to`.
pub fn notes_between(recording: Recording, from: Int, to: Int) -> List<Note> {
  notes = recording.bounces.filter(bounce => from < bounce.tick <= to).map(note_for)
  drops_in = recording.ending == :basket and from < recording.last_tick() <= to
  if drops_in { notes + for_basket } else { notes }
}
