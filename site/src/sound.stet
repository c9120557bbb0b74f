// Plays notes, unless the sound is turned off.
import browser
import icons { Icon }
import storage
import ./rules/tune { Note }

live wants_sound = storage.slot("sound", true)

var audio: AudioContext? = none

// A browser allows sound only after a click or a key press, so this is tried as each shot starts.
pub action wake() {
  overlap if running

  if not @wants_sound.value or not window.supports("AudioContext") { return }
  if window.supports("UserActivation") and not navigator.user_activation.has_been_active { return }
  if @audio is none { @audio = AudioContext() }
  context = @audio else return

  // If the browser refuses, the game just goes on in silence.
  if context.state != :running {
    await context.resume() catch _ { return }
  }
}

pub fn play(notes: [Note]) {
  context = @audio else return
  if not @wants_sound.value or context.state != :running { return }
  for note in notes { play_note(context, note) }
}

fn play_note(context: AudioContext, note: Note) {
  (shape, peak, seconds): (OscillatorType, F64, F64) = match note.voice {
    :thud => (:triangle, 0.5, 0.35)
    :clank => (:square, 0.06, 0.12)
    :chime => (:sine, 0.25, 0.6)
  }

  start = context.current_time + note.delay
  tone = OscillatorNode(context, frequency: note.frequency(), type: shape)

  // A quick drop onto the note is what makes it sound like rubber.
  if note.voice == :thud {
    tone.frequency.set_value_at_time(note.frequency() * 1.7, start)
    tone.frequency.exponential_ramp_to_value_at_time(note.frequency(), start + 0.035)
  }

  volume = GainNode(context)
  volume.gain.set_value_at_time(peak * note.loudness, start)
  volume.gain.exponential_ramp_to_value_at_time(0.001, start + seconds)
  tone.connect(volume)
  volume.connect(context.destination)
  tone.start(start)
  tone.stop(start + seconds)
}

pub view SoundSwitch() {
  is_on = @wants_sound.value
  label = if is_on { "Turn sound off" } else { "Turn sound on" }

  <button
    class="icon ghost"
    aria-label={label}
    data-tip={label}
    on.click={@wants_sound.set(not is_on)}
  >
    <Icon name={if is_on { icons.volume_2 } else { icons.volume_x }}/>
  </button>
}
