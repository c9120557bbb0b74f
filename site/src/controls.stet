// The dials for angle, strength and spin, and the button that shoots.
import icons { Icon }
import ./dials
import ./rules/shot { Shot, highest_angle, least_strength, lowest_angle, most_spin, most_strength }
import ./rules/words
import ./session
import ./shooting

// None of these is ever really disabled, so that each keeps the focus from one shot to the next.
pub view Controls() {
  aim = dials.aim

  <section class="controls" aria-label="Your shot">
    <p class="forecast">{words.forecast(session.game.place.skyline(), dials.guide)}</p>
    <fieldset>
      <Dial
        label="Angle"
        reading="{aim.angle}°"
        setting={aim.angle}
        low={lowest_angle}
        high={highest_angle}
        on.turn={dials.set(Shot.nearest(value, aim.strength, aim.spin))}
      />
      <Dial
        label="Strength"
        reading="{aim.strength}"
        setting={aim.strength}
        low={least_strength}
        high={most_strength}
        on.turn={dials.set(Shot.nearest(aim.angle, value, aim.spin))}
      />
      <Dial
        label="Spin"
        reading={words.spin(aim.spin)}
        setting={aim.spin}
        low={-most_spin}
        high={most_spin}
        on.turn={dials.set(Shot.nearest(aim.angle, aim.strength, value))}
      />
    </fieldset>
    <button
      id="shoot"
      class="primary"
      aria-disabled={not session.can_shoot}
      on.click={shooting.shoot()}
    >
      "Shoot"
    </button>
  </section>
}

view Dial(label: Str, reading: Str, setting: Int, low: Int, high: Int, on.turn: Int) {
  is_locked = not session.can_shoot

  <div class="dial">
    <span class="label">{label}</span>
    <span class="reading">{reading}</span>
    <button
      class="icon"
      aria-label="Less {label.lower_ascii()}"
      aria-disabled={is_locked}
      on.click={on.turn(setting - 1)}
    >
      <Icon name={icons.minus}/>
    </button>
    <input
      type="range"
      aria-label={label}
      aria-valuetext={reading}
      aria-disabled={is_locked}
      min={low}
      max={high}
      value={setting}
      on.input={on.turn(value)}
    />
    <button
      class="icon"
      aria-label="More {label.lower_ascii()}"
      aria-disabled={is_locked}
      on.click={on.turn(setting + 1)}
    >
      <Icon name={icons.plus}/>
    </button>
  </div>
}
