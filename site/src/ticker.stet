// The strip under the picture, which writes out a shot's route as it happens, and then the ruling.
import ./clips
import ./game_sending
import ./latest
import ./playback
import ./recapping
import ./rules/clip { Clip }
import ./rules/route { Ending, matching_steps }
import ./rules/words
import ./session
import ./shooting

// The challenge that a person has just failed.
live lesson = if session.is_shooter_away or recapping.is_playing {
  none
} else if latest.report?.ruling == :verdict(:earned_letter) and session.shooter.skill is none {
  session.game.rounds.last()?.challenge
} else {
  none
}

pub view Ticker() {
  <section class="ticker" aria-label="Latest shot">
    if playback.flight is not none {
      <Steps route={playback.route_so_far} ending={playback.ending} wanted={shooting.wanted}/>
    } else if latest.report is some(report) {
      <Steps route={report.route} ending={report.ending} wanted={report.wanted}/>
    } else if game_sending.code_to_send is not none {
      <p class="muted">"Copy the link, and send it to your friend in a chat."</p>
    } else {
      <p class="muted">
        "Drag on the picture or use the dials to aim. Spin kicks the ball at every bounce."
      </p>
    }
    <p class="ruling" role="status">
      if clips.caption is some(caption) {
        {caption}
      } else if latest.report is some(report) {
        {words.sentence(report, session.game, session.lineup)}
      } else if recapping.is_playing {
        "A replay of {session.shooter.possessive()} turn."
      }
    </p>
    if recapping.is_playing {
      <button class="small" on.click={recapping.stop()}>"Skip replay"</button>
    } else if clips.is_playing {
      <button class="small" on.click={clips.stop()}>"Stop replay"</button>
    } else if @lesson is some(challenge) {
      <button class="small" on.click={clips.play([Clip.of_solution(challenge)])}>
        "Show me how"
      </button>
    }
  </section>
}

view Steps(route: [Int], ending: Ending?, wanted: List<Int>?) {
  right_steps = matching_steps(route, wanted else route)

  <ol class="route">
    for i, name in session.game.place.skyline().names(route) key i {
      <li class.right={wanted is not none and i < right_steps} class.wrong={i >= right_steps}>
        {name}
      </li>
    }
    if ending is some(how) {
      <li class="ending" class.basket={how == :basket}>{words.ending(how, route)}</li>
    }
  </ol>
}
