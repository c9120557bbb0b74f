// The report on the latest shot, which stays up until the next one is taken.
import ./rules/report { Report }
import ./rules/tune
import ./sound

pub var report: Report? = none

pub fn show(report: Report) { @report = report }

// This is for a ruling that the player has watched being made.
pub fn announce(report: Report) {
  show(report)
  if report.ruling == :verdict(:earned_letter) { sound.play(tune.for_letter) }
}

pub fn reset() { @report = none }
