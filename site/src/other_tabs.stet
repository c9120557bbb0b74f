// Keeps a game by link in step with other tabs, through the version that the browser remembers.
import ./memory
import ./rules/journal { Journal }
import ./rules/versions { news_in }
import ./session

// How this tab stands against that version.
pub type Gap = in_step | ahead | missed_shots(Journal) | missed_name(Journal)

pub fn find_gap() -> Gap {
  here = session.journal
  known = memory.recall(here.game_id() else return :in_step) else return :in_step
  match news_in(known, here) {
    :moves_on | :differs => :missed_shots(known)
    :renamed => :missed_name(known)
    :nothing_new => if news_in(here, known) is :moves_on | :renamed { :ahead } else { :in_step }
  }
}

pub fn catch_up(gap: Gap) {
  match gap {
    :missed_shots(known) => session.join(known)
    :missed_name(known) => session.take_names(known)
    :in_step | :ahead => {}
  }
}

task keep_in_step {
  restart on memory.album, session.journal

  // Storage has no lock, so another tab's save can land on top of this one's, which is put back.
  gap = find_gap()
  if gap == :ahead { memory.record(session.journal) } else { catch_up(gap) }
}
