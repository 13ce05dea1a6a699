// How the latest roll stands, and how each pupil stands in it. Screens ask here, and don't read a
// card's `ticked_by` or `is_uncounted` themselves.
import ../../src/board { Board, PupilCard, Who }

pub type Stage = uncalled | counting(roll: Int) | ended(roll: Int)

pub fn stage_of(now: Board) -> Stage {
  roll = now.roll else return :uncalled
  if roll.outcome is :open { :counting(roll.number) } else { :ended(roll.number) }
}

pub fn Stage.is_counting(self) -> Bool { self is :counting(_) }

pub type Standing =
  | no_roll
  | ticked(by: Who)
  | awaited            // The roll is open, and has yet to count them.
  | missed(roll: Int)  // It ended without them.
  | listed_since       // They weren't on the list when it ended.

pub fn Stage.standing(self, pupil: PupilCard) -> Standing {
  if pupil.ticked_by is some(adult) { return :ticked(adult) }
  match self {
    :uncalled => :no_roll
    :counting(_) => :awaited
    :ended(roll) => if pupil.is_uncounted { :missed(roll) } else { :listed_since }
  }
}

pub fn Standing.is_ticked(self) -> Bool { self is :ticked(_) }

// The roll is short of them. A group marks and counts only these, since nobody could have ticked a
// pupil who was listed since.
pub fn Standing.is_missing(self) -> Bool { self is :awaited | :missed(_) }

// "Not yet counted" and a pupil's own page take in those who were listed since as well, so that a
// roll never vouches for a child who wasn't in it.
pub fn Standing.is_not_yet_counted(self) -> Bool { @is_missing() or self is :listed_since }
