// What staff post for a day, and the stages that the day goes through.
import time

pub type Count = Int where 0 <= it <= 9_999, "Enter a number from 0 to 9,999."

// How many doughnuts staff take off a count.
pub type Gone = Int where it >= 1, "Enter a whole number, 1 or more."

// A day takes orders until its cutoff. Its boxes are then filled, for staff to review and confirm.
pub type Stage = ordering | reviewing | confirmed

pub data Batch { key flavor: Text, count: Count }

// The cutoff is by the shop's clock. A flavor whose count is 0 isn't on the menu.
pub data Plan { cutoff: LocalCutoff, batches: List<Batch> }
pub data LocalCutoff { days_before: Int, time: time.TimeOfDay }

// What staff would do next to clear a flag, while they review the fill. A clashing surprise comes
// first, since the fill can't be confirmed with one, and clearing it can change the flags.
pub type Remedy = clear_clashes | fill_again | bake_more | unpack
