// What staff post for a day, and the stages that the day goes through.

pub type Count = Int where 0 <= it <= 9_999, "Enter a number from 0 to 9,999."

// A day takes orders until its cutoff. Its boxes are then filled, for staff to review and confirm.
pub type Stage = ordering | reviewing | confirmed
