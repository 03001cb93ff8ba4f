// Time is counted in turns, from the first morning of summer.

pub const days = 24
pub const turns_per_day = 30

// The turn at which autumn comes, and the game ends.
pub const autumn = days * turns_per_day

pub type Turn = Int where 0 <= it <= autumn
