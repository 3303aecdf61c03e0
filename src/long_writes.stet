// The settings that let a large copy, or a late holiday, finish while others keep writing.

// A transaction that keeps conflicting gets a turn alone, while other writes wait, but only if it
// takes less than this. A longer one can lose to them every time, so this has to cover the largest
// copy, and a holiday in a large school. It's the most that an ordinary write will wait.
pub const max_pause = 15s

// How often a transaction is tried. The library counts no loss toward a turn while the tries last
// under 0.25 s and over 1 s in alternation, and a large copy's can keep that up for the default of
// ten. Each further pair has about one chance in four, and this many take about a minute.
pub const max_attempts = 32

// The time limit of a request to copy a course or to declare a holiday. Writes are paused for a
// fifth of the time at most, so one may have to wait four pauses for its turn.
pub const time_limit = 2m
