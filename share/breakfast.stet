// The limits that the server holds orders to, and that the page explains.

// An order that would leave less time than this before the passenger's stop isn't in time.
pub const minutes_to_eat = 10

// That's enough for a family, and keeps one account from filling the attendant's morning.
pub const max_trays_each = 4

// The most that the attendant brings with one knock.
pub const max_trays_per_order = 4

// A steward has to agree to a start that would knock more than this before it's due.
pub const harmless_minutes_early = 5

// The minutes before a stop that the page offers, and that a refusal may suggest.
pub const leads: List<Int> = [20, 30, 45, 60, 90, 120]

// How many minutes it takes to bring this many trays with one knock.
pub fn trip_length(tray_count: Int, per_tray: Int, per_extra_tray: Int) -> Int {
  per_tray + (tray_count - 1) * per_extra_tray
}

expect [1, 2, 3, 4].map(it => trip_length(it, 6, 2)) == [6, 8, 10, 12]
