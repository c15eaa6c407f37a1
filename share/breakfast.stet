// The limits that the server holds orders to, and that the page explains.

// A tray that would leave less time than this before the passenger's stop isn't in time.
pub const minutes_to_eat = 10

// That's enough for a family, and keeps one account from filling the attendant's morning.
pub const max_trays_each = 4

// The minutes before a stop that the page offers, and that a refusal may suggest.
pub const leads: List<Int> = [20, 30, 45, 60, 90, 120]
