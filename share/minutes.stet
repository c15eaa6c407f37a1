// Everything on a train is timed to the minute.

// An instant, as the number of minutes since 1970 began in UTC.
pub type Minute = Int

// An instant, and how the train's clocks show it, such as "07:05".
pub data Time { minute: Minute, label: Text }

// How many minutes the train's clocks are ahead of UTC, at first and from each change on.
pub data Offsets { first: Int, changes: List<(Minute, Int)> }

pub fn Offsets.label(self, minute: Minute) -> Text {
  offset = @changes.last_where(((from, _)) => from <= minute)?.1 else @first
  wall = (minute + offset).floor_mod(24 * 60)
  "{(wall / 60).zero_pad(2)}:{(wall % 60).zero_pad(2)}"
}

// A length of time, such as "25 min" or "1 h 5 min".
pub fn span(length: Int) -> Text {
  match (length / 60, length % 60) {
    (0, rest) => "{rest} min"
    (hours, 0) => "{hours} h"
    (hours, rest) => "{hours} h {rest} min"
  }
}

expect [0, 59, 60, 125].map(span) == ["0 min", "59 min", "1 h", "2 h 5 min"]
