// Everything on a train is timed to the minute.

// An instant, as the number of minutes since 1970 began in UTC.
pub type Minute = Int

// An instant, and how the train's clocks show it, such as "07:05".
pub data Time { minute: Minute, label: Text }
