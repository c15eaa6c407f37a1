// Where an order stands in the forecast.

pub type Status =
  | on_time
  | early        // moved earlier, to make way for another order
  | late         // after the time that was asked for, but with time to eat
  | out_of_time  // can't be served with time to eat, so it's flagged and has no knock
  | started
  | rushed  // started, but won't leave time to eat
  | served
  | called_off

// Whether the order is still to be started, even if it's flagged.
pub fn Status.is_waiting(self) -> Bool { @is_expected() or self is :out_of_time }

// Whether it's waiting, and has a knock to come.
pub fn Status.is_expected(self) -> Bool { self is :on_time | :early | :late }

pub fn Status.is_in_hand(self) -> Bool { self is :started | :rushed }

pub fn Status.is_finished(self) -> Bool { self is :served | :called_off }

expect Status.all.all(it => [it.is_waiting(), it.is_in_hand(), it.is_finished()].count(b => b) == 1)
