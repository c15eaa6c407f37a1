// Why a line that's sorted by deadline has room for an order just when src/turns.stet says it fits.
part of spacing

spec fn is_sorted(needs: [Need]) -> Bool {
  every j in 0..needs.size {
    every i in 0..j { needs[i].deadline <= needs[j].deadline }
  }
}

spec fn is_never_short(needs: [Need], turns: Turns) -> Bool {
  every it in needs { turns.spare_by(it.deadline, needs) >= 0 }
}

proof fn met_if_never_short(line: [Need], turns: Turns) {
  require is_sorted(line) and take_time(line)
  claim are_met(line, turns.free) == is_never_short(line, turns)

  if line.size > 0 { met_if_never_short(line[..line.size - 1], turns) }
}

proof fn has_room_if_it_fits(line: [Need], place: Int, need: Need, longer: [Need], turns: Turns) {
  require 0 <= place <= line.size and longer == line[..place] + [need] + line[place..]
  require is_sorted(line) and is_sorted(longer) and are_met(line, turns.free)
  require take_time(line) and take_time(longer)
  claim are_met(longer, turns.free) == turns.fits(need, line)

  met_if_never_short(line, turns)
  met_if_never_short(longer, turns)
}

proof fn order_is_ignored(one: [Need], other: [Need], need: Need, turns: Turns) {
  require is_permutation(one, other)
  claim turns.fits(need, one) == turns.fits(need, other)
}

proof fn the_rest_are_still_met(line: [Need], place: Int, free: Minute) {
  require 0 <= place < line.size and take_time(line) and are_met(line, free)
  claim are_met(line.without(place), free)

  rest = line.without(place)
  prove every ahead in 0..rest.size {
    free + total_length(rest[..ahead + 1]) <= rest[ahead].deadline
  } by {
    if ahead < place {
      prove rest[..ahead + 1] == line[..ahead + 1]
    } else {
      prove rest[..ahead + 1] == line[..ahead + 2].without(place)
      prove total_length(line[..ahead + 2]) <= line[ahead + 1].deadline - free
    }
  }
}
