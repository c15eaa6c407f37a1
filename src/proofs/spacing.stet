// Why a line that's sorted by deadline has room for a tray just when src/turns.stet says it fits.
part of spacing

spec fn deadlines_in(line: [Size], requests: [Request]) -> [Minute] {
  line.map(position => requests.get(position)?.deadline else 0)
}

spec fn is_sorted(deadlines: [Minute]) -> Bool {
  every j in 0..deadlines.size {
    every i in 0..j { deadlines[i] <= deadlines[j] }
  }
}

spec fn are_met(deadlines: [Minute], turns: Turns) -> Bool {
  every ahead in 0..deadlines.size { turns.first + ahead * turns.pace <= deadlines[ahead] }
}

proof fn those_due_come_first(line: [Minute], minute: Minute) {
  require is_sorted(line)
  claim 0 <= due_by(minute, line) <= line.size
  claim every i in 0..line.size { (line[i] <= minute) == (i < due_by(minute, line)) }

  if line.size > 0 { those_due_come_first(line[..line.size - 1], minute) }
}

proof fn inserting_adds_one(line: [Minute], place: Int, deadline: Minute, minute: Minute) {
  require 0 <= place <= line.size
  claim due_by(minute, line[..place] + [deadline] + line[place..])
    == due_by(minute, line) + Int(deadline <= minute)

  prove line == line[..place] + line[place..]

  count_join(line[..place], line[place..], it => it <= minute)
}

proof fn has_room_if_it_fits(
  line: [Minute],
  place: Int,
  deadline: Minute,
  longer: [Minute],
  turns: Turns,
) {
  require 0 <= place <= line.size and longer == line[..place] + [deadline] + line[place..]
  require is_sorted(line) and is_sorted(longer) and are_met(line, turns)
  claim are_met(longer, turns) == turns.fits(deadline, line)

  if are_met(longer, turns) {
    prove every minute in [deadline] + line {
      if minute >= deadline { turns.has_spare(minute, line) }
    } by {
      inserting_adds_one(line, place, deadline, minute)
      those_due_come_first(longer, minute)
      prove longer[due_by(minute, line)] <= minute
    }
  }

  if turns.fits(deadline, line) {
    prove every ahead in place..longer.size {
      turns.first + ahead * turns.pace <= longer[ahead]
    } by {
      inserting_adds_one(line, place, deadline, longer[ahead])
      those_due_come_first(longer, longer[ahead])
      prove turns.has_spare(longer[ahead], line)
      prove ahead <= due_by(longer[ahead], line)
    }
  }
}

proof fn order_is_ignored(one: [Minute], other: [Minute], deadline: Minute, turns: Turns) {
  require is_permutation(one, other)
  claim turns.fits(deadline, one) == turns.fits(deadline, other)
}
