// What only a steward may save, and what becomes of their orders when they're made a passenger.
// `State.rules` gives each rule its name.
part of state

fn Change.may_set_names(self) -> Bool {
  @is_steward or @after.names.all_changes(@before.names, (id, _, _) => id == @user_id)
}

fn Change.may_edit_trains(self) -> Bool {
  @after.trains.all_changes(@before.trains, (_, _, _) => @is_steward)
}

fn Change.may_set_stages(self) -> Bool {
  @is_steward or @after.orders.all_changes(@before.orders, (_, was, now) => {
    current = now else return true
    current.stage == (was?.stage else :waiting)
  })
}

fn Change.may_touch_taken(self) -> Bool {
  @is_steward
    or @after.orders.all_changes(@before.orders, (_, was, _) => was?.is_by_steward != true)
}

// ## Demotion
// An order that the first release saved doesn't say whether a steward took it for someone else. So
// whoever is made a passenger loses all of theirs, which are then marked as taken by a steward.

// A new order is marked just if a steward places it. After that, only a demotion changes the mark.
fn Change.marks_truly(self) -> Bool {
  @after.orders.all_changes(@before.orders, (_, was, now) => {
    current = now else return true
    previous = was else return current.is_by_steward == @is_steward
    is_demoted = @roles_given.any(it => it.id == previous.choice.owner and is_demotion(it))
    current.is_by_steward == previous.is_by_steward
      or (current.is_by_steward and @is_steward and is_demoted)
  })
}

fn Change.marks_all_of_demoted(self) -> Bool {
  @roles_given.all(given => {
    if not is_demotion(given) { return true }
    theirs = @after.orders.all_with_key(it => it.owner, given.id).values()
    theirs.all(it => it.is_by_steward)
  })
}

fn is_demotion(given: members.NewRole) -> Bool { given.role < Role.steward.rank() }
