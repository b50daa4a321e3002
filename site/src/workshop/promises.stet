// What a workshop claims of every order and every step, under README.md's headings. Each promise is
// asked of the workshop afterward, and given the one from `before`. None of this is ever run.
part of workshop

// Rock and sand

// Only undo, redo and a new cliff can put rock back. No other order touches it at all.
spec fn Workshop.puts_no_rock_back(self, before: Workshop, order: Order) -> Bool {
  match order {
    :undo | :redo => true
    :new_cliff | :commission(_) => @has_new_cliff()
    else => identical(@quarry.cliff, before.quarry.cliff) and @cliff_id == before.cliff_id
  }
}

// Time only wears bare rock away, until the mason moves on.
spec fn Workshop.only_wears_bare_rock(self, before: Workshop) -> Bool {
  if before.mason_moves_on() {
    @has_new_cliff()
  } else {
    @quarry.cliff.is_worn_from(before.quarry.cliff)
      and @quarry.cliff.is_kept_behind(@quarry.shields, before.quarry.cliff)
  }
}

// Sweeping

// A sweep leaves no sand in front of the cliff, and no bank as high as its foot. It's offered just
// when there's sand there.
spec fn Workshop.sweeps_the_ground_bare(self, before: Workshop, order: Order) -> Bool {
  order is not :sweep
    or (@quarry.drift.is_bare_in_front()
      and before.status().can_sweep == not before.quarry.drift.is_bare_in_front()
      and (not before.status().can_sweep or @quarry.drift.is_low()))
}

// It changes nothing else, not even the time left for a showing.
spec fn Workshop.sweeps_only_the_drift(self, before: Workshop, order: Order) -> Bool {
  order is not :sweep
    or (identical(@quarry.grains, before.quarry.grains) and identical(self, Workshop {
      ..before,
      quarry: @quarry,
      history: @history,
      touches: @touches,
    }))
}

// The mason never sweeps, and nor does time.
spec fn Workshop.never_sweeps_unasked(self, before: Workshop) -> Bool {
  before.mason_moves_on() or @quarry.drift.has_only_grown(before.quarry.drift)
}

// Shields

// Working the nozzle or the sun never lifts or moves a shield, and one that's dragged doesn't
// change hands.
spec fn Workshop.moves_shields_only_as_asked(self, before: Workshop, order: Order) -> Bool {
  match order {
    :arrange(_) | :new_cliff | :commission(_) | :undo | :redo => true
    :point(_) | :press(_) if before.tool == :shields =>
      laid_by_person(@quarry.shields).size == laid_by_person(before.quarry.shields).size
    else => identical(@quarry.shields, before.quarry.shields)
  }
}

// A click moves no shield, even if the pointer is reported again where it already is.
spec fn Workshop.moves_no_shield_at_a_click(self, before: Workshop, order: Order) -> Bool {
  match order {
    :press(at) => is_permutation(@quarry.shields, before.quarry.shields)
      and identical(@pointer, at)
      and identical(@own_nozzle.aim, at)
    :point(at) if at == before.pointer => identical(@quarry.shields, before.quarry.shields)
    else => true
  }
}

spec fn Workshop.lets_only_the_mason_move_shields(self, before: Workshop) -> Bool {
  before.mason_moves_on()
    or before.activity is :watching_the_mason
    or identical(@quarry.shields, before.quarry.shields)
}

// The mason

// While the cliff stands, time changes neither the person's shields nor the rock behind them.
spec fn Workshop.spares_the_persons_shields(self, before: Workshop) -> Bool {
  before.mason_moves_on()
    or (identical(laid_by_person(@quarry.shields), laid_by_person(before.quarry.shields))
      and @quarry.cliff.is_kept_behind(laid_by_person(before.quarry.shields), before.quarry.cliff))
}

// No order starts the mason unasked, or starts the showing that ends with a new cliff.
spec fn Workshop.starts_no_mason_unasked(self, before: Workshop, order: Order) -> Bool {
  @activity is not :watching_the_mason | :admiring(_, _)
    or identical(@activity, before.activity)
    or (@activity is :watching_the_mason and order is :commission(_) | :recall_mason)
}

// Time only takes the mason from work to a showing and back, and never takes over from a person.
spec fn Workshop.never_takes_over(self, before: Workshop) -> Bool {
  if before.activity is :watching_the_mason {
    @activity is :watching_the_mason or (@activity is :admiring(_, _) and @mason is none)
  } else if before.mason_moves_on() {
    @activity is :watching_the_mason
  } else {
    identical(@activity, before.activity)
  }
}

spec fn Workshop.keeps_without_stopping_the_mason(self, before: Workshop, order: Order) -> Bool {
  order is not :keep or (identical(@activity, before.activity) and identical(@mason, before.mason))
}

// Undo

// An order that starts no work, changes no shield and sweeps no sand leaves undo and redo as they
// were.
spec fn Workshop.records_no_idle_order(self, before: Workshop, order: Order) -> Bool {
  order is :undo | :redo | :new_cliff | :clear_history
    or (order is :sweep and before.quarry.drift.can_be_swept())
    or @activity is :blowing | :watching_the_mason
    or @quarry.shields != before.quarry.shields
    or identical(@history, before.history)
}

// However long the page is left, undo and redo bring back what they would have.
spec fn Workshop.records_no_passing_time(self, before: Workshop) -> Bool {
  identical(@history, before.history)
}

// Works and saving

// Just these three things make a cliff a work, and nothing that's done or undone unmakes one.
spec fn Workshop.makes_works_only_as_asked(self, before: Workshop, order: Order) -> Bool {
  makes_a_work = match order {
    :press(_) => before.tool == :nozzle
    :arrange(_) => laid_by_person(@quarry.shields).size > laid_by_person(before.quarry.shields).size
    :keep => true
    else => false
  }

  every id: CliffId {
    @works.has(id) == (before.works.has(id) or (id == @cliff_id and makes_a_work))
  }
}

// Time makes no cliff a work, and takes none out of the person's hands.
spec fn Workshop.leaves_works_in_hand(self, before: Workshop) -> Bool {
  identical(@works, before.works) and (not before.is_work() or @cliff_id == before.cliff_id)
}

spec fn Workshop.drafts_nothing_unasked(self, before: Workshop) -> Bool {
  identical(@drafts, before.drafts)
}

// A work that's left is drafted first, and no other order leaves a draft.
spec fn Workshop.drafts_a_work_as_it_is_left(self, before: Workshop, order: Order) -> Bool {
  if @has_left_the_cliff(before, order) {
    @has_drafted(before)
  } else {
    identical(@drafts, before.drafts)
  }
}

// Any change to the work in hand, but for choosing a shield, marks it as unsaved. So does becoming
// a work.
spec fn Workshop.marks_what_an_order_changes(self, before: Workshop, order: Order) -> Bool {
  @has_left_the_cliff(before, order)
    or not @is_drafted()
    or (before.is_drafted()
      and identical(@quarry.cliff, before.quarry.cliff)
      and identical(@quarry.drift, before.quarry.drift)
      and (order is :press(_)
        or @quarry.shields == before.quarry.shields
        or identical(@quarry.shields, before.quarry.shields)))
}

spec fn Workshop.marks_what_time_changes(self, before: Workshop) -> Bool {
  not (before.is_work() and @is_drafted())
    or (before.is_drafted()
      and identical(@quarry.cliff, before.quarry.cliff)
      and identical(@quarry.drift, before.quarry.drift)
      and identical(@quarry.shields, before.quarry.shields)
      and identical(@mason, before.mason))
}

// The words that those are put in

// The next step ends the showing of a cliff that isn't a work.
spec fn Workshop.mason_moves_on(self) -> Bool {
  @activity is :admiring(until, _) and @steps + 1 >= until and not @is_work()
}

spec fn Workshop.has_new_cliff(self) -> Bool {
  identical(@quarry.cliff, Cliff(@quarry.cliff.beds))
    and @quarry.carved() == 0
    and @quarry.shields.is_empty()
}

spec fn Workshop.has_left_the_cliff(self, before: Workshop, order: Order) -> Bool {
  @cliff_id != before.cliff_id or order is :new_cliff | :commission(_)
}

spec fn Workshop.is_drafted(self) -> Bool { @is_work() and @undrafted_touches() == 0 }

spec fn Workshop.has_drafted(self, before: Workshop) -> Bool {
  if before.undrafted_touches() > 0 {
    identical(@drafts, before.drafts + [before.snapshot()])
  } else {
    identical(@drafts, before.drafts)
  }
}
