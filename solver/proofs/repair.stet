part of repair

// The most that one move can change a lead by.
const max_shift = 4 * max_points

spec fn Repair.is_for(self, rivalry: Rivalry) -> Bool {
  @awards.size == rivalry.schedule.owners.size
    and @leads.size == rivalry.start.size
    and @penalties.size == rivalry.start.size
}

// Nothing has grown by more than it can in so many tries.
spec fn Repair.is_after(self, tries: Int) -> Bool {
  (every lead in @leads { lead.abs() <= 2 * max_total + tries * max_shift })
    and every penalty in @penalties { penalty <= 1 + tries }
}

spec fn Repair.free_count(self) -> Int { @penalties.count(penalty => penalty == 0) }

spec fn is_seat_of(rivalry: Rivalry, number: Int, seat: Int) -> Bool {
  0 <= number < rivalry.schedule.contests.size
    and rivalry.schedule.contests[number].first <= seat < rivalry.schedule.contests[number].end
}

spec fn are_seats(seats: [(Size, Size)], rivalry: Rivalry) -> Bool {
  every entry in seats { is_seat_of(rivalry, entry.1, entry.0) }
}

// The move can be made from this seat of this contest, and leaves every award in range.
spec fn Repair.allows(self, rivalry: Rivalry, number: Int, seat: Int, move: Move) -> Bool {
  is_seat_of(rivalry, number, seat) and seat < @awards.size and match move {
    :outcome(chosen) =>
      rivalry.schedule.contests[number].rule is :listed(outcomes) and chosen < outcomes.size
    :pass(other, amount) => other < @awards.size
      and other != seat
      and (@awards[seat] - amount).abs() <= max_points
      and (@awards[other] + amount).abs() <= max_points
  }
}

// If more are ahead than may stay there for free, one of them has a penalty.
proof fn someone_pays(repair: Repair) {
  require repair.leads.size == repair.penalties.size
  require repair.leads.count(lead => lead > 0) > repair.free_count()
  claim any rival, lead in repair.leads { lead > 0 and repair.penalties[rival] > 0 }

  // By induction: the rivals who lead can't outnumber the free ones until one of them pays.
  prove every n in 0..=repair.leads.size {
    repair.leads[..n].count(lead => lead > 0)
        <= repair.penalties[..n].count(penalty => penalty == 0)
      or any rival in 0..n { repair.leads[rival] > 0 and repair.penalties[rival] > 0 }
  }
}
