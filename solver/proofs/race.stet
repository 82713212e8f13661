part of race

pub proof fn gain_flips(owners: [Size], awards: [Int], contestant: Int) {
  claim gained(owners, flipped(awards), contestant) == -gained(owners, awards, contestant)

  seat = min(owners.size, awards.size) - 1
  if seat >= 0 { gain_flips(owners, awards[..seat], contestant) }
}

proof fn sides_swap(race: Race, mirror: Race, awards: [Int]) {
  require mirror.schedule.owners == race.schedule.owners, mirror.who == race.who
  require mirror.start.size == race.start.size
  require every at in 0..race.start.size {
    race.start[at] + mirror.start[at] == Int(at != race.who)
  }

  claim swaps_sides(race, mirror, awards)

  prove every rival in 0..race.start.size {
    Int(race.is_ahead(awards, rival)) + Int(mirror.is_ahead(flipped(awards), rival))
      == Int(rival != race.who)
  } by {
    gain_flips(race.schedule.owners, awards, rival)
  }

  prove every count in 0..=race.start.size {
    range_list(0, count).count(rival => race.is_ahead(awards, rival))
        + range_list(0, count).count(rival => mirror.is_ahead(flipped(awards), rival))
      == count - Int(race.who < count)
  }
}
