part of rivalry

pub proof fn gain_flips(owners: [Size], awards: [Int], contestant: Int) {
  claim gained(owners, flipped(awards), contestant) == -gained(owners, awards, contestant)

  seat = min(owners.size, awards.size) - 1
  if seat >= 0 { gain_flips(owners, awards[..seat], contestant) }
}

proof fn sides_swap(rivalry: Rivalry, mirror: Rivalry, awards: [Int]) {
  require mirror.schedule.owners == rivalry.schedule.owners, mirror.who == rivalry.who
  require mirror.start.size == rivalry.start.size
  require every at in 0..rivalry.start.size {
    rivalry.start[at] + mirror.start[at] == Int(at != rivalry.who)
  }

  claim swaps_sides(rivalry, mirror, awards)

  prove every rival in 0..rivalry.start.size {
    Int(rivalry.is_ahead(awards, rival)) + Int(mirror.is_ahead(flipped(awards), rival))
      == Int(rival != rivalry.who)
  } by {
    gain_flips(rivalry.schedule.owners, awards, rival)
  }

  prove every count in 0..=rivalry.start.size {
    range_list(0, count).count(rival => rivalry.is_ahead(awards, rival))
        + range_list(0, count).count(rival => mirror.is_ahead(flipped(awards), rival))
      == count - Int(rivalry.who < count)
  }
}
