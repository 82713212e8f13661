import ./first_ending { first_ending }
import ./hauls { Hauls }
import ./region { Region }
import ./schedule { Schedule }

const rules = [
  Rule.shared(4),
  :shared(-3),
  :ranked([0, 5, 12]),
  :listed([[3, 0, 1], [1, 1, 1], [0, 3, 7]]),
  :listed([[10, 0, 0], [0, 10, 20]]),
]

test "any haul that's possible is reached by real results" (picks: [u8; 4], count: u8, who: u8) {
  var schedule = Schedule()
  for pick in picks[..count % 5] { schedule.add([0, 1, 2], rules[pick % 5]) }
  rivalry = Rivalry(schedule, [0, 0, 0], who: who % 3)
  region = Region.at_outset(rivalry)
  hauls = Hauls.of(rivalry, region.spans)
  for haul in -12..=80 {
    if hauls.between(haul, haul) is none { continue }

    awards = steered(rivalry, region.spans, first_ending(rivalry), haul)
    expect rivalry.schedule.accepts(awards) and rivalry.totals(awards)[rivalry.who] == haul
  }
}

test "an ending that gives the haul already is left alone" {
  var schedule = Schedule()
  for rule in rules { schedule.add([0, 1, 2], rule) }
  rivalry = Rivalry(schedule, [0, 0, 0], who: 0)
  awards: List<Points> = [1, 2, 1, -2, 0, -1, 5, 12, 0, 1, 1, 1, 0, 10, 20]
  expect steered(rivalry, Region.whole(rivalry).spans, awards, 5) == awards
}
