import ./schedule { Schedule }

// Contestant 0 has finished on `lead` points, and three others on 0 have yet to play each other.
fn triangle(lead: Int) -> Rivalry {
  var schedule = Schedule()
  for home in 1..=3 {
    schedule.add([home, home % 3 + 1], :listed([[3, 0], [1, 1], [0, 3]]))
  }

  Rivalry(schedule, [lead, 0, 0, 0], who: 0)
}

fn answer(lead: Int, quota: Int, budget: Int) -> Answer {
  var steps = budget
  search(triangle(lead), quota, edit steps)
}

test answer {
  2, 0, 100 => :found([1, 1, 1, 1, 1, 1])
  1, 0, 100 => :impossible
  0, 1, 100 => :impossible
  0, 1, 0   => :out_of_steps
}

test "a quota can be met by giving one rival all that they can win" {
  :found(awards) = answer(1, 1, 100) else panic("one can win twice while the others draw")
  expect triangle(1).totals(awards).sorted() == [1, 1, 1, 6]
}

// Everyone is on 0. Contestant 0 plays each of the other two, and those play each other.
fn haul_found(low: Int, high: Int, quota: Int) -> Int? {
  var schedule = Schedule(), steps = 100
  for home in 0..3 {
    schedule.add([home, (home + 1) % 3], :listed([[3, 0], [1, 1], [0, 3]]))
  }

  rivalry = Rivalry(schedule, [0, 0, 0], who: 0)
  match search(rivalry, quota, edit steps, Run { low, high }) {
    :found(awards) => rivalry.haul_in(awards)
    :impossible => none
    :out_of_steps => panic("there are only 27 endings")
  }
}

test haul_found {
  0, 1, 0 => none
  0, 2, 0 => 2
  0, 0, 1 => none
  0, 1, 1 => 1
  5, 5, 2 => none
  5, 9, 0 => 6
}
