// A slow model that plays out every ending of a small league, and the comparisons with it that
// several tests share. It mustn't use any of the package's own counting.
import contention { Contest, Example, League, Row, Ties, Verdict }
import ./leagues { names_in }

// Every list of points that a contest can award.
fn results_of(contest: Contest) -> List<List<Int>> {
  count = contest.entrants.size
  match contest.scoring {
    :one_of(outcomes) => outcomes.map(outcome => outcome.points)
    :shared(total) =>
      all_lists(count, min(total, 0), max(total, 0)).filter(shares => shares.sum() == total)
    :ranked(prizes) => all_lists(count, 0, count - 1)
      .filter(places => Set.of(places).size == count)
      .map(places => places.map(place => if place < prizes.size { prizes[place] } else { 0 }))
  }
}

// A shared total may have too many results to list.
fn is_result(contest: Contest, points: [Int]) -> Bool {
  :shared(total) = contest.scoring else return results_of(contest).has(points)
  points.size == contest.entrants.size
    and points.sum() == total
    and points.all(share => share * total.sign() == share.abs())
}

fn all_lists(size: Int, low: Int, high: Int) -> List<List<Int>> {
  var lists: List<List<Int>> = [[]]
  for _ in 0..size {
    lists = lists.flat_map(list => List.filled_by(high - low + 1, at => list + [low + at]))
  }

  lists
}

fn after(league: League, totals: [Int], contest: Contest, points: [Int]) -> List<Int> {
  List.filled_by(totals.size, who => {
    totals[who]
      + if contest.entrants.find(league.standings[who].name) is some(at) { points[at] } else { 0 }
  })
}

pub fn all_final_totals(league: League) -> List<List<Int>> {
  var tables: List<List<Int>> = [league.standings.map(standing => standing.points)]
  for contest in league.remaining {
    results = results_of(contest)
    next = tables.flat_map(totals => results.map(points => after(league, totals, contest, points)))
    tables = Set.of(next).keys()
  }

  tables
}

// The best and worst position that these final points can mean.
pub fn places(ties: Ties, totals: [Int], who: Int) -> (Int, Int) {
  top = 1 + totals.count(total => total > totals[who])
  bottom = totals.count(total => total >= totals[who])
  in_order = top + totals[..who].count(total => total == totals[who])
  match ties {
    :share_better => (top, top)
    :share_worse => (bottom, bottom)
    :first_listed => (in_order, in_order)
    :undecided => (top, bottom)
  }
}

// Each contestant's best and worst position.
pub fn true_positions(league: League) -> List<(Int, Int)> {
  tables = all_final_totals(league)
  List.filled_by(league.standings.size, who => {
    best = tables.map(totals => places(league.ties, totals, who).0).min() else panic("no ending")
    worst = tables.map(totals => places(league.ties, totals, who).1).max() else panic("no ending")
    (best, worst)
  })
}

// A contestant's figures, and every haul that they can get.
pub data Truth { least: Int?, risk: Int?, enough: Int?, hauls: List<Int> }

pub fn true_need(league: League, tables: [List<Int>], who: Int, top: Int) -> Truth {
  start = league.standings[who].points
  getting_in = tables.filter(totals => places(league.ties, totals, who).0 <= top)
  missing_out = tables.filter(totals => places(league.ties, totals, who).1 > top)
  hauls = tables.map(totals => totals[who] - start)
  risk = missing_out.map(totals => totals[who] - start).max()
  Truth {
    least: getting_in.map(totals => totals[who] - start).min(),
    risk,
    enough: hauls.filter(haul => if risk is some(most) { haul > most } else { true }).min(),
    hauls,
  }
}

// Adds up an example's outcomes, and expects them to give its table. Returns one contestant's row.
pub fn replay(league: League, who: Int, example: Example) -> Row {
  outcomes = example.outcomes()
  expect outcomes.size == league.remaining.size
  var totals = league.standings.map(standing => standing.points)
  for at, contest in league.remaining {
    expect is_result(contest, outcomes[at].points)
    if contest.scoring is :one_of(listed) { expect listed.has(outcomes[at]) }
    totals = after(league, totals, contest, outcomes[at].points)
  }

  rows = example.final_table()
  expect rows.size == totals.size and rows.map(row => row.position).is_sorted()
  if league.ties is :undecided {
    expect every at, row in rows { row.position == at + 1 }
  }

  for number, standing in league.standings {
    row = rows.first_where(line => line.name == standing.name) else panic("everyone has a row")
    (top, bottom) = places(league.ties, totals, number)
    expect row.points == totals[number] and top <= row.position <= bottom
  }

  rows.first_where(line => line.name == league.standings[who].name) else panic("they have a row")
}

// Expects every prospect to agree with these best and worst positions.
pub fn compare_positions(extremes: [(Int, Int)], league: League, budget: Size, must_settle: Bool) {
  prospects = league.prospects(budget)
  expect prospects.map(prospect => prospect.name) == names_in(league)
  for who, prospect in prospects {
    (best, worst) = extremes[who]
    expect 1 <= prospect.best.bound <= best <= prospect.best.reached
    expect prospect.worst.reached <= worst <= prospect.worst.bound <= prospects.size
    if must_settle {
      expect prospect.best.position() == best and prospect.worst.position() == worst
    }

    expect replay(league, who, prospect.best.example).position == prospect.best.reached
    expect replay(league, who, prospect.worst.example).position == prospect.worst.reached
    for top in 0..=prospects.size + 1 {
      truth: Verdict = if worst <= top {
        :clinched
      } else if best > top {
        :eliminated
      } else {
        :in_contention
      }

      verdict = prospect.verdict(top)
      expect verdict == truth or (verdict is :still_open and not must_settle)
    }
  }
}
