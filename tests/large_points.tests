// Compares the package with a model on points of any size, up to the limit.
//
// A large shared total has too many results to play out. So this model plays out the other
// contests, and asks of each group of rivals whether it has room for the shares that it can't
// avoid.
import contention { Contest, League, Outcome, Scoring, Ties }
import ../test_helpers/leagues { league_of, names_in }
import ../test_helpers/model { all_final_totals, compare_positions, true_positions }
import ../test_helpers/random_leagues { Mix, large_points_league, random_league }

// A group of contestants has one bit for each.
data Pot { total: Int, entrants: Int }

fn is_in(group: Int, contestant: Int) -> Bool { (group >> contestant) % 2 == 1 }

// The least that a group can get from the pots.
fn least_for(group: Int, pots: [Pot]) -> Int {
  pots.sum(pot => {
    inside = pot.entrants & group
    if inside == pot.entrants or (inside != 0 and pot.total < 0) { pot.total } else { 0 }
  })
}

// The most rivals who can all be kept level with `who` or below. By Hall's theorem, a group can be
// if no part of it has to take more than it has room for.
fn most_kept_down(totals: [Int], pots: [Pot], who: Int) -> Int {
  everyone = List.filled_by(totals.size, contestant => contestant)
  rivals = (1 << totals.size) - 1 - (1 << who)
  ceiling = totals[who] + pots.sum(pot => pot.total) - least_for(rivals, pots)
  var can_stay_down = List<Bool>(), most = 0
  for group in 0..1 << totals.size {
    members = everyone.filter(contestant => is_in(group, contestant))
    can_stay_down.push(
      not is_in(group, who)
        and members.all(member => can_stay_down[group - (1 << member)])
        and least_for(group, pots) <= members.sum(member => ceiling - totals[member])
    )
    if can_stay_down[group] { most = max(most, members.size) }
  }

  most
}

fn wins_tie(ties: Ties, rival: Int, who: Int, is_best: Bool) -> Bool {
  match ties {
    :share_better => false
    :share_worse => true
    :first_listed => rival < who
    :undecided => not is_best
  }
}

// Each contestant's best and worst position.
fn counted_out(league: League) -> List<(Int, Int)> {
  names = names_in(league)
  pots = league.remaining.filter_map(contest => {
    :shared(total) = contest.scoring else return none
    Pot {
      total,
      entrants: contest.entrants.sum(name => 1 << (names.find(name) else panic("unknown"))),
    }
  })

  upside_down = pots.map(pot => Pot { ..pot, total: -pot.total })
  others = league.remaining.filter(contest => contest.scoring is not :shared(_))
  tables =
    all_final_totals(League(league.standings, others, league.ties) catch _ { panic("refused") })
  List.filled_by(names.size, who => {
    var best = names.size, worst = 1
    for totals in tables {
      up = List.filled_by(
        names.size,
        at => totals[at] + Int(at != who and wins_tie(league.ties, at, who, true)),
      )
      down = List.filled_by(
        names.size,
        at => Int(at != who and not wins_tie(league.ties, at, who, false)) - totals[at],
      )
      best = min(best, names.size - most_kept_down(up, pots, who))
      worst = max(worst, 1 + most_kept_down(down, upside_down, who))
    }

    (best, worst)
  })
}

test "the two models agree on small points" (seed: u32, ties: Ties) {
  league = random_league(seed, ties)
  expect counted_out(league) == true_positions(league)
}

test "on large points, every extreme is the model's" (seed: u32, ties: Ties, mix: Mix) {
  league = large_points_league(seed, ties, mix)
  compare_positions(counted_out(league), league, 10_000, must_settle: true)
}

test "a fixed batch of leagues with large points agrees with the model" {
  set_time_limit(120s)
  mix = each(Mix.all)
  for seed in 0..3000 {
    league = large_points_league(u32(seed), Ties.all[seed % 4], mix)
    compare_positions(counted_out(league), league, 10_000, must_settle: true)
  }
}

test "on large shared totals, one step settles first and last place" (seed: u32, ties: Ties) {
  league = large_points_league(seed, ties, :shared)
  compare_positions(counted_out(league), league, 1, must_settle: false)
  for prospect in league.prospects(budget: 1) {
    expect prospect.best.reached == 1 or prospect.best.bound > 1
    expect prospect.worst.reached == league.standings.size
      or prospect.worst.bound < league.standings.size
  }
}

// The search used to halve the penalty again and again, before it tried the other contests'
// results.
test "a large shared total doesn't use up the budget of a small league" {
  entrants: List<Text> = ["Ann", "Bo"]
  scorings: List<Scoring> = [
    :shared(-646_131_841),
    :ranked([249_999_999, 3]),
    either([750_000_000, 999_999_999], [250_000_000, 500_000_001]),
    either([-692_238_558, 750_000_001], [-1_000_000_000, 0]),
  ]

  remaining = scorings.map(scoring => Contest { name: "round", entrants, scoring })
  league = league_of([("Ann", 1), ("Bo", -250_000_001)], remaining, :share_better)
  compare_positions([(2, 2), (1, 1)], league, 100, must_settle: true)
}

fn either(first: [Int], second: [Int]) -> Scoring {
  :one_of([Outcome { label: "first", points: first }, Outcome { label: "second", points: second }])
}
