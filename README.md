# contention

Who can still win? Late in a league, a quiz or a judged competition, this Stet package works out what
is still possible. You give it the points so far, the contests that are left and a rule for ties. It
finds the best and the worst place in which each contestant can finish, along with results that lead
to each. It can also say who is safe, who is out, and how many points anyone needs.

## A first example
Four football clubs each have one game left, and we want to know where they can finish. Make a
project, and add this package to it:

```sh
stet new clubs tool empty
cd clubs
stet add PATH/TO/THIS/FOLDER sports/contention
```

Put this in src/main.stet:

```stet
import sports/contention { League, Standing, game }

fn main() {
  standings = [
    Standing { name: "Harbour", points: 20 },
    Standing { name: "Rovers", points: 19 },
    Standing { name: "United", points: 17 },
    Standing { name: "Town", points: 9 },
  ]

  remaining = [game("Harbour", "Rovers", win: 3, draw: 1), game("United", "Town", win: 3, draw: 1)]
  for club in League(standings, remaining, ties: :undecided).prospects() {
    Console.print("{club.name}: best {club.best}, worst {club.worst}")
  }
}
```

Then `stet run src/main.stet` prints:

```text
Harbour: best 1, worst 3
Rovers: best 1, worst 3
United: best 2, worst 3
Town: best 4, worst 4
```

United can draw level with Harbour on 20 points, but they can't come first, because Harbour or Rovers
will pass 20 when those two meet. The rule `:undecided` means that a tie could go either way.

For a longer example, with a quiz, run `stet run demo/main.stet` in this folder.

## What you give it
`League(standings, remaining, ties)` fails with a `Problem` unless:
- No name is in the standings twice.
- Each contest has at least one entrant, all of them in the standings and none entered twice.
- A contest that lists its outcomes has at least one, each with a number for every entrant.
- Points are at most a billion from zero. They're whole numbers, so double them if you have halves.
- There are at most ten million contestants, and ten million entries in all the contests together.

A `Contest` has a name, its entrants, and a scoring:

| Scoring | The contest |
|-|-|
| `:one_of(outcomes)` | ends in one of the outcomes that you list. `game(…)` makes one of these. |
| `:shared(10)` | splits 10 points among its entrants in any way. |
| `:ranked([25, 18, 15])` | puts its entrants in any order, with these points for the first places. |

| Ties | Contestants who finish level |
|-|-|
| `:share_better` | share the better position: 1, 2, 2, 4. |
| `:share_worse` | share the worse position: 1, 3, 3, 4. |
| `:first_listed` | go in the order that you listed the standings. |
| `:undecided` | could go in any order. Use this for goal difference, head-to-head or a play-off. |

## What you get
`league.prospects()` returns a `Prospect` for everyone, and `league.prospect(name)` for one. A *top* is
a number of places, so `top: 1` asks about winning and `top: 4` about the first four.

| From a prospect | |
|-|-|
| `verdict(top: 4)` | `:clinched`, `:eliminated`, `:in_contention`, or `:still_open` if the budget ran out. `verdicts(prospects, top: 4)` sorts the names by this. |
| `best.position()` | The best position, or none if that's still open. `worst` works in the same way. |
| `best.reached`, `best.bound` | A position that can be reached, and one that can't be passed. They differ only if it's still open. |
| `best.example` | The `outcomes()` that give `reached`, and their `final_table()`. |

Some questions take a very long search, so both calls take a `budget`. That's the number of steps that
the search may take for each best or worst position, and it's 10,000 by default. If it runs out, the
answer is marked as *still open*, and is never a guess.

### What they need
`league.needs(top: 4)` returns a `Need` for everyone, and `league.need(name, top: 4)` for one. A
*haul* is the points that a contestant gains from all the remaining contests, and can be negative. A
need has three *figures*, which this page calls Least, Risk and Enough.

| From a need | | It's `:no_haul` if |
|-|-|-|
| `least` | The smallest haul with which some results put them in the top. | they're out. |
| `risk` | The largest haul with which some results leave them outside it. | they've clinched. |
| `enough` | The magic number: their smallest haul above `risk`. It and every larger haul make the place sure. | even their largest haul can miss out. |

- `least` and `risk` are otherwise `:settled(scenario)`, where a scenario has the `haul` and an
  `example` that gives it. If the budget ran out, they're `:still_open(best, bound)`, with the best
  scenario that was found, if any, and a haul that no results pass.
- `enough` is otherwise `:settled(haul)`, or `:still_open(haul)`. An open one may have a haul that's
  enough, though a smaller one may do.
- `in_own_hands()` is `:yes` if some haul is enough, `:no` if none is, or `:still_open`.
- As text, a need is "clinched", "out", "sure with 6, possible with 1" or "needs help, possible with
  3". If the budget didn't settle that, it says what's known, as in "sure with 6, possible with 4,
  needs at least 1 (still open)".

In the first example, what Rovers need for the top two is "sure with 3, possible with 0".

With undecided ties, `least` may count on winning every tie, and `risk` on losing every one. These
calls take the same `budget` for each figure. The steps that find `risk` count for `enough` too.

### One total for the whole table
`league.safe_total(top: 17)` returns a `SafeTotal`, as in "forty points keeps you up". Take each
contestant who hasn't clinched and has an Enough, and add that to their present points. The safe
total is the largest of those sums, and can be zero or negative.

Someone with no Enough may be able to reach that sum and still miss out, say by losing a tie. Then
the safe total is one more than the most points with which anyone can miss out, even if nobody can
get that many.

| A safe total | As text | Means |
|-|-|-|
| `:settled(36)` | a total of 36 is enough | Anyone who finishes with 36 or more is in the top. |
| `:no_total` | no safe total | Nobody who has yet to clinch has an Enough. |
| `:still_open(some(36))` | a total of 36 is enough (still open) | The budget ran out. 36 is enough, though less may do. |
| `:still_open(none)` | still open | The budget ran out, and there may or may not be a total. |

It takes the same `budget` as `needs`. On any budget, it's `:no_total` for a top of 0 or less, or one
as large as the field.

## Will my competition be quick?
Find the kind that's most like yours. All times are for a whole table on the default budget, unless
they say otherwise. A budget counts steps, so it doesn't limit time.

### A last round, or a fixed total, is quick
Any position or need takes only a few steps if all that's left is one race, or one round of ordinary
games, heats or shared tables, or two quiz questions with one winner each. That holds for any present
points and any rule for ties.

It also takes few steps to find who can win, and what they need for that, if every contest *shares out
a fixed total freely*. That means `:shared` contests, or games that are scored 1-0 or 2-1-0. Only the
differences between a game's points matter, so the same goes for a league that scores 1 and -1, or 3
and 1. A mid-table position may still stay open there, and so may a need for any top but 1.

Nothing is left open in any of these:

| Competition | Top | Positions | Needs | Safe total |
|-|-|-|-|-|
| Quiz of 200, with questions worth 50 and 100 left | 3 | 0.2 s | 0.1 s | 0.1 s |
| Quiz of 200, with a last round at tables of four | 66 | 0.03 s | 0.1 s | 0.1 s |
| Golf, 250 players, with a last race for 70 prizes | 200 | 0.1 s | 0.4 s | 0.4 s |
| 64 level players, with nine rounds at 1 and -1 | 1 | 0.01 s | 0.1 s | 0.02 s |
| Football, 20 clubs, with six rounds and a bonus point | 17 | 0.002 s | 0.02 s | 0.01 s |

### An ordinary season is usually quick
These are average times for best and worst positions, over 20 seasons, from bench/main.stet:

| Competition | Rounds left | Time | Positions left open |
|-|-|-|-|
| Football, 20 teams | 10 | 80 ms | 4 of 800 |
| Baseball, 30 teams | 38 | 10 ms | 0 of 1,200 |
| Motor racing, 20 drivers | 5 | 60 ms | 2 of 800 |
| Song contest, 26 entries | 10 | 25 ms | 0 of 1,040 |
| Quiz, 60 teams | 10 | 3 ms | 0 of 2,400 |

These are times for the needs of 20 football clubs with six rounds left, over 20 seasons, from
bench/needs.stet:

| Top | Average | Slowest | If the clubs are evenly matched | Figures left open |
|-|-|-|-|-|
| 1, the title | 2 ms | 5 ms | 3 ms, and at most 5 ms | 0 of 2,400 |
| 4 | 5 ms | 14 ms | 12 ms, and at most 37 ms | 0 of 2,400 |
| 17, safety | 3 ms | 5 ms | 8 ms, and at most 22 ms | 0 of 2,400 |

A safe total takes at most as long as a table of needs, and often much less. For those evenly matched
clubs' top four, it takes 12 ms.

### In a large field, ask by name
A whole table's time grows with the square of the field, and so does its memory if everyone still has
to play. The positions in a quiz of 2,000 with 10 rounds left take 8 s and 1.1 GB, but one name takes
5 ms. A safe total needs little memory, though its time grows in the same way. For that quiz, with a
billion points in each round, it takes 40 s.

### These can be slow, or stay open
The hardest cases are a large field with a few rounds left, and several ranked contests. Even one name
can take many seconds there, if there are many different prizes.

| Competition | What to expect |
|-|-|
| Evenly matched football clubs, with ten rounds left | Needs for the top four take 5 s on average and 30 s at worst, and leave 40 of 1,200 figures open. |
| 36 level football clubs, with eight rounds left | The safe total for the top 24 takes over a minute, and stays open. |
| Twenty drivers, with six races left | Needs for the top four take 0.5 s, and leave 10 of 1,200 figures open. |
| Three or more quiz questions | These are sometimes hard. With five left in a field of 60, needs can take 15 s and leave 16 figures open. |
| A field of 200, with two rounds left at tables of four | Needs take over a minute. |
| 156 golfers, with two races left | Any whole table takes over a minute. |
| Three contestants who play 100,000 games | One need takes about a minute, since a step can cost the square of one contestant's games. |
| Games with many outcomes, such as rugby with bonus points | A need can stay open even between two contestants. |
| Outcomes in which both sides do better or worse together | These can be hard even in a last round. |
| A shared total beside three-point games | It makes them harder if it's worth more than a win. |

## What's proved, and what's only tested
It's proved that you can rely on the answers. If the package says that someone is sure to finish in
the first four, or can't, or that six more points will do it, then no results can show otherwise. Any
results that it shows you can really happen, and lead to the place that it says. It's also proved not
to crash or run forever, so long as it has enough memory.

It isn't proved that the package finds an answer, or how soon. When it gives up, it tells you so. That
it seldom has to, and that it's quick, are only tested.

### Proved for every league and budget
- **Examples.** An example has an outcome for each contest, with points that the contest allows. Those
  put the contestant in exactly the position `reached`. With undecided ties, that counts on them
  winning every tie for `best` or Least, and losing every one for `worst` or Risk. Other undecided
  ties go in the order of the standings. The final table has everyone's position and points, from the
  top down. If several listed outcomes give the same points, the example has the first. Results that
  the search suggests are checked on every call, and dropped if they're wrong.
- **Verdicts.** No results, and no way of breaking undecided ties, take a contestant past `best.bound`
  or `worst.bound`. So whoever has `:clinched` can't miss out, and whoever is `:eliminated` can't get
  in. `:in_contention` means that one example makes the cut and the other doesn't. On any budget,
  everyone is out of a top of 0 or less, and has clinched one as large as the field. `verdicts` lists
  each prospect once, under its own verdict, in the order that you gave them.
- **Least and Risk.** No results, and no way of breaking undecided ties, get a contestant in with less
  than Least or leave them out with more than Risk. If a figure is open, the same is true of its bound.
  A Least of `:no_haul` means that they can't get in, and a Risk of `:no_haul` that they can't miss
  out. Each scenario's example gives exactly its haul, and is in the top for Least and outside it for
  Risk.
- **Enough.** A haul that's called enough, even in an open figure, is one that some results give, and
  no results that give that much or more miss the top. A settled one is the smallest such haul.
  `:no_haul` means that Risk's example has the largest haul there is. `in_own_hands()` agrees.
- **A need's text** is "out" or "clinched" once that's known. Otherwise it gives the settled Least and
  Enough, or ends in "(still open)" if either is open. On any budget, it's "out" for a top of 0 or
  less, and "clinched" for a top as large as the field.
- **A safe total.** No results, and no way of breaking undecided ties, leave anyone outside the top
  with that total or more. It's also no less than the points plus Enough of anyone who has yet to
  clinch. Both are true even of an open total, and a settled one is the smallest number that does
  both. A total is given only if someone who has yet to clinch has an Enough, and `:no_total` only if
  nobody does. On any budget, it's `:no_total` for a top of 0 or less, or one as large as the field.
  Its text is as in the table above.
- **Open questions.** `position()` gives a number only when the example meets the bound. Otherwise the
  text has both ends, the smaller first, and "(still open)".
- **The budget.** No extreme takes more steps than the budget, and one is left open only after all of
  them were taken. A need takes at most two budgets. It has spent a whole one if Least is open, and
  another if Risk or Enough is. A safe total takes at most one budget for each contestant, and has
  spent a whole one if it's open. A step is one visit to a part of the search, so this doesn't limit
  time.
- **Input.** A league is accepted exactly when it keeps the rules under "What you give it". A `game`
  can end in a win for either side, or in a draw if that has points, and in no other way.
- **No crashes.** No call panics, overflows or runs forever. Running out of memory isn't covered, and
  the claims of Stet's own libraries are taken as given.

### Only tested
The proofs would allow a search that spent its budget and settled nothing. These are only tested:
- That enough budget settles every question. Small leagues are compared with two models, one for
  points of one digit and one for points up to the limit. Needs are compared with a model that plays
  out every ending, or with the verdicts where a shared total is too large for that.
  Safe totals are compared with that model too.
- That one flow settles first and last place when totals are shared freely.
- That a need for first place then takes no more steps than a bisection of the hauls.
- That a few steps settle any position or need when only one race, one round or two quiz questions are
  left, and that whole tables like those in the first table of times take under ten seconds
  (test/easy_questions.stet).
- That adding the same points to every result of a league's games changes no position, on any small
  budget, and that one step rules out as much whether a bonus point is ranked or shared.
- That a step, and a final table, stay cheap in a field of 300,000 (test/large_fields.stet
  and test/large_needs.stet).
- That a safe total's memory doesn't grow with the square of the field (test/large_totals.stet).
- That an open safe total is no less than the sums of the open Enoughs on the same budget.
- That the benchmark's seasons leave no more open than the tables above say (test/seasons.stet and
  test/season_needs.stet).
- What an open need's text says before "(still open)".
- That a label which the package makes up, such as "Harbour beats Rovers", matches the outcome's
  points.
- Which `Problem` a refusal gives, and the wording of its message.

## How it works
The solver takes one contestant at a time, and asks whether some results leave no more than so many
rivals ahead of them. A best position is found by bisecting that number, and a worst one by doing the
same with the table upside down. A need is found by bisecting the hauls, with a search for each limit.
A safe total finds everyone's Risk and Enough, and keeps no examples.

When every contest shares out a fixed total freely, one flow calculation settles whether a contestant
can come first, and one whether they can come last. Each limit on a haul for first place takes one
step too. Other positions also take a search, over which rivals to let past. Any other scoring takes a
search over results, which the flow prunes. To follow the code, start at solver/search.stet and
solver/step.stet.

## What's in each folder
contention.stet is the module that you import, and NOTES.md has the rules that it has to keep.

| Folder | What it holds |
|-|-|
| parts/ | The rest of that module, with the types that you give it and get back. |
| solver/ | The search, which works in numbers alone. Each file's own tests are beside it, and its lemmas are in solver/proofs/. |
| tests/ | Tests of the package as a caller sees it. `stet test` runs them in seconds. |
| test/ | Scripts that hold large or long cases to limits on time, memory and open answers. They take minutes, so only `stet test --scripts` runs them. |
| test_helpers/ | What those tests and scripts share: leagues, random leagues, ways to read an answer, and a slow model. |
| bench/ | Made-up seasons, and the programs that time them. |
| demo/ | The first example above, and the longer one. |
| proofs/ | Files that `stet prove` saves, so that slow proofs are quick the next time. |

To check a change, run `stet prove --thorough` and then `stet test --thorough --scripts`.
