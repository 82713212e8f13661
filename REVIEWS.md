# Reviews

## 2027-01-08, of 05df7f3
No wrong answer and no panic. Two bugs of time, each with just one round left.

### What I tried
All through a caller outside the project, which imported the package as README.md says.
- README.md's example. It prints what its comments say.
- 7,186 random leagues of up to six, against a separate model that plays out every ending. They had
  every scoring and rule for ties, negative and huge points, every top from -1 to beyond the field,
  and budgets of 0 to 3 and the default. Positions, needs, safe totals, examples and final tables all
  agreed, and the default budget left nothing open.
- About 25,000 leagues with freely shared totals. One step settled first and last place, and a
  bisection's steps settled the needs for first place.
- Whole seasons with everyone level, a last round of up to 2,000 players in several sports, a last
  race, and judges' marks with 1,001 outcomes. I didn't try the ten-million-entry league.

### Bugs
Both have undecided ties and the default budget. Contestants are numbered from 0. The times are of
`stet build`, with up to four runs at once on four cores.

**1. A quiz's last round, played at separate tables, takes nearly two minutes and gets no answer.**
- Input: 200 contestants, where number `i` has `5 * i % 21` points. They sit in fours (0 to 3, 4 to 7
  and so on), and each four has one contest of `:shared(20)`. Ask about the top 66.
- Right answer: "a total of 27 is enough", in seconds. Nobody has more than one contest left, so once
  a contestant's haul is fixed, each table can be counted by itself. A Python script that does so for
  all 21 hauls gets every figure for everyone in 3 s, and agrees with each need that the package
  settles.
- What it did: `safe_total(top: 66)` took 106 s and gave "still open", with no total.
  `needs(top: 66)` took 107 s and left 133 of the 200 open. Number 2 is "sure with 18, possible with 4
  (still open)", where 17 is enough. A budget of 1,000,000 settled that one name, in 30 s.
- `prospects()` took 20 s and left 29 contestants open. Number 4's worst is "120 to 137 (still open)",
  and is really 120. README.md says that a last round of games takes only a few steps for any
  position. That held with two at a table. With three or four, and random points from 0 to 20, a field
  of just 60 had positions left open.

**2. With one race left, needs and the safe total take up to 100 s, where positions take milliseconds.**
- Input: a golf season's last tournament. There are `n` players, and number `i` has `6 * (n - i)`
  points. All are in one `:ranked` contest with 70 prizes, where place `p` (from 1) gets `500 / p`,
  rounded down.
- Right answer: everything settled, in seconds. Once a player's prize is fixed, dealing the others in
  order of points gives their best and worst position. A Python script that does so for each prize
  gets every figure for everyone in about 1 s for 156 players, and 3 s for 250.
- What it did: with 156 players, `prospects()` settled everyone in 29 ms. But `safe_total(top: 125)`
  took 44 s to say 536, and `needs(top: 125)` took 45 s and left 14 players open. Number 109's Risk is
  7, and is open between 0 and 7 even on a budget of 100,000. With 250 players, `safe_total(top: 200)`
  took 100 s to say 650. Both totals are right.

### For the owner to decide
- **A safe total that nobody can reach.** A 20, B 20, C 5, D 5, with A v C and B v D left and ties to
  the first listed. For top 1 it says "a total of 24 is enough", though 23 is the most that anyone can
  get. The ticket's formula gives 23, on which B can be second. NOTES.md asks about this, and it's
  still unanswered.
- **A budget doesn't limit time.** README.md says so, and that it's harder earlier in a season, but its
  worst time for football is 30 s. Take 36 clubs on 0, with the first eight rounds of a round robin to
  play, at 3 for a win and 1 for a draw. `safe_total(top: 24)` took 82 s to say "a total of 17 is
  enough (still open)". A caller who has to answer in a set time can only guess at a budget.

## 2027-01-08, of 21125a5
A second look at the same code, so the two bugs above still stand. Again no wrong answer and no panic.
Two more bugs of time, each of which leaves an easy question open.

### What I tried
All through callers outside the project, on what the first review didn't report.
- 6,000 made-up competitions of 2 to 20 contestants, with 1 to 60 rounds left and every rule for ties.
  They had bonus points, overtime losses, sprints, sailing's penalties, juries, heats and questions of
  different values. I looked only for panics, slow calls and open answers. About 200 were slow or open.
- The same competition written in two ways, to compare answers and times.
- Two questions left, and two contestants with many games, against scripts that play out every ending.
  Every settled figure that I compared was right, and every bound held.
- A last round of up to 400 with bonus points, where 15 steps settled every position, and one runner in
  a last race of 12,000 with a different prize for each place, which took 2 s.
- One name among ten million contestants, on a billion points either side of zero. It took 7 s.

### Bugs
Both have the default budget. Contestants are numbered from 0. The times are of `stet build`, with up
to four runs at once on four cores.

**1. With two quiz questions left, positions take two minutes, and the leader isn't told they're safe.**
- Input: 200 contestants, where number `i` has `i` points, and ties are undecided. All are in two
  contests, `:ranked([50])` and `:ranked([100])`, so each question's points go to one winner.
- Right answer: everything settled, in seconds. Only two people can score, so number 199 is third at
  worst and has clinched the top 3. A Python script plays out all 40,000 endings in 12 s.
- What it did: `prospects()` took 113 s and left 185 of the 200 worst positions open. Number 199's is
  "3 to 4 (still open)", `verdict(top: 3)` is `:still_open`, and their need is "sure with 50, possible
  with 0 (still open)".
- A field of just 20, with 400 endings, has five left open after 10,000 steps each. With 200 and
  questions worth 100 and 200, a budget of 1,000,000 took 60 s on the leader and didn't settle it.
  README.md warns of several ranked contests, but these have only one prize each.

**2. Scoring a loss as -1 and not 0 turns a tenth of a second into two minutes with no answer.**
- Input: 64 players on 0, with `:share_worse` ties and the first nine rounds of a round robin to play,
  paired as by `pairings` in bench/seasons.stet. Each is `game(a, b, win: 1, loss: -1)`. Ask for
  `needs(top: 1)`.
- Right answer: "needs help, possible with 3" for everyone, at once. All play nine games, so every
  table is in the same order as with `loss: 0`. For that league the package settles everyone in 108 ms,
  as "needs help, possible with 6", and six wins and three losses make 3.
- What it did: it took 132 s, and all 64 were "needs help, possible with 3, needs at least 1 (still
  open)". A field of 12 is all left open too. The other rules for ties were quick where I tried them.

### For the owner to decide
Both are marked as open, as SPEC.md allows, but a user wouldn't expect it.
- **Two ways to write one bonus point give different safe totals.** Take 20 clubs, where number `i` has
  `i % 5` points, with undecided ties and the first six rounds of that round robin at 3 for a win and 1
  for a draw. One more point goes to any one club. With that as `:ranked([1])`, `safe_total(top: 17)`
  says "a total of 12 is enough" in 22 ms. As `:shared(1)`, which allows the same results, it takes 18 s
  to say "a total of 13 is enough (still open)". Nothing tells a caller which to choose.
- **A need can stay open with only two contestants.** A has 20 and B has 6, with undecided ties and ten
  rugby matches between them. Each ends 4-0, 5-0, 4-1, 5-1, 4-2, 5-2, 3-2, 2-2 or 3-3, either way
  round. For top 1, A is "sure with 28, possible with 14, needs at least 13 (still open)". Least is 14,
  which a budget of 100,000 finds. README.md's hard cases are large fields, long seasons and ranked
  contests.
