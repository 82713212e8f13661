# Notes

## Open questions about the spec
None.

## Rules that must always hold
1. Every example has a result for each remaining contest, and each result is one that its contest
   allows. Together they give me exactly the position that I'm told I can reach, or exactly the haul
   and the side of the cut that I'm told.
2. No results can overturn a verdict. If I've clinched a place I can't lose it, and if I'm out I
   can't get in.
3. No results get me in with less than Least, or leave me out with more than Risk. If I'm told that a
   haul is enough, I can really get it, and I can't miss out with that much or more.
4. If I'm told that a total is enough, even for now, no results leave anyone outside the top with that
   many points or more. It's never less than the points plus Enough of anyone who has yet to clinch.
5. The search takes no more steps than my budget, and leaves a question open only once that's spent.
   I'm then told that it's open. I'm never given a guess, or left to think that an open figure doesn't
   exist.
6. With enough budget, every question is settled. The default budget is enough, whatever the present
   points and the rule for ties, if all that's left is one race, one round at separate tables, or two
   quiz questions with one winner each.
7. When every contest shares out a fixed total freely, a flow calculation settles who can still win
   and the figures for first place, without trying results or hauls one by one. That includes games
   that can only be won or lost and all score the same, whatever a win and a loss are worth.
8. A league that was accepted never makes a call panic, overflow or run forever.

## Other rules
- Nothing is said about the positions between the best and the worst. Some may be impossible.
- A haul between Least and Risk may be impossible, or may be sure of the place, or may never get it.
- Contests are independent. A knockout, where one result decides who plays next, has to be given as
  one contest that lists its outcomes.
- Names have to match exactly. Contests may share a name.
- A ranked contest with more prizes than entrants doesn't award the extra ones, though they still have
  to be in range.
- If several contests have faults, the refusal names the first. A fault in its entrants is given
  before one in its scoring.
- A budget of 0 still gives examples of positions, but rules none out. First and last place are asked
  about before any other.
- Enough is open whenever Risk is.
- A safe total is settled even if someone's Enough is open, so long as that has a haul which can't
  raise the total.
- An open safe total has a number only once it's known that there is a safe total, and that nobody
  needs more.
