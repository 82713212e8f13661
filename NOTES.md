# Notes

## Open questions about the spec
None.

## Rules that must always hold
1. A position that I'm told I can reach comes with a result for every remaining contest. Each is a
   result that its contest allows, and together they put me in exactly that position.
2. If I'm told that I've clinched a place, no results can take it from me.
3. If I'm told that I'm out, no results can get me in.
4. When the budget runs out, I'm told that the question is open. I'm never given a guess.
5. With enough budget, every question is settled.
6. When every contest shares out a fixed total freely, who can still win is settled by a flow
   calculation, without trying results one by one.
7. The search takes no more steps than my budget, and leaves a question open only once it's spent.
8. A league that was accepted never makes a call panic, overflow or run forever.
9. If I'm told that a haul is enough, I can really get it, and no results that give me that much or
   more leave me outside the top.
10. No results get me in with less than Least, or leave me out with more than Risk. Each example
    really gives its haul and its side of the cut.
11. I can always tell a figure that doesn't exist from one that's still open.
12. When every contest shares out a fixed total freely, the figures for first place are settled
    without trying results or hauls one by one.
13. If I'm told that a total is enough, even for now, no results leave anyone outside the top with
    that many points or more.
14. A safe total is never less than the points plus Enough of anyone who has yet to clinch.
15. The default budget settles every question, whatever the present points and the rule for ties,
    if all that's left is one race, one round at separate tables, or two questions with one winner
    each.
16. Games that can only be won or lost share out a fixed total freely, if they all score the same.
    So rules 6 and 12 cover them, whatever a win and a loss are worth.

## Other rules
- Nothing is said about the positions between the best and the worst. Some may be impossible.
- Contests are independent. A knockout, where one result decides who plays next, has to be given as
  one contest that lists its outcomes.
- With undecided ties, an example for a best position or for Least gives its contestant every tie,
  and one for a worst position or for Risk gives them none. Other ties go in the order of the
  standings.
- A budget of 0 still gives examples of positions, but rules none out. First and last place are asked
  about before any other.
- A mid-table position may stay open even where a flow applies, and so may a haul for any top but 1.
- Names have to match exactly. Contests may share a name, and contestants may not.
- If two outcomes of a contest give the same points, an example names the first.
- A ranked contest with more prizes than entrants doesn't award the extra ones.
- Whatever the budget, everyone is out of a top of 0 or less, and everyone has clinched a top that's
  as large as the field.
- A haul between Least and Risk may be impossible, or may be sure of the place, or may never get it.
- An open Enough that has a haul already shows that the place is in their own hands.
- Enough shares Risk's budget, so it's open whenever Risk is.
- A safe total is settled even if someone's Enough is open, so long as that has a haul which can't
  raise the total.
- An open safe total has a number only once it's known that there is a safe total, and that nobody
  needs more.
