# Notes

## Open questions about the spec
- **Which rules for ties?** The spec names none. There are four: share the better position, share
  the worse one, a fixed order, and "undecided". Goal difference, head-to-head records and play-offs
  aren't modelled. "Undecided" stands in for them, since its verdicts hold however a tie is broken.
- **Can a question stay open when the flow calculation applies?** Yes, in the middle of the table.
  One flow settles who can come first, or last. Any other position also means choosing which rivals
  to let past, which is NP-hard, so those choices are searched and count against the budget.
- **How much should the default budget settle, and in what time?** The spec only asks that what's left
  is marked as open. The budget counts steps, so it limits neither time nor memory. These stay open:
  - 200 chess players with two rounds left: 23 of 400 extremes, after 15 s.
  - 24 drivers with three races left for 5, 3 and 1 points: about 3 of 48.
  - 150 golfers with two tournaments left: a name can take 20 s, and stay open by 11 places.
  - Two partners a point apart, who get the same points in each of 20 matches. The search doesn't see
    that the gap can't change.

  A limit on time would make answers differ from run to run. Settling more takes new arguments.
- **How large may a league be?** The spec gives no limit. To rule out overflow, points are kept within
  a billion of zero, and a league to ten million contestants and ten million entries in contests.

## Rules that must always hold
1. A position that I'm told I can reach comes with a result for every remaining contest. Each is a
   result that its contest allows, and together they put me in exactly that position.
2. If I'm told that I've clinched a place, no results can take it from me.
3. If I'm told that I'm out, no results can get me in.
4. When the budget runs out, I'm told that the question is open. I'm never given a guess.
5. With enough budget, every question is settled.
6. When every contest shares out a fixed total freely, who can still win is settled by a flow
   calculation, without trying results one by one.
7. The search takes no more steps than my budget, and leaves a question open only once it's spent.
8. A league that was accepted never makes a call panic, overflow or run forever.

## Other rules
- Nothing is said about the positions between the best and the worst. Some may be impossible.
- Contests are independent. A knockout, where one result decides who plays next, has to be given as
  one contest that lists its outcomes.
- With undecided ties, a best example gives its contestant every tie and a worst example gives them
  none. Other ties go in the order of the standings.
- A budget of 0 still gives examples, but rules nothing out. First and last place are asked about
  before any other.
- Names have to match exactly. Contests may share a name, and contestants may not.
- If two outcomes of a contest give the same points, an example names the first.
- A ranked contest with more prizes than entrants doesn't award the extra ones.
- Everyone is out of the top 0, and everyone has clinched a top that's as large as the field.
