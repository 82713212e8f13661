# contention

Who can still win? A package that finds the best and worst final position still open to each
contestant.
