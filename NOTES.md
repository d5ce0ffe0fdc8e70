# Notes

## Rules that must always hold
1. Each site's numbers start at one, with no gap and no repeat, however many tablets file at once.
2. A number that I was given stays with my measurement, even after a crash or a restart, and its entry never changes.
3. My measurement is graded against the rating with the latest start that isn't after its time, and against none if there's none.
4. A grade depends only on the absolute percentage difference, and a larger difference never earns a better grade.
5. If I lose a reply and send my measurement again, it isn't entered twice.
6. Only the office can add a rating, exclude or include an entry, or read a listing, a report or the list of sites, and my receipt doesn't tell me what anyone else measured.
7. A rating that was confirmed keeps its number and its points, even after a crash or a restart.
8. A listing holds only its site's own entries or ratings, and each percentage has the sign and size of the real difference.
9. A token never appears in a reply, the log or the saved data. The one exception is for the saved data: a token that a client sends as a site's code is saved, in upper case.
10. A `RATE` that has added a rating never adds another, however late it's sent again, even after a crash or a restart.
11. If the server starts, everyone in `TOKENS` can sign in.
12. A data folder that an earlier release left at a clean stop still opens, with every rating, number and grade as it was, even where a resent rating was added again.
13. A report from `FIT` or `TRY` changes nothing, and shows the site at one instant, however long it is. Its first line agrees with the others, whatever is filed, rated or excluded while it's being sent.
14. At any instant, an entry is in exactly one rating's `FIT`, or in none if no rating had started by its time.
15. A confirmed `EXCLUDE` or `INCLUDE` lasts through a crash or a restart.
16. `SITES` changes nothing, and has as many lines as its first line says.
17. The counts in `SITES` are those that `REGISTER` and `RATINGS` would have given at one instant, whatever is filed or rated while it's being sent.
18. A server that's running never falls silent for lack of memory. It goes on answering, or it exits and says why.
19. A report or a list of sites that's short of memory resets only the connection that asked for it.
20. A message about a refused setting never shows a token, whichever way round its pair was written.
21. However many connections one person opens, the others can still sign in.

## Other rules
- A filing is a repeat if its site, time, stage, discharge and sender's name all match an entry. It gets that entry's number and grade.
- Of two ratings with the same start, the one that was added later is in force.
- A backdated rating changes no earlier grade. Only later filings use it, and reports, which assess each entry afresh.
- A measurement can't be corrected or withdrawn, and isn't refused for being dated in the future. The office can only exclude it from a report's figures.
- `INCLUDE` keeps no record of the exclusion that it undoes, or of who undid it.
- A request's words are checked first, then that its sender may make it, and then that the site has its number. So `EXCLUDE` with a bad reason gets `ERR bad_reason` even if there's no such entry.
- A number that's negative, or over 2^56, gets `ERR bad_number` and not `ERR not_found`.
- Where the rating expects no flow, a measurement of none is `excellent`, and any other is `poor`, with no percentage.
- The expected discharge is rounded to the nearest 0.0001 before it's compared, since a grade has to agree with the figures beside it. So where the curve gives 0.00015, a measurement of 0.0002 is `excellent`. The percentage is rounded away from zero, so that it always agrees with the grade.
- A number with too many decimals is rejected, and never rounded. Extra zeros at its end don't count.
- A time is kept to the microsecond, and anything finer is dropped.
- A site begins with its first rating or measurement, so a mistyped code begins a new site. One that nobody has used has an empty register and no ratings.
- A request is never refused because its site's code is a token, since the answer would let a caller test guesses.
- `SITES` leaves out a site if any part of its code is a whole token in `TOKENS`, ignoring case. Once that token has been replaced, the site is listed.
- There's no archive import, and no limit on what one person files.
- A log that has lost its end still starts, since the server has to come back by itself after a power cut. The server logs that, and gives any lost numbers out again.
- A listing shows the site as it was when the listing began. If it can't be finished, the connection is reset.
- A connection is closed after five minutes of silence, or if one request takes over two minutes to arrive.
- After its last reply, a connection has up to 8 seconds to finish sending. In any 8 seconds, at most an eighth of the server's room for connections is given that time. Any more are closed at once, so a client that's still sending may get a reset in place of that reply.
- `TOKENS` may also be a JSON object that maps each token to a name. Each member is a pair, under the same rules.
- A change to TOKENS or OFFICE takes effect at the next start.
