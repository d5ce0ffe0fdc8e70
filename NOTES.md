# Notes

## Rules that must always hold
1. Each site's numbers start at one, with no gap and no repeat, however many tablets file at once.
2. Whatever was confirmed lasts through a crash or a restart. A measurement keeps its number, and its entry never changes. A rating keeps its number and its points, and an `EXCLUDE` or `INCLUDE` stays in effect.
3. A data folder that an earlier release left at a clean stop still opens, with every rating, number and grade as it was.
4. My measurement is graded against the rating with the latest start that isn't after its time, and against none if there's none.
5. A grade depends only on the absolute percentage difference, and a larger difference never earns a better grade. Each percentage has the sign and size of the real difference.
6. If I lose a reply and send my request again, my measurement isn't entered twice, and a `RATE` that has added a rating never adds another. That holds however late it's sent, even after a crash or a restart.
7. Only the office can add a rating, exclude or include an entry, or read a listing, a report or the list of sites, and my receipt doesn't tell me what anyone else measured.
8. A listing holds only its site's own entries or ratings.
9. `FIT`, `TRY` and `SITES` change nothing, and each shows one instant, however long it is and whatever is filed, rated or excluded while it's being sent. Its first line agrees with the others, and the counts in `SITES` are those that `REGISTER` and `RATINGS` would have given then.
10. At any instant, an entry is in exactly one rating's `FIT`, or in none if no rating had started by its time.
11. A token never appears in a reply, the saved data or the log, not even in the message about a refused setting, whichever way round its pair was written. The one exception is that a token that a client sends as a site's code is saved, in upper case.
12. If the server starts, everyone in `TOKENS` can sign in, however many connections one of the others opens.
13. A server that's running never falls silent for lack of memory. It goes on answering, or it exits and says why. A report or a list of sites that's short of memory resets only the connection that asked for it.

## Other rules
- A measurement can't be corrected or withdrawn, and isn't refused for being dated in the future.
- `INCLUDE` keeps no record of the exclusion that it undoes, or of who undid it.
- A request's words are checked first, then that its sender may make it, and then that the site has its number. So `EXCLUDE` with a bad reason gets `ERR bad_reason` even if there's no such entry.
- An entry's or a rating's number that's negative, or over 2^56, gets `ERR bad_number` and not `ERR not_found`.
- Where the rating expects no flow, a measurement of none is `excellent`, and any other is `poor`, with no percentage.
- A number with too many decimals is rejected, and never rounded. Extra zeros at its end don't count.
- A time is kept to the microsecond, and anything finer is dropped.
- A site begins with its first rating or measurement. One that nobody has used has an empty register and no ratings.
- A request is never refused because its site's code is a token, since the answer would let a caller test guesses. `SITES` lists that site once the token has been replaced.
- A log that has lost its end still starts, since the server has to come back by itself after a power cut. The server logs the loss, unless the cut is exactly at the end of a record.
- A listing shows the site as it was when the listing began. If it can't be finished, the connection is reset, though a server that's killed may not reset it.
- A connection is closed after five minutes of silence, or if one request takes over two minutes to arrive.
- After its last reply, a connection has up to 8 seconds to finish sending. In any 8 seconds, at most an eighth of the server's room for connections is given that time. Any more are closed at once, so a client that's still sending may get a reset in place of that reply.
- `TOKENS` may also be a JSON object that maps each token to a name. Each member is a pair, under the same rules.
- A change to `TOKENS` or `OFFICE` takes effect at the next start.
