# Notes

## Open questions
SPEC.md leaves these open. Each says what the server does until the owner decides.
- **What are the grades?** A difference of up to 2% is `excellent`, up to 5% `good`, up to 8% `fair`, and anything more `poor`.
- **What form has a rating curve?** It's a table of points, joined by straight lines. It isn't extended past its ends, so a measurement at a stage outside the table gets a number but no grade.
- **When does a rating's date begin?** At midnight UTC. A rating can start at a full timestamp instead, such as local midnight.
- **What if two ratings have the same start?** The one that was added later is used, so the office can correct a mistake.
- **Does a backdated rating change earlier grades?** No. Only later filings use it.
- **Where do sites come from?** A site begins with its first rating or measurement, so a mistyped code begins a new site.
- **Who may do what?** Everyone signs in with a token. Anyone may file, and only the office may add ratings and read.
- **Is 0.0001 m³/s fine enough for the smallest streams?** The expected discharge is rounded to that first, which can change a grade. Where the curve gives 0.00015, a measurement of 0.0002 is `excellent`, though it's 33% over. Grading against the unrounded curve would avoid that, but a grade could then disagree with the expected discharge beside it.
- **Should a log that was cut short stop the server?** After a crash, one that has lost its end, as in a partial copy, looks like an unfinished write. The server logs that, starts, and gives the lost numbers out again. Telling the two apart would need a record kept elsewhere.
- **Will anyone import an archive?** The server isn't built for it. A client that sent 300,000 filings before it read any reply was cut off after a minute, though 20,000 were fine. Each filing also searches its site's whole register for a repeat. An import would need the server to read ahead, and to keep an index.
- **Should there be a limit on what one person files?** There's none, so a faulty tablet can fill the memory. Everyone then gets `ERR try_again` to a filing or a rating until the server has more, since nothing can be removed.
- **Should a site's code be checked against the tokens?** It isn't, so a token that a client sends as a site's code is saved, in upper case. That's an exception to rule 9, though no reply or log line shows it.

## Rules that must always hold
1. Each site's numbers start at one, with no gap and no repeat, however many tablets file at once.
2. A number that I was given stays with my measurement, even after a crash or a restart, and its entry never changes.
3. My measurement is graded against the rating with the latest start that isn't after its time, and against none if there's none.
4. A grade depends only on the absolute percentage difference, and a larger difference never earns a better grade.
5. If I lose a reply and send my measurement again, it isn't entered twice.
6. Only the office can add a rating or read a listing, and my receipt doesn't tell me what anyone else measured.
7. A rating that was confirmed keeps its number and its points, even after a crash or a restart.
8. A listing holds only its site's own entries or ratings, and each percentage has the sign and size of the real difference.
9. A token never appears in a reply, the log or the saved data.
10. A `RATE` that has added a rating never adds another, however late it's sent again, even after a crash or a restart.
11. If the server starts, everyone in `TOKENS` can sign in.

## Other rules
- A filing is a repeat if its site, time, stage, discharge and sender's name all match an entry. It gets that entry's number and grade.
- A measurement can't be corrected or withdrawn, and isn't refused for being dated in the future.
- Where the rating expects no flow, a measurement of none is `excellent`, and any other is `poor`, with no percentage.
- The expected discharge is rounded to the nearest 0.0001 before it's compared. The percentage is rounded away from zero, so that it always agrees with the grade.
- A number with too many decimals is rejected, and never rounded. Extra zeros at its end don't count.
- A time is kept to the microsecond, and anything finer is dropped.
- A site that nobody has used has an empty register and no ratings.
- A listing shows the site as it was when the listing began. If it can't be finished, the connection is reset.
- A connection is closed after five minutes of silence, or if one request takes over two minutes to arrive.
- A change to TOKENS or OFFICE takes effect at the next start.
