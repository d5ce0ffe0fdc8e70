# Reviews

## 2027-01-07, at 687dcbb

### What was tried
All of it was on the built server, over TCP.

- 60,000 random requests of every kind, against a separate model with exact fractions, through 30 kills and clean stops. They had ties in time, stages at a table's ends, and discharges at each grade's limit. Every reply matched.
- 30 tablets filing at once, beside reports and `SITES`, through 16 kills and stops. Every confirmed number kept its measurement.
- Odd times, numbers, codes and `TOKENS`, strangers, a half-closed connection, a line that's cut off, and a slow sender and a slow reader.
- Data files that were removed, cut short or corrupted, a folder that was linked or was replaced while in use, a second server, and a file that couldn't grow.
- 120,000 entries against a curve of 6,700 points, a million sites, and too little memory.

### Bugs

**1. One `FIT`, `TRY` or `SITES` that's short of memory can stop the server answering anyone, until it's restarted.**

- **Input.** Start on a new folder with `STET_MEMORY=24M`, which sets the process's memory limit as a container's would. Send `RATE A 2026-01-01 0:0 1:10`. From 50 connections, send `FILE A 2026-05-01T10:00:00Z 1 n` for each n below 100,000, of which 96,000 were entered. Ann's `FILE TAY 2026-05-01T10:00:00Z 1 1` then gets `OK 1 unrated - - -`. Olga sends `FIT A 1`. Ann files again, and Bo connects and sends `AUTH`.
- **The right answer.** Olga's connection is reset, Ann gets `OK 2 unrated - - -` and Bo gets `OK bo`. README.md says that if there's too little memory for a report, *its* connection is reset, and that near the limit a filing gets `ERR try_again`.
- **What it did.** Olga's connection was reset, and so was Ann's. No new connection got a reply to `AUTH`. The process kept running and listening, so nothing that watches for an exit would restart it. SIGTERM still worked, and the confirmed filings that were checked afterwards were there.
- **Other ways to see it.** After a restart on 100,000 entries at one site, `FIT` did this at limits from 16M to 24M, and `TRY A 2026-01-01 0:0 1:11` did at 24M. From 26M to 54M, only the report's connection was reset, and at 100M the report was sent. `SITES` did it with 100,000 sites, `S0` to `S99999`, at 36M, where the server was still silent over three minutes later, and with a million at 340M.
- **Who would meet it.** It wasn't seen with the memory that README.md advises. But the data only grows, and in the first case the server was still accepting filings.

**2. A log that has lost its end can start without logging that.** This is minor.

- **Input.** On a new folder, Ann sends `FILE A 2026-05-01T10:00:00Z 1 n` for n from 1 to 100, waiting for each reply. Kill the server with SIGKILL. Cut `state_machine.0` at the end of one of its records, here at 4,087 bytes, and start with `DATA_THERE=1`. Send another filing.
- **The right answer.** NOTES.md says of a log that has lost its end, "The server logs that, and gives any lost numbers out again." The owner accepted the reuse of numbers as it was described there, and that line is the only sign of it.
- **What it did.** It logged nothing. The register had 78 entries, and the filing got `OK 79`. The other 69 cuts from 4,060 to 4,129 bytes were logged. README.md's warning about a partial copy promises no such line, so it may be NOTES.md that says too much.

### For the owner to decide
These are gaps that README.md, NOTES.md or a claim names, or that lie just outside a rule. Each was tried, and could hurt a user.

- **`SITES` hides a site whose code holds a token,** which is NOTES.md's open question. With the tokens `avon` and `1234`, filings at `AVON` and `GB.012345` were accepted, and `SITES` showed neither, with no sign that it had left any out. The server only warns at its start that a token is short.
- **`SITES` shows nearly all of a token.** With the token `q7Zk3vXw9LmB2nRt5YhC8g==`, a filing at that code without its `==` is listed as `Q7ZK3VXW9LMB2NRT5YHC8G`. So is a token that lacks its last character, and if it's in hex, upper case hides nothing.
- **A pair that's the wrong way round can put a token in the log.** With `q7Zk3vXw9LmB2nRt5YhC8g:Ann Lee` in `TOKENS`, the server refuses to start, and logs "the token for q7Zk3vXw9LmB2nRt5YhC8g has white space in it".
- **A changed name lets a measurement in twice.** Ann files, her name in `TOKENS` is changed from `ann` to `Ann`, and her tablet sends the same line again with the same token. It gets `OK 2`.
- **A late request can undo a newer one,** as README.md warns. A `RATE` without `OVER` that first arrives after its correction replaces it, and a perfect gauging then keeps `poor 2 50.0000 -90.00%` for good. An `EXCLUDE` that's resent after an `INCLUDE` excludes the entry again.

The owner has already accepted two more, which were seen as described. Lost numbers are given out again after a log is cut short, and 0.0002 is `excellent` where the curve gives 0.00015.
