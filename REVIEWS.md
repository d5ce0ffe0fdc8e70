# Reviews

## 2027-01-07, at 687dcbb

### What was tried
All of it was on the built server, over TCP.

- 60,000 random requests of every kind, against a separate model with exact fractions, through 30 kills and clean stops. They had ties in time, stages at a table's ends, and discharges at each grade's limit. Every reply matched.
- 30 tablets filing at once, beside reports and `SITES`, through 16 kills and stops. Every confirmed number kept its measurement.
- Odd times, numbers, codes and `TOKENS`, strangers, a half-closed connection, a line that's cut off, and a slow sender and a slow reader.
- Data files that were removed, cut short or corrupted, a folder that was linked or was replaced while in use, a second server, and a file that couldn't grow.
- 120,000 entries against a curve of 6,700 points, a million sites, and too little memory.

### Bugs

**1. One `FIT`, `TRY` or `SITES` that's short of memory can stop the server answering anyone, until it's restarted.**

- **Input.** Start on a new folder with `STET_MEMORY=24M`, which sets the process's memory limit as a container's would. Send `RATE A 2026-01-01 0:0 1:10`. From 50 connections, send `FILE A 2026-05-01T10:00:00Z 1 n` for each n below 100,000, of which 96,000 were entered. Ann's `FILE TAY 2026-05-01T10:00:00Z 1 1` then gets `OK 1 unrated - - -`. Olga sends `FIT A 1`. Ann files again, and Bo connects and sends `AUTH`.
- **The right answer.** Olga's connection is reset, Ann gets `OK 2 unrated - - -` and Bo gets `OK bo`. README.md says that if there's too little memory for a report, *its* connection is reset, and that near the limit a filing gets `ERR try_again`.
- **What it did.** Olga's connection was reset, and so was Ann's. No new connection got a reply to `AUTH`. The process kept running and listening, so nothing that watches for an exit would restart it. SIGTERM still worked, and the confirmed filings that were checked afterwards were there.
- **Other ways to see it.** After a restart on 100,000 entries at one site, `FIT` did this at limits from 16M to 24M, and `TRY A 2026-01-01 0:0 1:11` did at 24M. From 26M to 54M, only the report's connection was reset, and at 100M the report was sent. `SITES` did it with 100,000 sites, `S0` to `S99999`, at 36M, where the server was still silent over three minutes later, and with a million at 340M.
- **Who would meet it.** It wasn't seen with the memory that README.md advises. But the data only grows, and in the first case the server was still accepting filings.

**2. A log that has lost its end can start without logging that.** This is minor.

- **Input.** On a new folder, Ann sends `FILE A 2026-05-01T10:00:00Z 1 n` for n from 1 to 100, waiting for each reply. Kill the server with SIGKILL. Cut `state_machine.0` at the end of one of its records, here at 4,087 bytes, and start with `DATA_THERE=1`. Send another filing.
- **The right answer.** NOTES.md says of a log that has lost its end, "The server logs that, and gives any lost numbers out again." The owner accepted the reuse of numbers as it was described there, and that line is the only sign of it.
- **What it did.** It logged nothing. The register had 78 entries, and the filing got `OK 79`. The other 69 cuts from 4,060 to 4,129 bytes were logged. README.md's warning about a partial copy promises no such line, so it may be NOTES.md that says too much.

### For the owner to decide
These are gaps that README.md, NOTES.md or a claim names, or that lie just outside a rule. Each was tried, and could hurt a user.

- **`SITES` hides a site whose code holds a token,** which is NOTES.md's open question. With the tokens `avon` and `1234`, filings at `AVON` and `GB.012345` were accepted, and `SITES` showed neither, with no sign that it had left any out. The server only warns at its start that a token is short.
- **`SITES` shows nearly all of a token.** With the token `q7Zk3vXw9LmB2nRt5YhC8g==`, a filing at that code without its `==` is listed as `Q7ZK3VXW9LMB2NRT5YHC8G`. So is a token that lacks its last character, and if it's in hex, upper case hides nothing.
- **A pair that's the wrong way round can put a token in the log.** With `q7Zk3vXw9LmB2nRt5YhC8g:Ann Lee` in `TOKENS`, the server refuses to start, and logs "the token for q7Zk3vXw9LmB2nRt5YhC8g has white space in it".
- **A changed name lets a measurement in twice.** Ann files, her name in `TOKENS` is changed from `ann` to `Ann`, and her tablet sends the same line again with the same token. It gets `OK 2`.
- **A late request can undo a newer one,** as README.md warns. A `RATE` without `OVER` that first arrives after its correction replaces it, and a perfect gauging then keeps `poor 2 50.0000 -90.00%` for good. An `EXCLUDE` that's resent after an `INCLUDE` excludes the entry again.

The owner has already accepted two more, which were seen as described. Lost numbers are given out again after a log is cut short, and 0.0002 is `excellent` where the curve gives 0.00015.

## 2027-01-07, a second review, at 25cfe33

### What was tried
This looked where the review above didn't. All of it was on built servers, over TCP.

- Builds of three earlier releases (9300920, 654a60e and f242598) and of this one, each started on the others' folders, after a stop and after a kill. Each folder opened unchanged, or was refused as README.md says and still opened in the build that wrote it.
- Filling the server at limits from 32M to 256M, and restarting it at the same limit. README.md's memory advice, with short and long names. A snapshot of 1.3 GB, which saved and loaded.
- A file that couldn't grow and then could, five times over, with 20 tablets resending. No number changed, and nothing was entered twice.
- SIGTERM during a listing, a report, a queue of 30 reports and a batch of filings. A kill during a listing and a report. A batch of 100,000 filings on one connection.
- More connections than there are slots, from strangers and from one tablet. Strangers kept nobody out.
- Tokens that look like HTTP or a file's name, the longest one with CRLF, 23 odd settings of `TOKENS` and `OFFICE`, spellings of `DATA_THERE`, leap seconds and microseconds.

No confirmed filing or rating was lost, and no wrong number or grade was seen.

### Bugs

**1. A server that's working near its memory limit can come back from a restart unable to answer anyone.** It ends in the same silence as the first bug above, but needs no report, and restarting doesn't cure it.

- **Input.** Start on a new folder with `STET_MEMORY=64M`. From 30 connections, Ann sends `FILE Ss 2026-05-01T10:00:00Z 1 n` for each n below 320,000, where s is n modulo 5,000. Every one gets `OK`. Olga then signs in, and her `REGISTER S1` gets `OK 64`. Stop the server with SIGTERM, which exits with 0, and start it again with the same limit and `DATA_THERE=1`. Olga connects and sends `AUTH`.
- **The right answer.** `OK olga`, and the register as before, since the same data was being served under the same limit. NOTES.md says "If the server starts, everyone in `TOKENS` can sign in", and that it has to come back by itself after a power cut. With too little memory, README.md only warns of a missing snapshot and of `ERR try_again` for filings and ratings. Refusing to start would at least be noticed.
- **What it did.** It printed `listening on`, logged that data and code use 61 MB, and kept running. It accepted connections, and answered no `AUTH`. Two more restarts did the same.
- **Other ways to see it.** It did this after SIGKILL too, with 320,500 filings. When it was filled until it refused filings, it was still silent three minutes after the restart. With the limit raised to 68M such a folder was served, and at 256M every confirmed filing was counted.
- **Who would meet it.** Someone whose data has outgrown the memory that README.md advises, at their next restart, perhaps before any filing has been refused. It depends on how the data lies. It was seen in 7 of 9 folders filled in about this way, and in 1 of 3 with 20,000 sites. It wasn't seen with 5,000 sites at 32M, 48M, 96M, 128M or 256M.

**2. With long names, reports are reset in the memory that README.md advises.** This is minor.

- **Input.** Give Ann the name `annabel.featherstonehaugh@rivers.example`. Send `RATE A 2026-01-01 0:0 1:10`, and have her file 60,000 measurements at `A`, which the server logs as 10 MB with its code. Restart with `STET_MEMORY=121M`, which is four times that, 400 bytes for each entry, and 100 for each line of ten reports. Ten office connections send `FIT A 1`, and start reading four seconds later.
- **The right answer.** Ten whole reports. README.md gives those figures for any name, and with the name `ann` all ten arrived.
- **What it did.** Two were reset for lack of memory. With twenty reports and 178M, six were. With a name of 255 bytes, which is the longest allowed, a lone report was reset at the advised 117M. The server went on answering each time, so it may be README.md's figures that need changing.

### For the owner to decide
Each of these was tried, and could hurt a user.

- **One token can lock everyone out.** With `STET_MEMORY=64M` there are 128 slots. Bo signed in on all of them and sent nothing more. Ann's connections were then closed with no reply, not even `ERR try_again`, and the server logged that it was full. A tablet that leaks connections could do this.
- **Two slips in `TOKENS` still start the server.** With `olga:TOKEN;ann:TOKEN`, a semicolon for the comma, it logs nothing about it, and both get `ERR bad_token`. With Ann's pair reversed, as `TOKEN:ann`, it only warns of a short token, and a stranger's `AUTH ann` gets `OK` and her real token.
- **A kill partway through a listing or a report looks like a normal close.** NOTES.md says that a listing that can't be finished is reset, and after SIGTERM it was. After SIGKILL, `REGISTER` ended cleanly at line 256 of 100,000, and `FIT` ended in the middle of a percentage. So a client has to check the count and the last line's ending, which README.md doesn't say.
- **A report is worked out even if its client has left.** Thirty connections each sent `FIT` for 100,000 entries against 6,600 points, and closed. The next `SITES` waited 17 seconds.
