# Gauging register server

This is a TCP server that keeps a register of river discharge measurements for each gauging site. Hydrographers file their measurements from tablets in the field. The server gives each one its site's next number, and grades it against the rating that was in force when it was taken. A rating is a curve that turns a stage, which is the water's height, into an expected discharge. Office staff add the ratings, and read reports of how a site's measurements fit one, to decide when it needs revising.

## A first filing and report

Build the server and start it, from this folder. Ann is a hydrographer, and Olga is office staff.

    stet build
    export TOKENS=ann:ann-change-this-token,olga:olga-change-this-token
    export OFFICE=olga
    tmp/main --listen 127.0.0.1:7000 --data data

It prints `listening on 127.0.0.1:7000`, and warns that it's starting with no data. Any client that can send lines over TCP will do, and bash is one. So open bash in a second terminal. There Olga connects, signs in, and adds a rating for the site AVON, which expects 10 m³/s at a stage of 1 m and 50 at 2 m.

    exec 3<>/dev/tcp/127.0.0.1/7000
    printf '%s\n' 'AUTH olga-change-this-token' 'RATE AVON 2026-01-01 0:0 1:10 2:50' >&3
    head -n 2 <&3

The server replies with her name, and then the rating's number.

    OK olga
    OK 1

Ann connects, and files a measurement of 20.7 m³/s at a stage of 1.25 m.

    exec 4<>/dev/tcp/127.0.0.1/7000
    printf '%s\n' 'AUTH ann-change-this-token' 'FILE AVON 2026-05-01T10:00:00+01:00 1.25 20.7' >&4
    head -n 2 <&4

It becomes entry 1, and its grade is `good`, because rating 1 expects 20 m³/s and it's 3.5% above that.

    OK ann
    OK 1 good 1 20.0000 3.50%

Olga asks how the site's entries fit rating 1. Her connection stays open through five minutes of silence.

    echo 'FIT AVON 1' >&3
    head -n 2 <&3

The report gives its figures, and then a line for each entry.

    OK 1 1 3.50% 3.50% 1
    1 ann 2026-05-01T09:00:00.000Z 1.250 20.7000 good 1 20.0000 3.50% - -

Press Ctrl-C in the first terminal to stop the server. Its data stays in the folder `data`. Before real use, read [Running it for real](#running-it-for-real).

## The protocol

A request is one line of words, and the reply begins with `OK` or `ERR`. This session goes on from the example above, and `>` marks what the client sends.

    > AUTH olga-change-this-token
    OK olga
    > FILE AVON 2025-12-30T14:00:00Z 0.8 7.9
    OK 2 unrated - - -
    > REGISTER AVON
    OK 2
    1 ann 2026-05-01T09:00:00.000Z 1.250 20.7000 good 1 20.0000 3.50%
    2 olga 2025-12-30T14:00:00.000Z 0.800 7.9000 unrated - - -
    > RATINGS AVON
    OK 1
    1 2026-01-01T00:00:00.000Z 0.000:0.0000 1.000:10.0000 2.000:50.0000
    > EXCLUDE AVON 2 ice
    OK ice olga
    > TRY AVON 2025-01-01 0:0 1:10
    OK 1 0 - - 0
    2 olga 2025-12-30T14:00:00.000Z 0.800 7.9000 excellent 2 8.0000 -1.25% ice olga
    > SITES
    OK 1
    AVON 2 1

| Request | Who | Reply |
|-|-|-|
| `AUTH token` | everyone, first | `OK name` |
| `FILE site time stage discharge` | everyone | `OK number grade rating expected difference` |
| `RATE site start stage:discharge … [OVER n]` | office | `OK rating` |
| `REGISTER site [after]` | office | `OK n`, and n lines of `number name time stage discharge grade rating expected difference`. With `after`, only the entries after that number |
| `RATINGS site` | office | `OK n`, and n lines of `rating start stage:discharge …` |
| `FIT site rating` | office | `OK n counted bias scatter run`, and n lines as in `REGISTER`, each followed by `reason name` or `- -` |
| `TRY site start stage:discharge …` | office | as for `FIT` |
| `EXCLUDE site number reason` | office | `OK reason name` |
| `INCLUDE site number` | office | `OK` |
| `SITES` | office | `OK n`, and n lines of `site entries ratings` |

- A site is up to 64 letters, digits, `-`, `_` and `.`, and case doesn't matter.
- A time is in RFC 3339, with its offset. A start is such a time, or a date, which begins at midnight UTC.
- A stage is in metres, with up to 3 decimals, and within 10,000 of zero. A discharge is in m³/s, with up to 4 decimals, from 0 to 1,000,000.
- A rating has two points or more, joined by straight lines. Its stages have to rise, and its discharges can't fall. Each site numbers its ratings from one.
- The difference is a percentage of the expected discharge. The grade is `excellent` within 2%, `good` within 5%, `fair` within 8%, and otherwise `poor`. In its place is `unrated` if no rating had started, or `off_curve` if the stage is outside the rating's table. A `-` stands for a value that's missing.
- The expected discharge is rounded to the nearest 0.0001 before it's compared, and the percentage is rounded away from zero, so that a grade always agrees with the figures beside it. So where the curve gives 0.00015, a measurement of 0.0002 is `excellent`.

NOTES.md has the finer rules, and those that must always hold.

### Lost replies

`OK` means that the request is on disk. **After `ERR try_again` or a lost reply, send the same request again.** It may have been saved, and then it gets the number that it already has, unless it's a rating that has since been corrected. A filing is a repeat if its site, time, stage, discharge and sender's name all match an entry, and it then gets that entry's number and grade.

**If the server is killed, a listing or a report can end like a normal close, even partway through a line.** So a client has to check that it got as many lines as the count says, and that the last one ends in a line feed. That goes for `REGISTER`, `RATINGS`, `FIT`, `TRY` and `SITES`.

### Correcting a rating

To correct a rating, send another with the same start, since of two such ratings the one that was added later is in force. A correction or a backdated rating changes no grade in the register. Only later filings and reports use it.

Any `RATE` may end with `OVER n`, where n is the number of the rating that it's meant to take over from, and that's how to go back to one that was replaced. `OVER` with anything but one whole number, from 0 up, gets `ERR bad_number`. Two ratings are identical if they have the same start and points, however those were spelled. The first of these that applies gives the reply:

1. An identical rating is in force at its start. The reply is that rating's number, and nothing changes.
2. It has `OVER n`. It's added if rating n is in force at its start, and otherwise gets `ERR not_in_force`.
3. The site has an identical rating, which a correction has replaced. It gets `ERR replaced`.
4. It's added.

So a `RATE` that has added a rating can't undo a correction by being sent again. **But a first `RATE` that never arrived can't be told from a new correction when it's sent again without `OVER`.** It's then added, and replaces whatever was added with that start meanwhile. So use `OVER` whenever a rating is in force at the start, and otherwise check `RATINGS` before you resend.

### Reports and exclusions

`FIT` reports on each entry at whose time that rating is in force, as the ratings stand now, so a replaced rating has none. They're in order of the time taken, with ties in order of number, and each is assessed afresh against that rating. `TRY` gives what `FIT` would if its draft were added now, under the site's next rating number, even if the site has an identical rating. With `OVER`, it gets `ERR bad_curve`. A report changes nothing, and shows the site at one instant.

- An entry counts if it has a percentage in the report, and isn't excluded. The others are listed, but play no part in the figures.
- `bias` is the mean of the counted percentages, as their lines show them, and `scatter` is the mean of their sizes. Each is rounded to the nearest 0.01, with halves away from zero, and is `-` if nothing counts.
- `run` is how many counted entries in a row, going back from the last, are on one side of the curve: `3` if above, and `-3` if below. One at 0.00% stops the run.

`EXCLUDE` stops an entry from counting, under any rating or draft, until `INCLUDE` undoes that. The reason is `slip`, `ice`, `weed`, `instrument` or `other`. An entry that's already excluded keeps its reason and name, and the reply gives those. `INCLUDE` gets `OK` even if the entry wasn't excluded. Neither changes a receipt, `REGISTER` or `RATINGS`. **Either takes effect again if it's resent after the other.** So if someone may have changed the entry since a reply was lost, look at a report before you resend.

### The list of sites

`SITES` lists each site that has an entry or a rating, so a mistyped code shows up there. The counts include excluded entries and replaced ratings, and are all from one instant. The codes are in upper case and in ASCII order, which is `-`, `.`, the digits, the letters and `_`, and a code comes before a longer one that begins with it. **A site is left out if any part of its code is a token in `TOKENS`, ignoring case,** since no reply may show a token. Nothing in the reply says that one was left out. **A code that holds only most of a token is listed,** as when the token lacks its last character or its `==`. So replace any token that has been sent as a code.

### Connections and errors

**One name can be signed in on at most half of the connections that the server has room for,** rounded down, and always on at least one. That goes for office staff too. A further `AUTH` gets `ERR try_again`, and its connection is closed. The name's other connections carry on, and when one ends, its place is free again. There's room for two connections for each MB of the memory limit, or fewer if open files are limited, so with `STET_MEMORY=64M` a name can have 64 of 128.

A client may send several requests at once. With more than a few thousand, it has to read the replies as it sends.

Every other error changes nothing: `bad_site`, `bad_time`, `bad_stage`, `bad_discharge`, `bad_curve`, `bad_number`, `bad_reason`, `wrong_argument_count`, `office_only`, `not_in_force`, `replaced` and `not_found`, which is for the number of a rating or an entry that the site doesn't have. The connection closes after `unknown_command`, `line_too_long` (over 64 KiB, or 1 KiB for `AUTH`), and any error in reply to the first line (`sign_in_first`, `bad_token` or `try_again`).

## Running it for real

`stet build` is quick because it skips a release's checks. To ship the server, run `stet release --scripts`, which writes it to out/. The connection isn't encrypted, so have tablets reach it through a VPN or a TLS tunnel.

### Names and tokens

`TOKENS` has a `name:token` pair for each person, and `OFFICE` lists the names of the office staff, with commas. A name is one word of up to 255 bytes, in any script, with no space of any kind. It may have several tokens. Make each token from 16 random bytes or more, as `openssl rand -hex 16` does.

A token has to be one word of 16 to 1,019 bytes, with no colon or control character, and can't be used twice. If a pair is at fault, the server exits with 2, before it listens or touches the data folder. It gives the first such pair's place in `TOKENS`, counting from one, and why, and shows no part of any pair.

The server can't always tell a name from a token, so **a reversed pair whose name is one word of 16 bytes or more will still start,** and anyone who sends that name to `AUTH` is then shown the token.

**Changing someone's name in `TOKENS` lets their resent measurement in twice,** even if the change is only from `ann` to `Ann`, because a repeat is known by its sender's name. So change a name only when that person has a reply for everything that they've filed. Replacing their token is safe.

### The data folder

After the first start, set `DATA_THERE=1`, so that a mistyped folder can't begin the numbers again. **If you start from an old or partial copy of the folder, the numbers that it lacks are given out again.** The same goes for a folder whose log has lost its end, and the server doesn't always warn of that.

### Upgrading

Stop the server with SIGTERM before you upgrade it, since a new build refuses the log that an old one left in a crash. If it logs that it couldn't save a last snapshot, start that same build with more memory and stop it again.

Releases have no version numbers, so they go by their commits. Take more care if yours is from before commit aaaeb42, of 7 January 2027, which is the release that tightened the rules for tokens and began to save its snapshots in rows.

- **Replace any token that's under 16 bytes or has a colon before you upgrade.**
- A release from before aaaeb42 can't save its last snapshot when memory is short, so check its log as it stops.
- Every release from aaaeb42 on opens an older one's folder, but **no release from before aaaeb42 can open a folder that one of those has saved,** so keep a copy if you may go back.

### Exit codes

| Code | What it means |
|-|-|
| 0 | The server stopped cleanly, after SIGTERM or Ctrl-C. |
| 1 | Memory is too short, the server can't listen at its address, or something failed that has no other code. |
| 2 | A flag or a setting is wrong, `DATA_THERE=1` found no data, or the folder holds the log of another build's crash. |
| 3 | Another process is using the data folder. |
| 4 | The data is damaged. Keep the folder as it is, and restore a copy. |
| 101 | The server hit a bug outside any one connection. |
| 102 | The process ran out of memory. |

### Size and speed

All the data is kept in memory, and there's no limit on how much one person files. A million measurements at 5,000 sites took about 300 MB, and loaded in under a second. Filing slows as one site's register grows, and 200 tablets took 32 seconds to file 100,000 measurements at a single site. A new rating is compared with all of its site's others, and 500 corrections of the longest one took under 4 seconds.

The memory limit is `STET_MEMORY`, which has to be 16M or more, or else the container's or the machine's. Give the server four times the memory that its data takes. Near the limit, it answers filings and ratings with `ERR try_again`. If over about 92% is in use as it starts, or for three seconds while it runs, it logs that memory is too short and exits with 1. Nothing is lost, so start it again with a higher limit.

Reports are worked out one at a time, while filing goes on. One of 100,000 entries took 0.15 seconds, or 1 second against a curve of 6,700 points. A report is worked out even if its client has left, so 30 of the slowest that were abandoned held up the next for 17 seconds. Allow another 400 bytes of memory for each entry at the largest site, and 100 for each line of a report that's still being sent, or more if names are long. With a name of 255 bytes, those figures were too little for even one report. If there's too little memory for a report or the list of sites, its connection is reset, and the others carry on.

`SITES` takes its turn with the reports. With codes of 64 characters, it took 0.2 seconds for 100,000 sites, and 1.6 for a million, where it held up a filing for at most 0.15 seconds. Allow another 450 bytes of memory for each site.

## What's proved

`stet prove` checks these rules for every input. The proofs are about the data in memory, and assume that memory doesn't run out. They don't cover saving and loading, parsing a request, or Stet's own engine, listener and token check.

### Filings, ratings and exclusions

The claims are in src/state.stet, src/state_proofs.stet and src/queries.stet. A command is a `FILE`, `RATE`, `EXCLUDE` or `INCLUDE`.

- Each site's register is numbered from one, with no gap and no repeat. No command changes or removes an entry or a rating, or enters a measurement that's already there, with the same sender, time, stage and discharge.
- A measurement that's new to a site takes the next number there, and is all that's entered. One that's already there gets the entry that it has, and changes nothing.
- A `RATE` is answered or refused by the four rules above. A rating that's added takes its site's next number, and is all that's added. A refusal changes nothing, and no command touches another site.
- A command that has added a rating never adds another, whatever the site has gained before it's sent again.
- An `EXCLUDE` or `INCLUDE` is accepted exactly if the site has that entry, which is then excluded or included. One that's already excluded keeps its reason and name. No other command excludes or includes an entry, not even filing it again.
- `REGISTER` and `RATINGS` are listings, which are read a page at a time. A page holds that site's own entries or ratings, in order and under their own numbers, and counts those that are left.
- A receipt is the same whatever other hydrographers have measured. It does show how many entries the site has, and what its rating expects.

### Grades

The claims are in src/state.stet, src/ratings.stet, src/curve.stet, src/grading.stet and src/replies.stet.

- A new measurement is graded against its site's rating with the latest start that isn't after its time, and against none if there's none. Only ratings that were added before it was filed count. Adding a rating makes no difference to measurements from before its start.
- A table of points makes a curve exactly when it follows the rules above. Each stage within it has an expected discharge, which is on the line between two neighbouring points, to the nearest 0.0001.
- The grade follows the limits above exactly, and a larger percentage difference, above or below the curve, never earns a better grade. The difference is from the rounded expected discharge, which matters at flows of a few litres a second.
- The percentage is negative if less was measured than expected, and positive if more was. Its size is the exact one, rounded up to 0.01, and it always agrees with the grade. It's missing from a graded entry only if water flowed where none was expected.
- A filing's receipt, and a line of `REGISTER`, have the entry's number first and its percentage last. The columns between them, including the grade, are only tested.

### Reports

The claims are in src/fit.stet and src/summary.stet.

- Each of a site's ratings has a report, and no other number does. It lists just the entries at whose time that rating is in force, each once, with any exclusion. So an entry is in exactly one rating's report, or in none if no rating had started.
- A draft takes the site's next number, and has the entries that it would have once it was added.
- The entries are in order of time and then of number, and each is assessed against the report's rating by the rules for a filing.
- `counted`, `bias`, `scatter` and `run` follow the rules above, from those same entries in that order.

### Listed sites

The claims are in src/queries.stet, src/tallies.stet, src/token_codes.stet and src/replies.stet.

- The list has each site that has an entry or a rating, once, in order of code, unless the code holds a token. It has no others.
- No listed code holds a token. Both of these rules rely on the server knowing every token in `TOKENS`, and taking nothing else for one, which is only tested.
- A site's counts are how many entries and ratings it has.
- The text that's made from the list begins with the number of sites listed, and has that many more lines.

For both reports and the list of sites, the words on each line are only tested, and so is that the client gets the whole text. So is the estimate of memory, by which either may be refused.

### Callers and their requests

The claims are in src/access.stet, src/talk.stet and src/engine.stet.

- A caller has the name that the token check gave, and is office staff exactly if that's among the names read from `OFFICE`. Nobody else can add a rating, exclude or include an entry, or read a listing, a report or the list of sites.
- A request that parses, from a caller who may make it, is passed on as it was parsed, and a filing or an exclusion is in the caller's own name. A request that's rejected runs nothing.
- `FIT`, `TRY` and `SITES` run no command, and each is worked out from the data as it was at one instant.
- The receipt that's written for a command is the one that the engine gave for it. That every request gets a reply, and that a failure or a refusal gets `ERR`, are only tested.
- Each page of a listing is asked for from where the one before it ended. If one can't be read after the count was sent, the listing sends nothing more and asks for a reset.

## What's only tested

`stet test --scripts` checks these rules on chosen and generated cases. Most run the whole server on a simulated network and disk.

- Simultaneous requests get replies that some sequential order explains.
- Through restarts, crashes, power failures and a full or failing disk, numbers stay gapless and are never reused, a confirmed rating is kept and used, one that's sent again adds nothing, and no grade changes.
- A confirmed `EXCLUDE` or `INCLUDE` lasts through those same failures.
- A report or the list of sites is written out whole and right, even if a site changes while it's being sent.
- A data folder from before `OVER`, left at a clean stop, opens as it was, and has its sites listed.
- A mistyped folder is refused under `DATA_THERE=1`, and a new build refuses a crash's log.
- A snapshot, which is saved in rows, is loaded as it was, and one from a release that saved it whole still opens.
- If the server starts, everyone in `TOKENS` can sign in. A refusal gives the first bad pair's place, and shows no part of any pair.
- One name gets no more than its share of the connections, and the others can still sign in, even past strangers who send nothing. This is tested on the built server, as is the next.
- Near its memory limit the server comes back from a restart, answers or exits with 1, and resets only the connection whose report doesn't fit.
- `TOKENS`, `OFFICE` and requests are read as described above, and two spellings of a rating are identical.
- Errors, a rating's receipt and line, and the replies to `EXCLUDE` and `INCLUDE` have the right text.
- A listing's pages are written out whole, with as many lines as its count says, and one that can't be finished ends its connection. The test can't tell a reset from a normal close.
- The limits on a line's size, on silence and on a slow request hold, each from both sides.
- No token appears in a reply, the log or the saved data, except that one that a client sends as a site's code is saved.

Nothing tests the `ERR try_again` that a public address gets for too many wrong tokens, or the one for a report or a list of sites that's canceled before it's written. Nor does anything test the exit codes 4, 101 and 102.

## What's checked as it runs

- The ranges of site codes, stages and discharges are checked in each request.
- Those ranges, each register's numbering and each curve's shape are checked as saved data is loaded. Grades and double entries aren't checked again then.
