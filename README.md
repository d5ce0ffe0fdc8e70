# Gauging register server

A TCP server where field tablets file discharge measurements. It gives each one its site's next number, and grades it against the rating that was in force when it was taken. Office staff add ratings and pull a site's register. NOTES.md has the choices that SPEC.md left open.

## Running it

    stet build
    export TOKENS=ann:ann-change-this-token,olga:olga-change-this-token
    export OFFICE=olga
    tmp/main --listen 127.0.0.1:7000 --data data

`TOKENS` has a `name:token` pair for each person, and `OFFICE` lists the names of the office staff, with commas. Make each token from 16 random bytes or more. The connection isn't encrypted, so have tablets reach it through a VPN or a TLS tunnel.

After the first start, set `DATA_THERE=1`, so that a mistyped folder can't begin the numbers again. Stop the server with SIGTERM before you upgrade it, since a new build refuses the log that an old one left in a crash.

## The protocol

A request is one line of words, and the reply begins with `OK` or `ERR`. Here `>` marks what the client sends.

    > AUTH olga-change-this-token
    OK olga
    > RATE AVON 2026-01-01 0:0 1:10 2:50
    OK 1
    > FILE AVON 2026-05-01T10:00:00+01:00 1.25 20.7
    OK 1 good 1 20.0000 3.50%
    > FILE AVON 2025-12-30T14:00:00Z 0.8 7.9
    OK 2 unrated - - -
    > REGISTER AVON
    OK 2
    1 olga 2026-05-01T09:00:00.000Z 1.250 20.7000 good 1 20.0000 3.50%
    2 olga 2025-12-30T14:00:00.000Z 0.800 7.9000 unrated - - -
    > RATINGS AVON
    OK 1
    1 2026-01-01T00:00:00.000Z 0.000:0.0000 1.000:10.0000 2.000:50.0000

| Request | Who | Reply |
|-|-|-|
| `AUTH token` | everyone, first | `OK name` |
| `FILE site time stage discharge` | everyone | `OK number grade rating expected difference` |
| `RATE site start stage:discharge …` | office | `OK rating` |
| `REGISTER site [after]` | office | `OK n`, and n lines of `number name time stage discharge grade rating expected difference`. With `after`, only the entries after that number |
| `RATINGS site` | office | `OK n`, and n lines of `rating start stage:discharge …` |

- A site is up to 64 letters, digits, `-`, `_` and `.`, and case doesn't matter.
- A time is in RFC 3339, with its offset. A start is such a time, or a date, which begins at midnight UTC.
- A stage is in metres, with up to 3 decimals, and within 10,000 of zero. A discharge is in m³/s, with up to 4 decimals, from 0 to 1,000,000.
- A rating has two points or more, joined by straight lines. Its stages have to rise, and its discharges can't fall. Each site numbers its ratings from one.
- The difference is a percentage of the expected discharge. The grade is `excellent` within 2%, `good` within 5%, `fair` within 8%, and otherwise `poor`. In its place is `unrated` if no rating had started, or `off_curve` if the stage is outside the rating's table. A `-` stands for a value that's missing.

`OK` means that the request is on disk. **After `ERR try_again` or a lost reply, send the same request again.** It may have been saved, and then it gets the number that it already has.

Every other error changes nothing: `bad_site`, `bad_time`, `bad_stage`, `bad_discharge`, `bad_curve`, `bad_number`, `wrong_argument_count` and `office_only`. The connection closes after `unknown_command`, `line_too_long` (over 64 KiB, or 1 KiB for `AUTH`), and any error in reply to the first line (`sign_in_first`, `bad_token` or `try_again`).

## What's proved

- Each site's register is numbered from one, with no gap and no repeat, and no command changes or removes an entry.
- A measurement that's new to a site is entered there with the next number. One that's already there changes nothing.
- It's graded against the rating with the latest start that isn't after its time, and against none if there's none. Adding a rating makes no difference to measurements from before its start.
- Each stage within a rating's table has an expected discharge, which is on the line between two neighbouring points, to the nearest 0.0001.
- The grade follows the limits above exactly, and a larger absolute difference never earns a better grade.
- A caller who isn't marked as office staff can't add a rating or read a listing.

## What's only tested

- That simultaneous requests get replies that some sequential order explains.
- That numbers stay gapless and are never reused through restarts, crashes, power failures and a full or failing disk.
- Signing in, parsing requests, adding a rating to the site that it names, and writing replies and listings, including the percentage that they show.

All the data is kept in memory. A million measurements at 5,000 sites took about 300 MB, and loaded in under a second. Filing slows as one site's register grows, and 200 tablets took 32 seconds to file 100,000 measurements at a single site.
