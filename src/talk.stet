// Answers the requests of a caller who has signed in. A reply only tells of what's safely on disk.
import cores
import error
import server/listener
import server/slots
import server/state_machine
import ./access { Caller }
import ./engine { execute, read_page, read_sample, read_tallies }
import ./fit
import ./queries { PageQuery, ReportQuery }
import ./replies
import ./requests { Rejection }
import ./site { Refusal }
import ./tallies
import ./token_codes { TokenCodes }

pub fn answer_requests(
  edit connection: listener.Connection,
  caller: Caller,
  token_codes: TokenCodes,
) {
  loop {
    connection.mark_idle()  // A shutdown doesn't wait for a connection that is between requests.
    line = connection.read_line(requests.max_line_size)
    respond(edit connection, caller, token_codes, line) catch e {
      match e {
        Rejection(reason) => {
          connection.send("ERR {reason.name}\n")

          // The client may be speaking another protocol, so its later lines mustn't be run.
          if reason is :unknown_command { return }
        }
        Refusal(reason) => connection.send("ERR {reason.name}\n")
        error.Error(failure) => {
          Log.line("can't carry out a request: {failure}")
          connection.send("ERR try_again\n")
        }
        listener.EndReason(reason) => fail reason
      }
    }
  }
}

fn respond(
  edit connection: listener.Connection,
  caller: Caller,
  token_codes: TokenCodes,
  line: [u8],
) {
  // **Access.** Outside the office, a caller can only file, and can't read.
  claim before execute(command) { caller.is_office or command is :file(_, _) }
  claim if not caller.is_office { state_machine.look_up never called }
  claim never uses state_machine.call_all except [execute, state_machine.look_up]

  // **Requests.** What's run is what the line asked for, in the caller's own name, and a request
  // that's rejected runs nothing.
  claim before execute(command) {
    last requests.parse(caller.name, line) returned :command(asked) and identical(asked, command)
  }

  claim before execute(command) {
    if command is :file(_, filed) { filed.hydrographer == caller.name }
  }

  claim before execute(command) {
    if command is :exclude(_, _, exclusion) { exclusion.excluded_by == caller.name }
  }

  claim before send_listing(_, query) {
    last requests.parse(_, line) returned :list(asked) and asked == query
  }

  claim before write_report(query) {
    last requests.parse(_, line) returned :report(asked) and identical(asked, query)
  }

  claim before write_sites(given) {
    last requests.parse(_, line) returned :sites and identical(given, token_codes)
  }

  claim if fails Rejection(_) { execute never called }

  // **Service.** A request that parses, from a caller who may make it, is passed on.
  claim requests.parse(_, line) called
  claim after requests.parse(_, _) returned asked {
    if caller.is_office or asked is :command(:file(_, _)) {
      execute called or send_listing called or send_in_turn called
    }
  }

  // **Reports** change nothing, and nor does the list of sites.
  claim if requests.parse(_, _) returned :report(_) { execute never called }
  claim if requests.parse(_, _) returned :sites { execute never called }

  // Either is sent just as it was written.
  claim before listener.Connection.send(_, reply) {
    if requests.parse(_, _) returned :report(_) {
      state_machine.look_up called
        and last write_report returned some(text)
        and reply == text.value.bytes
    }
  }

  claim before listener.Connection.send(_, reply) {
    if requests.parse(_, _) returned :sites {
      state_machine.look_up called
        and last write_sites returned some(text)
        and reply == text.value.bytes
    }
  }

  // **Receipts.** A command is only answered with the receipt that the engine gave for it.
  claim before listener.Connection.send(_, reply) {
    state_machine.look_up called
      or (last execute returned receipt
        and last replies.receipt_line(shown) returned text
        and identical(shown, receipt)
        and reply == text.bytes)
  }

  request = requests.parse(caller.name, line)
  if not caller.is_office and request is not :command(:file(_, _)) { fail Rejection.office_only }
  match request {
    :command(command) => {
      connection.send(replies.receipt_line(execute(command)))
      connection.flush()  // Otherwise it's held back while a later request waits for the disk.
    }
    :list(query) => send_listing(edit connection, query)
    :report(query) => send_in_turn(edit connection, "the report", () => write_report(query))
    :sites => send_in_turn(edit connection, "the list of sites", () => write_sites(token_codes))
  }
}

// Sends a count, and then that many lines. It holds one page at a time, however long the listing
// is, and leaves out whatever is added after the first page was read.
fn send_listing(edit connection: listener.Connection, query: PageQuery) {
  // **Pages.** Each is of the listing that was asked for, and starts where the one before it ended.
  claim read_page called
  claim before read_page(asked) { asked.code == query.code and asked.listing == query.listing }
  claim before read_page(asked) {
    if last read_page(previous) returned page {
      asked.skip == previous.skip + page.items.size
    } else {
      asked.skip == query.skip
    }
  }

  // **Whole listings.** Once the count is sent, the only way to stop short is to reset the
  // connection.
  claim if fails error.Error(_) { listener.Connection.send never called }
  claim before listener.Connection.send(_, _) { not read_page failed _ }
  claim if succeeds { read_page never failed }
  claim if read_page failed _ and listener.Connection.send called {
    fails listener.EndReason.aborted
  }

  var page = read_page(query), sent = 0
  count = page.remaining
  connection.send("OK {count}\n")
  loop {
    invariant last read_page(asked) returned latest
      and asked.skip == query.skip + sent
      and latest.items.size == page.items.size

    lines = page.items.first_items(count - sent).map(replies.item_line)
    connection.send(lines.join(""))
    sent += lines.size
    if sent == count { return }

    page = read_page(PageQuery { ..query, skip: query.skip + sent }) catch e {
      // An ERR line here would be counted as part of the listing.
      Log.line("can't finish a listing: {e}")
      fail listener.EndReason.aborted
    }
  }
}

// Reports and lists of the sites are written one at a time, in one queue. Otherwise a burst of them
// would have the engine make all their copies at once, while the tablets waited. A slow reader
// doesn't keep its turn. `write` returns none if it's canceled.
fn send_in_turn<E>(
  edit connection: listener.Connection,
  what: Literal,
  write: fn() -> Frozen<Text>? fails E,
) {
  some(some(text)) = slots.run_when_free("reports", () => 1, forever, () => write())
    else fail error.new(503, "{what} was canceled")
  connection.send(text.value)
}

// The whole report comes from one sample, so it shows the site at one instant. It's worked out on
// another thread, so that a long one doesn't hold up the tablets. Returns none if that's canceled.
fn write_report(query: ReportQuery) -> Frozen<Text>? {
  claim state_machine.look_up.calls.size == 1
  claim before read_sample(asked) { asked == query }
  claim before fit.report(given) { last read_sample returned some(sample) and given == sample }

  sample = read_sample(query) else fail Refusal.not_found
  cores.compute(() => Frozen.of(replies.report_text(fit.report(sample))))
}

// Like a report, the list comes from one read, and is worked out on another thread. Returns none if
// that's canceled.
fn write_sites(token_codes: TokenCodes) -> Frozen<Text>? {
  claim state_machine.look_up.calls.size == 1
  claim before replies.sites_text(given) {
    last read_tallies returned found and given == tallies.listed(found.value, token_codes)
  }

  claim before replies.sites_text(given) {
    every tally in given { not token_codes.is_any_in(tally.code) }
  }

  found = read_tallies()
  cores.compute(() => Frozen.of(replies.sites_text(tallies.listed(found.value, token_codes))))
}
