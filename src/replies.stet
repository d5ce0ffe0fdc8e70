// Writes the lines of replies. README.md describes the protocol.
import ./site { Entry }
import ./state { Page, Receipt }

pub fn receipt_line(receipt: Receipt) -> Text {
  match receipt {
    :filed(entry) => "OK {entry.number}\n"
  }
}

pub fn page_lines(page: Page) -> List<Text> { page.entries.map(entry_line) }

fn entry_line(entry: Entry) -> Text {
  measurement = entry.measurement
  "{entry.number} {measurement.taken_at} {measurement.stage} {measurement.discharge}\n"
}
