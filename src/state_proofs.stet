// Claims that compare two runs of a command, which `State.execute` can't make of itself. Nothing
// calls these.
part of state

// A command that has added a rating never adds another, however late it's sent again. `later` is
// any state that has kept the site's ratings, as every command does, whatever it has gained since.
pub fn resending_adds_no_rating(
  edit first: State,
  edit later: State,
  code: SiteCode,
  command: Command,
) -> ProofOnly<Bool> {
  claim result

  spec before = first.ratings_at(code)
  _ = first.execute(command) catch Refusal(_) {}
  spec after = first.ratings_at(code)

  spec kept = later.ratings_at(code)
  spec is_resend = after != before and kept.size >= after.size and kept[..after.size] == after
  _ = later.execute(command) catch Refusal(_) {}
  proof_only(not is_resend or later.ratings_at(code) == kept)
}

// Only the office may read a register, so a receipt mustn't tell a hydrographer what anyone else
// measured. It's the same in any two states that agree on the site's ratings, on how many entries
// it has, and on the hydrographer's own.
pub fn receipt_hides_other_entries(
  edit one: State,
  edit another: State,
  code: SiteCode,
  filed: Measurement,
) -> ProofOnly<Bool> fails Refusal {
  claim succeeds and result

  spec look_alike = one.ratings_at(code) == another.ratings_at(code)
    and differ_only_in_others(filed.hydrographer, one.register_at(code), another.register_at(code))
  receipt = one.execute(:file(code, filed))
  other_receipt = another.execute(:file(code, filed))
  proof_only(not look_alike or receipt == other_receipt)
}

spec fn differ_only_in_others(name: Text, one: [Entry], another: [Entry]) -> Bool {
  one.size == another.size and every at, entry in one {
    entry == another[at]
      or (entry.measurement.hydrographer != name and another[at].measurement.hydrographer != name)
  }
}
