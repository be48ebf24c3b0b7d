// How a slip is saved, and how one from before extras is read.
part of slip

pub Slip is store.Row {
  version = 2

  fn upgrade(take old: SlipV1) -> Slip {
    lines = old.lines.map(line => line.upgraded())
    Slip {
      is_from_abroad: household.is_from_abroad(lines.map(line => line.errand)),
      lines,
      brought: from_catalog(old.brought),
      is_present: old.is_present,
    }
  }
}
