// The formats of the two files: the trays' counts, and the lab's tolerance table.
import unicode
import ./lots { Count, Lot, max_seeds }
import ./percent
import ./sheet { Mistake, Record }
import ./tolerance { Row, Table }

// Returns the lots in the order that they first appear. A lot's trays needn't be next to each
// other.
pub fn parse_lots(text: Str) -> List<Lot> {
  var lots_by_key = Map<Text, Lot>(), tray_lines = Map<(Text, Text), Size>()
  for record in sheet.records(text, ["lot", "tray", "sown", "sprouted"]) {
    name = record.text("lot")
    label = record.text("tray")
    count = parse_count(record)
    lot_key = unicode.name_key(name)
    tray_key = (lot_key, unicode.name_key(label))
    if tray_lines.get(tray_key) is some(line) {
      fail record.mistake("tray \"{label}\" of lot \"{name}\" is already on line {line}")
    }

    tray_lines[tray_key] = record.line
    if edit lots_by_key.get(lot_key) is some(lot) {
      add_tray(edit lot, record, count)
    } else {
      lots_by_key[lot_key] = Lot(name, count)
    }
  }

  // Otherwise an empty export would look like a run in which every lot passed.
  if lots_by_key.is_empty() { fail Mistake { line: 1, message: "there are no trays" } }
  lots_by_key.values()
}

fn parse_count(record: Record) -> Count {
  sown = record.whole_number("sown", 1, max_seeds)
  Count { sown, sprouted: record.whole_number("sprouted", 0, sown) }
}

fn add_tray(edit lot: Lot, record: Record, count: Count) {
  // It's not safe to guess whether "a1" is the lot "A1". Either mistake could let a lot pass.
  name = record.text("lot")
  if name != lot.name {
    fail record.mistake("lot \"{name}\" is written \"{lot.name}\" above")
  }

  lot.add(count) catch _ {
    fail record.mistake("lot \"{name}\" has more than {max_seeds.with_commas()} seeds")
  }
}

pub fn parse_table(text: Str) -> Table {
  records = sheet.records(text, ["trays", "seeds_per_tray", "rate_from", "rate_to", "max_gap"])
  var tolerances = Table()
  for record in records {
    row = parse_row(record)
    tolerances.add(row) catch overlap {
      fail record.mistake("its rates overlap those on line {records[overlap.earlier].line}")
    }
  }

  tolerances
}

fn parse_row(record: Record) -> Row {
  trays = record.whole_number("trays", 1, max_seeds)
  tray_size = record.whole_number("seeds_per_tray", 1, max_seeds)
  rate_from = record.whole_number("rate_from", 0, 100)
  rate_to = record.whole_number("rate_to", rate_from, 100)
  gap = record.text("max_gap")
  max_gap = percent.parse(gap)
    else fail record.mistake("max_gap must be from 0 to 100, with up to 2 decimals, not \"{gap}\"")
  Row { trays, tray_size, rate_from, rate_to, max_gap }
}
