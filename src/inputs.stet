// The formats of the two files: the trays' counts, and the lab's tolerance table.
import ./gathering { Tray }
import ./lots { Count, Lot, max_seeds }
import ./percent
import ./sheet { Mistake, Record }
import ./tolerance { Row, Table }

pub fn parse_lots(text: Str) -> List<Lot> { gathering.gather(parse_trays(text)) }

fn parse_trays(text: Str) -> List<Tray> {
  sheet.records(text, ["lot", "tray", "sown", "sprouted"]).map(parse_tray)
}

fn parse_tray(record: Record) -> Tray {
  lot = record.text("lot")
  label = record.text("tray")
  sown = record.whole_number("sown", 1, max_seeds)
  sprouted = record.whole_number("sprouted", 0, sown)
  Tray { lot, label, count: Count { sown, sprouted }, line: record.line }
}

pub fn parse_table(text: Str) -> Table {
  records = sheet.records(text, ["trays", "seeds_per_tray", "rate_from", "rate_to", "max_gap"])
  var tolerances = Table()
  for record in records {
    row = parse_row(record)
    tolerances.add(row) catch overlap {
      fail record.mistake("its rates overlap those on line {records[overlap.earlier].line}")
    }
  }

  tolerances
}

fn parse_row(record: Record) -> Row {
  trays = record.whole_number("trays", 1, max_seeds)
  tray_size = record.whole_number("seeds_per_tray", 1, max_seeds)
  rate_from = record.whole_number("rate_from", 0, 100)
  rate_to = record.whole_number("rate_to", rate_from, 100)
  gap = record.text("max_gap")
  max_gap = percent.parse(gap)
    else fail record.mistake("max_gap must be from 0 to 100, with up to 2 decimals, not \"{gap}\"")
  Row { trays, tray_size, rate_from, rate_to, max_gap }
}
