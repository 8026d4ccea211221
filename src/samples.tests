// Helpers that several modules' tests share.
import ./lots { Count, Lot, Seeds }

// Returns a lot whose trays all have `size` seeds.
pub fn lot_of(size: Seeds, sprouted: [Int]) -> Lot {
  var lot = Lot("A", Count { sown: size, sprouted: sprouted[0] })
  for each_count in sprouted[1..] { lot.add(Count { sown: size, sprouted: each_count }) }
  lot
}
