// The fish in one pen, by group.
//
// Nobody can tell mixed fish apart, so a move or a death takes from every group in proportion. The
// head count is whole fish, and each group's part of it is kept in millionths of a fish.

pub const parts_per_fish = 1_000_000

// This is far beyond any farm, and keeps a count in millionths inside an Int.
pub const max_fish = 1_000_000_000_000

pub type Count = Int where 0 <= it <= max_fish

// One group's fish in a pen, and their mean weight. Repeated moves can thin a lot to 0 parts. It's
// kept even then, since a real fish may be there.
pub data Lot { group: Text, parts: Int, grams: F64 } where parts >= 0

pub fn Lot.kilograms(self) -> F64 { F64(@parts) / F64(parts_per_fish) * @grams / 1000.0 }

pub type Stock { pub readonly fish: Count, pub readonly lots: List<Lot> }
  claim @lots.sum(lot => lot.parts) == @fish * parts_per_fish

pub fn Stock.empty() -> Stock { Stock { fish: 0, lots: [] } }

pub fn Stock.of(group: Str, fish: Count, grams: F64) -> Stock {
  Stock { fish, lots: [Lot { group, parts: fish * parts_per_fish, grams }] }
}

pub spec fn parts_of(lots: [Lot], group: Str) -> Int {
  lots.sum(lot => if lot.group == group { lot.parts } else { 0 })
}

pub spec fn has_group(lots: [Lot], group: Str) -> Bool {
  any lot in lots { lot.group == group }
}

pub fn Stock.kilograms(self) -> F64 { @lots.sum(lot => lot.kilograms()) }

pub fn mean_grams(kilograms: F64, fish: Count) -> F64 { kilograms / F64(fish) * 1000.0 }

// Takes out `count` fish, from every group in proportion, and returns them.
pub fn Stock.split_off(edit self, count: Count) -> Stock {
  require 1 <= count <= @fish
  claim result.fish == count and @fish == old @fish - count
  claim every group: Text {
    parts_of(@lots, group) + parts_of(result.lots, group) == parts_of(old @lots, group)
  }

  claim every lot in old @lots { has_group(result.lots, lot.group) }
  claim if @fish > 0 {
    every lot in old @lots { has_group(@lots, lot.group) }
  }

  claim every lot in result.lots { has_group(old @lots, lot.group) }
  claim every lot in @lots { has_group(old @lots, lot.group) }

  var taken = List<Lot>(), kept = List<Lot>()

  // Each lot gives its share of what's still wanted, so the last one makes up for the rounding.
  var wanted = count * parts_per_fish, available = @fish * parts_per_fish
  for at, lot in @lots {
    invariant 0 <= wanted <= available and available == @lots[at..].sum(each => each.parts)
    invariant taken.sum(each => each.parts) + wanted == count * parts_per_fish
    invariant kept.sum(each => each.parts) + available - wanted == (@fish - count) * parts_per_fish
    invariant every group: Text {
      parts_of(kept, group) + parts_of(taken, group) == parts_of(@lots[..at], group)
    }

    parts = share(lot.parts, wanted, available)
    taken.push(Lot { ..lot, parts })
    kept.push(Lot { ..lot, parts: lot.parts - parts })
    wanted -= parts
    available -= lot.parts
  }

  self = if count == @fish { Stock.empty() } else { Stock { fish: @fish - count, lots: kept } }
  Stock { fish: count, lots: taken }
}

// Returns how many of a lot's `parts` go, when `wanted` are taken out of `available`.
fn share(parts: Int, wanted: Int, available: Int) -> Int {
  require 0 <= parts <= available, 0 <= wanted <= available
  claim 0 <= result <= min(parts, wanted) and wanted - result <= available - parts
  claim if available > 0 {
    result * available <= parts * wanted < (result + 1) * available
  }

  if available == 0 { return 0 }
  parts.mul_div(wanted, available, :floor) else never
}

pub fn Stock.mix_in(edit self, arrivals: Stock) {
  require @fish + arrivals.fish <= max_fish
  claim @fish == old @fish + arrivals.fish
  claim every group: Text {
    parts_of(@lots, group) == parts_of(old @lots, group) + parts_of(arrivals.lots, group)
  }

  claim every group: Text {
    has_group(@lots, group) == (has_group(old @lots, group) or has_group(arrivals.lots, group))
  }

  for lot in arrivals.lots { add_lot(edit @lots, lot) }
  @fish += arrivals.fish
}

// Fish that rejoin their own group take on its mean weight, which leaves the biomass unchanged.
fn add_lot(edit lots: List<Lot>, arrival: Lot) {
  claim lots.sum(lot => lot.parts) == (old lots).sum(lot => lot.parts) + arrival.parts
  claim every group: Text {
    parts_of(lots, group)
      == parts_of(old lots, group) + (if arrival.group == group { arrival.parts } else { 0 })
  }

  claim every group: Text {
    has_group(lots, group) == (has_group(old lots, group) or arrival.group == group)
  }

  at = lots.find_where(lot => lot.group == arrival.group) else {
    lots.push(arrival)
    return
  }

  if arrival.parts == 0 { return }
  edit lot = lots[at]
  lot.parts += arrival.parts
  lot.grams += (arrival.grams - lot.grams) * (F64(arrival.parts) / F64(lot.parts))
}

// Gives each lot the weight that `grown` returns for its present one.
pub fn Stock.grow(edit self, grown: fn(F64) -> F64) {
  claim @fish == old @fish
  claim every group: Text { has_group(@lots, group) == has_group(old @lots, group) }

  @lots = @lots.map(lot => Lot { ..lot, grams: grown(lot.grams) })
}
