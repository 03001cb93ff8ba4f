// What foragers bring home.

pub table Flower | title: Str {
  bramble        | "Bramble"
  clover         | "Clover"
  heather        | "Heather"
  linden         | "Linden"
  thistle        | "Thistle"
}

pub const max_sweetness = 9
pub const max_drops = 6

// How much honey one drop makes.
pub type Sweetness = Int where 1 <= it <= max_sweetness
pub type Drops = Int where 1 <= it <= max_drops

pub const sweetnesses: List<Sweetness> = List.filled_by(max_sweetness, at => Sweetness(at + 1))

// What one bee carries, or one cell holds.
pub data Load { flower: Flower, sweetness: Sweetness, drops: Drops }

pub fn Load.honey(self) -> Int { @drops * @sweetness }
