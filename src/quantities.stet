// Whole quantities. Parts lists multiply them, so every sum and product is checked.
import ./problem { Problem }

pub type Quantity = Int where it >= 0
pub type Positive = Int where it >= 1

pub fn plus(a: Quantity, b: Quantity) -> Quantity {
  claim if a + b <= Int.max_value() { succeeds and result == a + b } else { fails }

  a.checked_add(b) else fail Problem.too_large
}

pub fn times(a: Quantity, b: Quantity) -> Quantity {
  claim if a * b <= Int.max_value() { succeeds and result == a * b } else { fails }

  a.checked_mul(b) else fail Problem.too_large
}

// Returns how many units have to be ordered to get `wanted`.
pub fn in_whole_packs(wanted: Quantity, pack_size: Positive) -> Quantity {
  claim if succeeds {
    result % pack_size == 0 and wanted <= result < wanted + pack_size
  }

  claim if succeeds { result == whole_packs(wanted, pack_size) }

  times(wanted.ceil_div(pack_size), pack_size)
}

// The same, once the packs have had to cover units that were `removed` too. Those aren't counted.
pub fn in_packs_after(removed: Quantity, wanted: Quantity, pack_size: Positive) -> Quantity {
  claim if succeeds { result == packs_after(removed, wanted, pack_size) }

  in_whole_packs(plus(removed, wanted), pack_size) - removed
}

pub spec fn packs_after(removed: Int, wanted: Int, pack_size: Positive) -> Int {
  whole_packs(removed + wanted, pack_size) - removed
}

// The least multiple of the pack size that covers `wanted`.
pub spec fn whole_packs(wanted: Int, pack_size: Positive) -> Int {
  opaque

  claim result % pack_size == 0 and wanted <= result < wanted + pack_size
  claim pack_size != 1 or result == wanted

  (wanted + pack_size - 1).floor_div(pack_size) * pack_size
}

expect in_whole_packs(0, 100) == 0
expect in_whole_packs(100, 100) == 100
expect in_whole_packs(101, 100) == 200
expect in_whole_packs(Int.max_value(), 2) fails :too_large
expect [0, 200, 201].map(wanted => in_packs_after(800, Quantity(wanted), 1000)) == [200, 200, 1200]
expect plus(Int.max_value(), 1) fails :too_large
