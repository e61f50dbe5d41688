// The ordinals of a segment's documents that have been edited or removed.
import bitset { BitSet }

pub data Masks { ordinals: BitSet = BitSet.new() }

// Every command reads the manifest, and most segments have few masks, so those are saved as a list.
pub type SavedMasks = few(List<u32>) | many(BitSet)

pub Masks is StandIn {
  fn stand_in(self) -> SavedMasks {
    last = @ordinals.last() else 0
    if last > u32.max_value() or @ordinals.count() > last / 32 { return :many(@ordinals) }
    :few(@ordinals.list().map(ordinal => u32(ordinal)))
  }

  fn from_stand_in(take saved: SavedMasks) -> Masks? {
    match take saved {
      :many(ordinals) => Masks { ordinals }
      :few(few) => {
        var ordinals = BitSet.new()
        for ordinal in reverse few { ordinals.add(ordinal) }  // The last sets its size at once.
        Masks { ordinals }
      }
    }
  }
}

test "masks read back in either form" (numbers: List<u16>, is_dense: Bool) {
  masks = Masks { ordinals: BitSet.of(numbers.map(n => Size(if is_dense { n % 64 } else { n }))) }
  expect Masks.from_stand_in(masks.stand_in())?.ordinals.list() == masks.ordinals.list()
}
