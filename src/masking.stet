// The ordinals of a segment's documents that have been edited or removed.
import bitset { BitSet }

pub data Masks { ordinals: BitSet = BitSet.new() }

// Every command reads the manifest, and most segments have few masks, so those are saved as a list.
pub type SavedMasks = few(List<u32>) | many(BitSet)

spec fn has(saved: SavedMasks, ordinal: Size) -> Bool {
  match saved {
    :few(few) => any other in few { other == ordinal }
    :many(ordinals) => ordinals.has(ordinal)
  }
}

spec fn are_same(a: Masks, b: Masks) -> Bool {
  every ordinal: Size { a.ordinals.has(ordinal) == b.ordinals.has(ordinal) }
}

// Masks come back the same from either form. Writing that form as bytes is only tested.
pub proof fn reads_back(masks: Masks) {
  claim Masks.from_stand_in(masks.stand_in()) is some(read) and are_same(read, masks)
}

pub Masks is StandIn {
  fn stand_in(self) -> SavedMasks {
    claim every ordinal: Size { has(result, ordinal) == @ordinals.has(ordinal) }

    last = @ordinals.last() else 0
    if last > u32.max_value() or @ordinals.count() > last / 32 { return :many(@ordinals) }
    :few(@ordinals.list().map(ordinal => u32(ordinal)))
  }

  fn from_stand_in(take saved: SavedMasks) -> Masks? {
    claim result is some(masks)
      and every ordinal: Size { masks.ordinals.has(ordinal) == has(saved, ordinal) }

    match take saved {
      :many(ordinals) => Masks { ordinals }
      :few(few) => {
        var ordinals = BitSet.new()
        for ordinal in reverse few { ordinals.add(ordinal) }  // The last sets its size at once.
        Masks { ordinals }
      }
    }
  }
}

test "masks read back in either form" (numbers: List<u16>, is_dense: Bool) {
  masks = Masks { ordinals: BitSet.of(numbers.map(n => Size(if is_dense { n % 64 } else { n }))) }
  expect Masks.from_stand_in(masks.stand_in())?.ordinals.list() == masks.ordinals.list()
}
