// Masks the forms that a change replaces or removes, wherever they are: in the index's segments, or
// in the change's own spills.
import ./index_folder { IndexFolder }
import ./manifest { Listing, Manifest, adds_masks }
import ./on_cores
import ./parts { Part }
import ./segment { Segment, Wanted }

// It's worth looking for more ids than this on all cores.
const many_ids = 2000

// The segments are counted from 0, with the spills after those that are listed.
spec fn listings_of(listed: Manifest, spills: [Part]) -> [Listing] {
  listed.listings + spills.map(part => part.listing)
}

pub fn mask(folder: IndexFolder, edit listed: Manifest, edit spills: List<Part>, wanted: Wanted) {
  spec before = listings_of(old listed, old spills)

  // In each segment it masks what that same segment found, and nothing else.
  claim listed.listings.size == old listed.listings.size and spills.size == old spills.size
  claim if succeeds {
    every at, was in before {
      any Segment.find(asked, sought) returned found {
        asked.identity() == was.identity()
          and sought.ids == wanted.ids
          and adds_masks(was, listings_of(listed, spills)[at], found)
      }
    }
  }

  count = listed.listings.size
  all_found = on_cores.map_if_slow(
    List.filled_by(count + spills.size, at => Size(at)),
    wanted.ids.size > many_ids,
    at => if at < count {
      Part.open(folder, listed.listings[at]).segment.find(wanted)
    } else {
      spills[at - count].segment.find(wanted)
    },
  )

  prove every at, was in before {
    any Segment.find(asked, sought) returned found {
      asked.identity() == was.identity() and sought.ids == wanted.ids and found == all_found[at]
    }
  }

  for at, found in all_found {
    invariant every i, was in before {
      adds_masks(was, listings_of(listed, spills)[i], if i < at { all_found[i] } else { [] })
    }

    if at < count { listed.mask(at, found) } else { spills[at - count].mask(found) }
  }
}
