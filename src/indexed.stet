// What the proofs about narrowing and masking take as given: that a segment's files tell the truth
// about one of its documents. Each of these is about the answers that the segment has given so far.
// src/segment.tests checks the same of real segments.
import ./places { Entries, Found, ListPlace, Span }
import ./positions { decoding }
import ./scopes { Scope }
import ./sealed_file { Identity }
import ./segment { Segment }
import ./trigrams { Range, Trigram, is_within, trigram_at }

// `start` is the position of the text's first byte.
pub spec data Document { ordinal: Size, id: List<u8>, start: Size, text: List<u8> }

pub spec fn is_indexed(sealed: Segment, document: Document) -> Bool {
  is_in_dictionary(sealed, document)
    and is_in_lists(sealed, document)
    and is_in_spans(sealed, document)
}

// Each lookup gave lists in its ranges, and one for each such trigram of the document.
pub spec fn is_in_dictionary(sealed: Segment, document: Document) -> Bool {
  every Segment.look_up(asked, pieces) returned found {
    if identical(asked, sealed) {
      every i in 0..min(pieces.size, found.size) { covers(found[i], pieces[i], document.text) }
    }
  }
}

pub spec fn covers(entries: Entries, ranges: [Range], text: [u8]) -> Bool {
  (every list in entries.lists { is_within(ranges, list.trigram) })
    and every offset in 0..text.size {
      if is_within(ranges, trigram_at(text, offset)) { has_list(entries, trigram_at(text, offset)) }
    }
}

pub spec fn has_list(entries: Entries, trigram: Trigram) -> Bool {
  any list in entries.lists { list.trigram == trigram }
}

// Each list that was read, and wasn't refused, has every position of its trigram in the document.
pub spec fn is_in_lists(sealed: Segment, document: Document) -> Bool {
  every Segment.read_list(asked, list) returned read {
    if identical(asked, sealed) and decoding(read.0, [], read.1) is some(found) {
      has_each(found, list.trigram, document)
    }
  }
}

pub spec fn has_each(found: [Size], trigram: Trigram, document: Document) -> Bool {
  every offset in 0..document.text.size {
    if trigram_at(document.text, offset) == trigram { has(found, document.start + offset) }
  }
}

pub spec fn has(found: [Size], wanted: Int) -> Bool {
  any position in found { position == wanted }
}

// The document is among all the spans, and among those that own one of its positions.
pub spec fn is_in_spans(sealed: Segment, document: Document) -> Bool {
  (every Segment.all_spans(asked, _) returned spans {
    if identical(asked, sealed) { reaches(spans, document.ordinal) }
  })
    and every Segment.owners(asked, sought, _) returned spans {
      if identical(asked, sealed) and any position in sought {
        document.start <= position < document.start + document.text.size
      } {
        reaches(spans, document.ordinal)
      }
    }
}

// A search in this scope has to find the document. Only one that leaves some out relies on the
// order.
pub spec fn is_wanted(sealed: Segment, scope: Scope, document: Document) -> Bool {
  scope.is_everything() or (scope.takes_in(document.id) and is_in_order(sealed, document))
}

// The ids that were read are on the right side of the document's, and the spans came in order.
pub spec fn is_in_order(sealed: Segment, document: Document) -> Bool {
  document.ordinal < sealed.document_count
    and (every Segment.id_at(asked, ordinal) returned id {
      if identical(asked, sealed) { is_placed(id, ordinal, document) }
    })
    and (every Segment.first_id(asked, span) returned id {
      if identical(asked, sealed) { is_placed(id, span.first, document) }
    })
    and (every Segment.all_spans(asked, _) returned spans {
      if identical(asked, sealed) { are_in_order(spans) }
    })
    and every Segment.owners(asked, _, _) returned spans {
      if identical(asked, sealed) { are_in_order(spans) }
    }
}

pub spec fn is_placed(id: [u8], ordinal: Size, document: Document) -> Bool {
  (ordinal > document.ordinal or id <= document.id[..])
    and (ordinal < document.ordinal or id >= document.id[..])
}

pub spec fn are_in_order(spans: [Span]) -> Bool {
  every j in 0..spans.size {
    every i in 0..j { spans[i].first < spans[i].end <= spans[j].first }
  }
}

pub spec fn reaches(spans: [Span], ordinal: Size) -> Bool {
  any span in spans { span.first <= ordinal < span.end }
}

// `found` has every position of these lists' trigrams in the document.
pub spec fn has_all(found: [Size], lists: [ListPlace], document: Document) -> Bool {
  every list in lists { has_each(found, list.trigram, document) }
}

// Each time that the segment was asked for this id, it gave this document.
pub spec fn is_found(identity: Identity, id: [u8], ordinal: Size) -> Bool {
  every Segment.find(asked, wanted) returned all_found {
    if asked.identity() == identity and wanted.ids.any(other => other == id) {
      is_among(all_found, ordinal)
    }
  }
}

pub spec fn is_among(all_found: [Found], ordinal: Size) -> Bool {
  any found in all_found { found.span.first == ordinal }
}
