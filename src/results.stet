// Prints what a search finds. The cores that read the documents also make their lines of output.
import cores
import ./output { Output }
import ./piles { Item, Pile }
import ./queries { Query }
import ./rendering { Renderer, Style }
import ./result_page { Page, PageSize }
import ./scopes { Scope }
import ./snapshot { Snapshot }

// A search of this cost is likely to print so much that whatever reads it needs a core of its own.
const crowded_cost = 200 << 20

// Returns whether any document matched.
pub fn print(index: Snapshot, query: Query, scope: Scope, style: Style, size: PageSize) -> Bool {
  // No document from outside the scope is made into output, whatever narrowing keeps.
  claim before Renderer.render(_, stored, _) {
    scope.is_everything() or scope.takes_in(stored.id())
  }

  var narrowed = index.narrow(query, scope)
  if narrowed.cost() > crowded_cost { cores.at_most(max(cores.count() - 1, 2)) }

  (renderer, is_everything) = (Renderer.new(query, style), scope.is_everything())
  var printer = narrowed.advance(
    index.parts,
    Int.max_value(),
    Printer { page: Page.new(size) },
    (stored, edit pile) => {
      if renderer.is_blank(stored) and not size.takes_blanks() { return }

      // Narrowing may keep some documents from outside the scope, if they're next to ones in it.
      if is_everything or scope.has(stored.id()) { renderer.render(stored, edit pile) }
    },
    (edit so_far, pile, items) => so_far.print(renderer, pile, items),
  ) catch PageIsFull(_) {
    return true
  }

  printer.output.flush()
  printer.page.documents > 0
}

type Printer { page: Page, output: Output = Output.new() }

// Stops a search once it has printed all that it may.
type PageIsFull {}

// Prints as many of the items as go on the page.
inline fn Printer.print(edit self, renderer: Renderer, pile: Pile, items: [Item]) {
  count = @page.admit_first(items.size, at => renderer.line_count_of(pile, items[at]))
  renderer.print(pile, items[..count], edit @output)
  if @page.is_full {
    @output.flush()
    fail PageIsFull {}
  }
}
