// Starting the other cores takes about a millisecond, which only a lot of work is worth.
import cores

pub inline fn map_if_slow<T, R: Copy + Owned, E: Copy>(
  items: [T],
  is_slow: Bool,
  work: concurrent fn(T) -> R fails E,
) -> List<R> {
  if is_slow and items.size > 1 { cores.map(items, work) } else { items.map(work) }
}
