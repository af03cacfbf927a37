// Sorts millions of items that are all equal, which should take time in proportion to their number.

import poset
import tasks

fn main() {
  items = List.filled(4_000_000, 0)

  // This is over ten times what it should take.
  tasks.isolated(limits: tasks.Limits { cpu: :total(10s) }, () => {
    _ = poset.sort(items, (_, _) => :equal)
  })
}
