// A walk of a table, with a claim that says exactly which list it gives. That lets a proof tell
// that two walks agree.
import server/store { Prefix, SavedKey, Table }

pub spec fn entries_under<K: SavedKey, V: Copy + Owned, By: store.Indexes<K, V>>(
  rows: Table<K, V, store.InMemory, By>,
  prefix: Prefix<K>,
) -> List<(K, V)> {
  rows.entries().filter(((key, _)) => prefix.covers(key))
}

pub fn rows_under<K: SavedKey, V: Copy + Owned, By: store.Indexes<K, V>>(
  rows: Table<K, V, store.InMemory, By>,
  prefix: Prefix<K>,
) -> List<(K, V)> {
  claim identical(result, entries_under(rows, prefix))

  found = rows.all().under(prefix).to_list()
  spec wanted = entries_under(rows, prefix)
  prove every j in 0..found.size {
    every i in 0..j { found[i].0 < found[j].0 }
  }

  prove every j in 0..wanted.size {
    every i in 0..j { wanted[i].0 < wanted[j].0 }
  }

  prove every row in found {
    any other in wanted { identical(row, other) }
  }

  prove every row in wanted {
    any other in found { identical(row, other) }
  }

  proof same_members_sorted(found, wanted, (a, b) => a.0 < b.0)
  found
}
