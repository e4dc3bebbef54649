// A walk of a table, with a claim that says exactly which list it gives. That lets a proof tell
// that two walks agree.
import server/store { Prefix, SavedKey, Table }

pub spec fn entries_under<K: SavedKey, V: Copy + Owned, By: store.Indexes<K, V>>(
  rows: Table<K, V, store.InMemory, By>,
  prefix: Prefix<K>,
) -> List<(K, V)> {
  rows.entries().filter(((key, _)) => prefix.covers(key))
}

pub fn rows_under<K: SavedKey, V: Copy + Owned, By: store.Indexes<K, V>>(
  rows: Table<K, V, store.InMemory, By>,
  prefix: Prefix<K>,
) -> List<(K, V)> {
  claim identical(result, entries_under(rows, prefix))

  found = rows.all().under(prefix).to_list()
  spec wanted = entries_under(rows, prefix)
  prove every j in 0..found.size {
    every i in 0..j { found[i].0 < found[j].0 }
  }

  prove every j in 0..wanted.size {
    every i in 0..j { wanted[i].0 < wanted[j].0 }
  }

  prove every row in found {
    any other in wanted { identical(row, other) }
  }

  prove every row in wanted {
    any other in found { identical(row, other) }
  }

  proof same_members_sorted(found, wanted, (a, b) => a.0 < b.0)
  found
}

// Whether two tables have the same rows under this prefix, whatever else they have.
pub spec fn agree_under<K: SavedKey, V: Copy + Owned, By: store.Indexes<K, V>>(
  one: Table<K, V, store.InMemory, By>,
  other: Table<K, V, store.InMemory, By>,
  prefix: Prefix<K>,
) -> Bool {
  every key: K {
    if prefix.covers(key) { identical(one.row(key), other.row(key)) }
  }
}

pub proof fn walks_agree<K: SavedKey, V: Copy + Owned, By: store.Indexes<K, V>>(
  one: Table<K, V, store.InMemory, By>,
  other: Table<K, V, store.InMemory, By>,
  prefix: Prefix<K>,
) {
  require agree_under(one, other, prefix)
  claim identical(entries_under(one, prefix), entries_under(other, prefix))

  (ones, others) = (entries_under(one, prefix), entries_under(other, prefix))
  prove every j in 0..ones.size {
    every i in 0..j { ones[i].0 < ones[j].0 }
  }

  prove every j in 0..others.size {
    every i in 0..j { others[i].0 < others[j].0 }
  }

  prove every row in ones {
    any twin in others { identical(row, twin) }
  }

  prove every row in others {
    any twin in ones { identical(row, twin) }
  }

  same_members_sorted(ones, others, (a, b) => a.0 < b.0)
}
