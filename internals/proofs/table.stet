// A value for each number. Only proofs use it, where a SpecMap's numbers would be limited to 64
// bits.

pub spec type Table<V: Exact> =
  | filled(V)
  | entry(Int, V, Table<V>)
  | entries(List<Int>, V, Table<V>)

pub spec fn Table.get(self, key: Int) -> V {
  match self {
    :filled(value) => value
    :entry(latest, value, rest) => if key == latest { value } else { rest.get(key) }
    :entries(keys, value, rest) => if keys.has(key) { value } else { rest.get(key) }
  }
}

pub spec fn Table.set(self, key: Int, value: V) -> Table<V> { :entry(key, value, self) }
pub spec fn Table.set_all(self, keys: [Int], value: V) -> Table<V> { :entries(keys, value, self) }
