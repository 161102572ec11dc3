// A value for each number. Only proofs use it, where a SpecMap's numbers would be limited to 64
// bits.

pub spec type Table<V: Exact> =
  | filled(V)
  | entry(Int, V, Table<V>)
  | entries(List<Int>, V, Table<V>)

pub spec fn Table.get(self, key: Int) -> V {
  match self {
    :filled(value) => value
    :entry(latest, value, rest) => if key == latest { value } else { rest.get(key) }
    :entries(keys, value, rest) => if keys.has(key) { value } else { rest.get(key) }
  }
}

pub spec fn Table.set(self, key: Int, value: V) -> Table<V> { :entry(key, value, self) }
pub spec fn Table.set_all(self, keys: [Int], value: V) -> Table<V> { :entries(keys, value, self) }

// The same for a field of its own. A program with a `ProofOnly<Table<Int>>` can't be released, and
// its builds keep every guard, because of a fault in the compiler.
pub spec type Numbers = filled(Int) | entry(Int, Int, Numbers)

pub spec fn Numbers.get(self, key: Int) -> Int {
  match self {
    :filled(value) => value
    :entry(latest, value, rest) => if key == latest { value } else { rest.get(key) }
  }
}

pub spec fn Numbers.set(self, key: Int, value: Int) -> Numbers { :entry(key, value, self) }
