// A number for each number, which is 0 until it's set. Only proofs use it, where a SpecMap's values
// would be limited to 64 bits.

pub spec type Table = zeros | entry(Int, Int, Table)

pub spec fn Table.get(self, key: Int) -> Int {
  match self {
    :zeros => 0
    :entry(latest, value, rest) => if key == latest { value } else { rest.get(key) }
  }
}

pub spec fn Table.set(self, key: Int, value: Int) -> Table { :entry(key, value, self) }
