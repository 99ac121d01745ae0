import ./samples { wells_of }

test "each well reads back, in order" (wells: List<Unsurveyed>) {
  expect wells_of(of(wells)) == wells.sorted_by(well => (well.location is none, copy well.name))
}

test "a roster with more locations than names is refused" {
  var bytes = List<u8>()
  for numbers in [[1, 2].list(), [3, 4].list(), [0].list()] {
    columns.put(edit bytes, numbers, n => n)
  }

  put_count(edit bytes, 0)
  expect read(Source.loaded(bytes).whole()) fails Damaged {}
}
