import ./samples { wells_of }

test "each well reads back, in order" (wells: List<Unsurveyed>) {
  expect wells_of(of(wells)) == wells.sorted_by(well => (well.location is none, copy well.name))
}
