import ./fixtures { labels_of }

test "a job that an older build refused for its label set is refused again when its log is run" {
  var farm = Farm.new()
  _ = apply(edit farm, :join("ann", labels_of("linux"), Moment.epoch()))
  for i in 0..1_000 { _ = apply(edit farm, :submit(labels_of("run-{i}"), "make")) }
  expect apply(edit farm, :submit(labels_of("linux"), "make")) fails :full
  expect apply(edit farm, :submit(labels_of("run-7"), "make")) == :submitted(1_001)
}
