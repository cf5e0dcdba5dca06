import ./fixtures { labels_of }

// The jobs get the ids 1, 2, 3 and so on.
fn line_of(requirements: [Str]) -> Line {
  var line = Line.new()
  for index, text in requirements {
    line.add(Job { id: index + 1, labels: labels_of(text), payload: "make" })
  }

  line
}

test "the oldest job is found across all the queues that a runner can serve" {
  line = line_of(["gpu,linux", "mac", "linux", "", "linux"])
  expect line.oldest_for(labels_of("gpu,linux,x64")) == 1
  expect line.oldest_for(labels_of("linux,x64")) == 3
  expect line.oldest_for(labels_of("gpu")) == 4
  expect line_of(["linux"]).oldest_for(labels_of("")) is none
}

test "a job that comes back is behind the older jobs and ahead of the newer ones" {
  var line = line_of(["linux", "linux", "linux"])
  first = line.remove(1) else panic("no job 1")
  second = line.remove(2) else panic("no job 2")
  line.add(first)
  line.add(second)
  for id in 1..=3 {
    expect line.oldest_for(labels_of("linux")) == id
    _ = line.remove(id)
  }

  expect line.queue_count() == 0
}
