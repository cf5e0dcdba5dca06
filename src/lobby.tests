import ./fixtures { labels_of }

fn queue(labels: Str, size: Size) -> QueueSize { QueueSize { required: labels_of(labels), size } }

fn Room.size_of(self, labels: Str) -> Size? {
  key = try @queues.get(labels_of(labels))
  @sizes.get(key) else 0
}

// Otherwise its waiting runners would ask the farm for a job every millisecond.
test "a queue that has emptied is known to be empty" {
  var room = Room.new()
  room.update_queues([queue("linux", 2), queue("mac", 1)])
  room.update_queues([queue("mac", 3)])
  expect room.size_of("linux") == 0 and room.size_of("mac") == 3
}

test "too many empty queues are forgotten, and one that has jobs is kept" {
  var room = Room.new()
  room.update_queues(List.filled_by(258, i => queue("host-{i}", 1)))
  room.update_queues([queue("host-7", 1)])
  expect room.queues.size == 1 and room.size_of("host-7") == 1
}
