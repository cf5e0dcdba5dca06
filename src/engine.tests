import codec
import ./fixtures { labels_of }

test "a job that an older build refused for its label set is refused again when its log is run" {
  var farm = Farm.new()
  _ = apply(edit farm, :legacy_sign_in("ann", labels_of("linux"), Moment.epoch()))
  for i in 0..1_000 {
    _ = apply(edit farm, :legacy_enqueue(labels_of("run-{i}"), "make"))
  }

  expect apply(edit farm, :legacy_enqueue(labels_of("linux"), "make")) fails :full
  expect apply(edit farm, :legacy_enqueue(labels_of("run-7"), "make")) == :submitted(1_001)
}

test "each command is saved as the bytes that earlier builds wrote for it, and is read back" {
  gpu = labels_of("gpu")
  now = Moment.epoch() + 1ms
  allowance = Allowance { tries: 2, grace_seconds: 5 }
  attempt = Attempt { runner: "ann", presence: :left_at(now), id: 7, grace_seconds: 5 }
  samples: List<(Command, Text)> = [
    (:enqueue(gpu, "x", now), "c3bfb781f6096143677075417819e803"),
    (:enqueue_retry(gpu, "x", now, allowance), "c4ea2281f6096143677075417819e803823bb688e20205"),
    (:sign_in("ann", gpu, now, 9), "c4fd3243616e6e81f609614367707519e80309"),
    (:set_labels("ann", gpu), "c22c1343616e6e81f6096143677075"),
    (:offer("ann"), "c1040843616e6e"),
    (:acknowledge("ann", 7), "c2e50343616e6e07"),
    (:finish("ann", 7, :failed), "c3842d43616e6e07c0182f"),
    (:abandon("ann", 7), "c22b3443616e6e07"),
    (:cancel(7), "c1759a07"),
    (:abandon_as_admin(7), "c1cda007"),
    (:set_drained("ann", true), "c28f2643616e6e01"),
    (:forget("ann"), "c1401943616e6e"),
    (:leave("ann", 3, now), "c3b39443616e6e0319e803"),
    (:expire(attempt), "c1671884d85d196157c388e20743616e6ec1c21c19e80305"),
    (:check_disk, "c0ceda"),
    (:legacy_enqueue(gpu, "x"), "c2cef581f60961436770754178"),
    (:legacy_sign_in("ann", gpu, now), "c35b7543616e6e81f609614367707519e803"),
  ]

  for (command, saved) in samples {
    written = bytes.encode(command)
    expect codec.hex(written) == saved and bytes.try_decode<Command>(written) == command
  }
}
