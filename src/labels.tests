test "labels are trimmed, lowercased, sorted and freed of duplicates" {
  expect Labels.parse(" X64,linux ,\tLarge Disk,LINUX")?.text() == "large disk,linux,x64"
  expect Labels.parse(" ")?.text() == ""
}

test "a label that's blank, isn't printable ASCII or has a bar is refused" {
  expect Labels.parse(each("a,,b", "a,", "a, ,b", "a|b", "größe", "a\rb")) is none
}

test "the limits apply to the normalised list" {
  most = List.filled_by(32, i => "label-{i}").join(",")
  expect Labels.parse("{most},LABEL-0") is some(labels) and labels.items.size == 32
  expect Labels.parse("{most},one more") is none
  expect Labels.parse(" {"x".repeat(64)} ") is not none
  expect Labels.parse("x".repeat(65)) is none
}

test "normalising twice is the same as normalising once" (labels: List<Text>) {
  expect normalise(normalise(labels)) == normalise(labels)
}

test "a runner needs every required label, and may have more" {
  expect is_subset(["gpu", "linux"], ["gpu", "linux", "x64"])
  expect is_subset([], [])
  expect not is_subset(["gpu", "linux"], ["linux", "x64"])
  expect not is_subset(["gpu"], ["gpus"])
}

// With only three, two generated lists often overlap.
type Word = gpu | linux | x64

test "the subset test ignores order and repetition" (needs: List<Word>, has: List<Word>) {
  required = needs.map(word => Text(word.name))
  offered = has.map(word => Text(word.name))
  answer = is_subset(required, offered)
  expect is_subset(required.reversed() + required, offered.sorted() + offered) == answer
  expect is_subset(normalise(required), normalise(offered)) == answer
}
