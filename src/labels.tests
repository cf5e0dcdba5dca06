import ./fixtures { labels_of }

test "labels are trimmed, lowercased, sorted and freed of duplicates" {
  expect Labels.parse(" X64,linux ,\tLarge Disk,LINUX")?.text() == "large disk,linux,x64"
  expect Labels.parse(" ")?.text() == ""
}

test "a label that's blank, isn't printable ASCII or has a bar is refused" {
  expect Labels.parse(each("a,,b", "a,", "a, ,b", "a|b", "größe", "a\rb")) is none
}

test "the limits apply to the normalised list" {
  most = List.filled_by(32, i => "label-{i}").join(",")
  expect Labels.parse("{most},LABEL-0") is some(labels) and labels.items.size == 32
  expect Labels.parse("{most},one more") is none
  expect Labels.parse(" {"x".repeat(64)} ") is not none
  expect Labels.parse("x".repeat(65)) is none
}

test "normalising twice is the same as normalising once" (labels: List<Text>) {
  expect normalise(normalise(labels)) == normalise(labels)
}

test "a runner needs every required label, and may have more" {
  expect labels_of("gpu,linux,x64").satisfies(labels_of("gpu,x64"))
  expect labels_of("").satisfies(labels_of(""))
  expect not labels_of("linux,x64").satisfies(labels_of("gpu,linux"))
  expect not labels_of("gpus").satisfies(labels_of("gpu"))
}

// With only four, two generated lists often overlap.
type Word = x64 | gpu | ssd | linux

fn labels_from(words: [Word]) -> Labels { labels_of(words.map(word => word.name).join(",")) }

test "the subset test ignores order and repetition" (needs: List<Word>, has: List<Word>) {
  answer = needs.all(word => has.has(word))
  expect labels_from(has).satisfies(labels_from(needs)) == answer
  expect labels_from(has + has.reversed()).satisfies(labels_from(needs.reversed() + needs))
    == answer
}
