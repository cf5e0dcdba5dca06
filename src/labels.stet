// Labels say what a runner has, and what a job requires.
import bytes { Bytes }

const max_labels = 32
const max_label_size = 64

// A normalised list of labels, so two that mean the same are equal. Copies share the list, so an
// answer that names thousands of them takes little memory.
pub type Labels { pub readonly items: Frozen<List<Text>> }
  claim every i in 1..@items.size { @items[i - 1] < @items[i] }

pub Labels is Bytes

fn Labels.new(written: [Text]) -> Labels { Labels { items: Frozen.of(normalise(written)) } }

pub fn Labels.empty() -> Labels { Labels([]) }

// Reads a list such as "Linux, large disk". A blank text is a list with no labels.
pub fn Labels.parse(text: Str) -> Labels? {
  // No label that was written is lost, and none is made up.
  claim if result is some(labels) and not text.trim().is_empty() {
    (every part in text.parts(',') { labels.items.has(tidied(part)) })
      and every item in labels.items {
        any part in text.parts(',') { item == tidied(part) }
      }
  }

  claim if text.trim().is_empty() { result is some(labels) and labels.items.is_empty() }

  if text.trim().is_empty() { return Labels.empty() }

  // A line can have thousands of labels, and a connection has no room to hold them all at once.
  var distinct = List<Text>()
  for at, part in text.split(',') {
    invariant _rest.remaining() == text.parts(',')[at..]
    invariant every i in 0..at { distinct.has(tidied(text.parts(',')[i])) }
    invariant every item in distinct {
      tidied(item) == item and any written in text.parts(',') { item == tidied(written) }
    }

    label = part.trim().lower_ascii()
    if not is_label(label) { return none }
    distinct.push_unique(label)
    if distinct.size > max_labels { return none }
  }

  Labels(distinct)
}

pub fn Labels.text(self) -> Text { @items.join(",") }

pub spec fn Labels.includes(self, required: Labels) -> Bool {
  every label in required.items { @items.has(label) }
}

// Returns whether a runner with these labels can run a job that requires the others.
pub fn Labels.satisfies(self, required: Labels) -> Bool {
  claim result == @includes(required)

  // Both lists are sorted, so one pass over this one meets the required labels in their order.
  var found = 0
  for at, label in @items {
    invariant every i in 0..found { @items.has(required.items[i]) }
    invariant if found < required.items.size {
      every i in 0..at { @items[i] != required.items[found] }
    }

    if found < required.items.size and label == required.items[found] { found += 1 }
  }

  found == required.items.size
}

// The protocol ends a list with `|`. Only ASCII is allowed, so that lowercasing has one meaning.
fn is_label(label: Str) -> Bool {
  1 <= label.size <= max_label_size and label.bytes.all(byte => byte is ' '..='~' and byte != '|')
}

spec fn tidied(label: Str) -> Text { label.trim().lower_ascii() }

fn normalise(written: [Text]) -> List<Text> {
  claim result.strictly_sorted((a, b) => a < b)
  claim every label in written { result.has(tidied(label)) }
  claim every item in result {
    any label in written { item == tidied(label) }
  }

  var items = written.map(label => label.trim().lower_ascii())
  items.sort()
  items.dedup()
  items
}

spec fn have_same_members(a: [Text], b: [Text]) -> Bool {
  (every label in a { b.has(label) }) and (every label in b { a.has(label) })
}

pub proof fn normalising_is_idempotent(written: [Text]) {
  claim normalise(normalise(written)) == normalise(written)

  prove every label in written { tidied(tidied(label)) == tidied(label) }

  same_members_sorted(normalise(normalise(written)), normalise(written), (a, b) => a < b)
}

// So no test on Labels, such as `satisfies`, can depend on the order or repetition of what was
// written.
pub proof fn order_and_repetition_are_ignored(written: [Text], shuffled: [Text]) {
  require have_same_members(written, shuffled)
  claim Labels(written) == Labels(shuffled)

  same_members_sorted(normalise(written), normalise(shuffled), (a, b) => a < b)
}
