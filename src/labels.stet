// Labels say what a runner has, and what a job requires.
import bytes { Bytes }

const max_labels = 32
const max_label_size = 64

// A normalised list of labels, so two that mean the same are equal.
pub type Labels { pub readonly items: List<Text> }

pub Labels is Bytes

// Reads a list such as "Linux, large disk". A blank text is a list with no labels.
pub fn Labels.parse(text: Str) -> Labels? {
  if text.trim().is_empty() { return Labels { items: [] } }
  items = normalise(text.split(',').map(label => Text(label)))
  if items.size <= max_labels and items.all(label => is_label(label)) {
    Labels { items }
  } else {
    none
  }
}

pub fn Labels.text(self) -> Text { @items.join(",") }

// Returns whether a runner with these labels can run a job that requires the others.
pub fn Labels.satisfies(self, required: Labels) -> Bool {
  // Both lists are sorted, so one pass over this one meets the required labels in their order.
  var found = 0
  for label in @items {
    if found < required.items.size and label == required.items[found] { found += 1 }
  }

  found == required.items.size
}

// The protocol ends a list with `|`. Only ASCII is allowed, so that lowercasing has one meaning.
fn is_label(label: Str) -> Bool {
  1 <= label.size <= max_label_size and label.bytes.all(byte => byte is ' '..='~' and byte != '|')
}

pub fn normalise(labels: [Text]) -> List<Text> {
  var items = labels.map(label => label.trim().lower_ascii())
  items.sort()
  items.dedup()
  items
}
