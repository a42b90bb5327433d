// Helpers that the tests of several modules share.
import ./labels { Labels }
import ./lines { Line }

pub const sample_labels: [u8] = embed "../examples/labels.txt"

// Returns the example's labels, with any lines added.
pub fn labels_with(more: Str = "") -> Labels {
  labels.parse(sample_labels.utf8_lossy() + more) catch e {
    panic("the labels are valid: {e.message}")
  }
}

pub fn texts_of(text: Str) -> List<Text> { text.lines().map(line => Text(line)) }

pub fn lines_of(text: Str) -> List<Line> { lines.read_all(texts_of(text), labels_with()) }
