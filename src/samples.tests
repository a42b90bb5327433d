// Helpers that the tests of several modules share.
import ./labels { Labels }

pub const sample_labels: [u8] = embed "../examples/labels.txt"

// Returns the example's labels, with any lines added.
pub fn labels_with(more: Str = "") -> Labels {
  labels.parse(sample_labels.utf8_lossy() + more) catch e {
    panic("the labels are valid: {e.message}")
  }
}
