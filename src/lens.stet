// What one version sees of one field's stored values, and how its edits are merged back into them.
import ./values { Value }

// A version from before a field became a list sees only the first item.
pub data Lens { is_list: Bool }

// Why an edit can't be made without erasing what its version doesn't see.
pub table Erasure     | message: Literal {
  clears_hidden_items | "can't be cleared, since it has more values than your version shows"
}

pub fn Lens.show(self, stored: [Value]) -> List<Value> { @visible(stored) }

// Returns what to store when a client sends `sent` in place of `show(stored)`.
pub fn Lens.merge(self, stored: [Value], sent: [Value]) -> List<Value> {
  hidden = stored[@visible(stored).size..]
  if sent.is_empty() and not hidden.is_empty() { fail Erasure.clears_hidden_items }
  sent + hidden
}

fn Lens.visible(self, stored: [Value]) -> [Value] {
  if @is_list { stored } else { stored.first_items(1) }
}
