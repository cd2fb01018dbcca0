// One kind of record, as one version has it.
//
// The changes since that version aren't replayed one at a time. Those that move a field need no
// work, since stored values have no names. The others add up to one Lens for each field.
import time { Date }
import ./lens { Erasure, Lens }
import ./shape { Shape }
import ./values { Contents }

pub data View { date: Date, shape: Shape, lenses: List<Lens> }

pub data WouldErase { path: Text, erasure: Erasure }

// `shape` is the kind's shape on that date, and `newest` is its shape today.
pub fn View.new(date: Date, take shape: Shape, newest: Shape) -> View {
  lenses = List.filled_by(shape.fields.size, at => Lens(shape.fields[at], newest.fields[at]))
  View { date, shape, lenses }
}

// Carries a stored record back to this version.
pub fn View.show(self, stored: Contents) -> Contents {
  List.filled_by(@lenses.size, position => @lenses[position].show(stored[position]))
}

pub fn View.sees_all(self, stored: Contents) -> Bool { @show(stored) == stored }

// Carries an edit forward from this version, and returns what to store.
pub fn View.merge(self, stored: Contents, sent: Contents) -> Contents {
  var merged = Contents()
  for position, lens in @lenses {
    values = lens.merge(stored[position], sent[position]) catch erasure {
      fail WouldErase { path: @shape.fields[position].path, erasure }
    }

    merged.push(values)
  }

  merged
}
