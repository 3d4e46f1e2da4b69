// Why pairing neighbors finds every visit.
part of care

spec fn goes_before(note: Note, other: Note) -> Bool {
  note.at < other.at
    or (note.at == other.at and note.action is :pickup and other.action is :drop_off)
}

spec fn is_strictly_sorted(notes: [Note]) -> Bool {
  every later in 0..notes.size {
    every earlier in 0..later { goes_before(notes[earlier], notes[later]) }
  }
}

spec fn is_beside_other_end(in_order: [Note], at: Int, notes: [Note]) -> Bool {
  (0 <= at < in_order.size - 1 and is_visit(in_order[at], in_order[at + 1], notes))
    or (0 < at < in_order.size and is_visit(in_order[at - 1], in_order[at], notes))
}

// Sorting brings the two ends of a visit together, so it's enough to look at neighbors.
proof fn ends_are_neighbors(in_order: [Note], at: Int, notes: [Note]) {
  require is_permutation(in_order, notes), is_strictly_sorted(in_order), 0 <= at < in_order.size
  claim if has_other_end(in_order[at], notes) { is_beside_other_end(in_order, at, notes) }

  prove every other in notes { in_order.has(other) }
  prove every other in in_order { notes.has(other) }
  prove every other in 0..in_order.size {
    if is_visit(in_order[at], in_order[other], notes) { other == at + 1 }
  }

  prove every other in 0..in_order.size {
    if is_visit(in_order[other], in_order[at], notes) { other == at - 1 }
  }
}
