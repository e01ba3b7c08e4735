// Marks are a set of positions, held as a Bool for each position in the list.

// For each position below size, whether it's one of these.
pub fn marks(positions: [Size], size: Size) -> List<Bool> {
  proved require every at in positions { at < size }
  claim result.size == size and every at in 0..size { result[at] == positions.has(at) }

  var is_marked = List.filled(size, false)
  mark(edit is_marked, positions)
  is_marked
}

pub fn mark(edit is_marked: List<Bool>, positions: [Size]) {
  proved require every at in positions { at < is_marked.size }
  claim is_marked.size == old is_marked.size
  claim every at in 0..is_marked.size {
    is_marked[at] == ((old is_marked)[at] or positions.has(at))
  }

  for at in positions { is_marked[at] = true }
}

pub fn unmark(edit is_marked: List<Bool>, positions: [Size]) {
  proved require every at in positions { at < is_marked.size }
  claim is_marked.size == old is_marked.size
  claim every at in 0..is_marked.size {
    is_marked[at] == ((old is_marked)[at] and not positions.has(at))
  }

  claim if any at in positions { (old is_marked)[at] } {
    is_marked.count(is_so => is_so) < (old is_marked).count(is_so => is_so)
  }

  for at in positions { is_marked[at] = false }
}
