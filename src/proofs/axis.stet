// Why an axis's indexes give each of its values in turn.
part of axis

spec fn end_index(piece: Piece) -> Int { piece.first_index + piece.pattern.size }

// The pieces share out the indexes up to the count, and a later piece has higher values.
spec fn are_in_order(pieces: [Piece], count: Int) -> Bool {
  opaque

  count == (if pieces.is_empty() { 0 } else { end_index(pieces[pieces.size - 1]) })
    and (every i, piece in pieces {
      piece.pattern.size >= 1
        and piece.first_index >= 0
        and piece.first_index == if i == 0 { 0 } else { end_index(pieces[i - 1]) }
    })
    and every j, later in pieces {
      end_index(later) <= count and every i in 0..j {
        end_index(pieces[i]) <= later.first_index and pieces[i].pattern.end < later.pattern.start
      }
    }
}

spec fn in_pieces(pieces: [Piece], value: Int) -> Bool {
  any piece in pieces { piece.pattern.has(value) }
}

// Which piece has an index.
spec fn Axis.place_of(self, index: Int) -> Int {
  require 0 <= index < @count
  claim 0 <= result < @pieces.size
  claim @pieces[result].first_index <= index < end_index(@pieces[result])

  @pieces.find_where(piece => index < end_index(piece)) else 0
}

pub spec fn Axis.value_at(self, index: Int) -> Int {
  opaque

  if not (0 <= index < @count) { return 0 }
  piece = @pieces[@place_of(index)]
  piece.pattern.value_at(index - piece.first_index)
}

pub spec fn Axis.index_of(self, value: Int) -> Int {
  piece = @pieces.first_where(piece => piece.pattern.has(value)) else return 0
  piece.first_index + piece.pattern.index_of(value)
}

pub proof fn rises(axis: Axis, i: Int, j: Int) {
  require 0 <= i < j < axis.size()
  claim axis.value_at(i) < axis.value_at(j)

  // Values in different pieces need no step, since the pieces don't overlap.
  spec piece = axis.pieces[axis.place_of(i)]
  if axis.place_of(i) == axis.place_of(j) {
    values_rise(piece.pattern, i - piece.first_index, j - piece.first_index)
  }
}

pub proof fn gives_only_its_values(axis: Axis, index: Int) {
  require 0 <= index < axis.size()
  claim axis.has(axis.value_at(index))

  spec piece = axis.pieces[axis.place_of(index)]
  has_own_values(piece.pattern, index - piece.first_index)
}

pub proof fn gives_every_value(axis: Axis, value: Int) {
  require axis.has(value)

  spec index = axis.index_of(value)
  claim 0 <= index < axis.size() and axis.value_at(index) == value

  if axis.pieces.find_where(piece => piece.pattern.has(value)) is some(place) {
    numbers_every_value(axis.pieces[place].pattern, value)
  }
}

// Only the values matter, and not how they were written as ranges, or in what order.
pub proof fn same_values_same_places(a: Axis, b: Axis) {
  require every value: Int { a.has(value) == b.has(value) }
  claim a.size() == b.size()
  claim every index in 0..a.size() { a.value_at(index) == b.value_at(index) }

  is_never_ahead(a, b, a.size() - 1)
  is_never_ahead(b, a, b.size() - 1)
  prove every index in 0..a.size() { a.value_at(index) == b.value_at(index) } by {
    is_never_ahead(a, b, index)
    is_never_ahead(b, a, index)
  }
}

// An axis that has all of another's values is no further up at any index.
proof fn is_never_ahead(some_values: Axis, more: Axis, index: Int) {
  require every value: Int {
    if some_values.has(value) { more.has(value) }
  }

  require 0 <= index < some_values.size()
  claim index < more.size() and more.value_at(index) <= some_values.value_at(index)
  decreases index

  spec value = some_values.value_at(index)
  gives_every_value(more, value)
  spec found = more.index_of(value)
  if index > 0 {
    is_never_ahead(some_values, more, index - 1)
    rises(some_values, index - 1, index)
    if found < index - 1 { rises(more, found, index - 1) }
  }

  if index < found { rises(more, index, found) }
}
