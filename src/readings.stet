// The ways that a run and a guarded name are read, to see whether they match.

// Each loses all that the one before it does, and more.
pub type Reading =
  | as_written

  // This loses the separators too. It keeps a mark in another style, such as "´" or "ﾞ", since that
  // may stand for a letter, or be part of a lookalike.
  | without_marks

  // This also loses the marks that only show in normal form KD.
  | without_marks_in_any_style

// Holds something for each reading of one text.
pub data Readings<T> { as_written: T, without_marks: T, without_marks_in_any_style: T }

pub fn Readings.of<T>(make: fn(Reading) -> T) -> Readings<T> {
  Readings {
    as_written: make(:as_written),
    without_marks: make(:without_marks),
    without_marks_in_any_style: make(:without_marks_in_any_style),
  }
}

pub fn Readings.get(self, reading: Reading) -> edit T {
  match reading {
    :as_written => @as_written
    :without_marks => @without_marks
    :without_marks_in_any_style => @without_marks_in_any_style
  }
}

// Returns the readings that differ from the one before. Most texts have little to lose.
pub fn distinct<T: Equal>(readings: Readings<T>) -> List<Reading> {
  var found = List<Reading>()
  for reading in Reading.all {
    if found.last() is some(last) and readings.get(last) == readings.get(reading) { continue }
    found.push(reading)
  }

  found
}

// `as_written` is the first reading, converted already. Only the other distinct ones are converted.
pub fn map_rest<T: Equal, U: Copy + Owned>(
  readings: Readings<T>,
  take as_written: U,
  convert: fn(T) -> U,
) -> Readings<U> {
  (first, second, third) =
    (readings.as_written, readings.without_marks, readings.without_marks_in_any_style)
  without_marks = if second == first { as_written } else { convert(second) }
  without_marks_in_any_style = if third == second { without_marks } else { convert(third) }
  Readings { as_written, without_marks, without_marks_in_any_style }
}

// `pieces` has what's left of each of a text's characters.
pub fn is_styled_mark(pieces: Readings<List<Text>>, index: Size) -> Bool {
  pieces.without_marks_in_any_style[index].is_empty() and not pieces.without_marks[index].is_empty()
}
