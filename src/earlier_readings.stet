// The ways in which earlier versions split a description differently, and what becomes of the picks
// that they saved. Add to these whenever a change moves where a piece begins or ends.
part of answer_file

// Returns the pick as it would be saved today. It's none if it chose what's now read differently,
// and then its field counts as unanswered. Any other pick that doesn't fit means a damaged file,
// and is left for `decode` to refuse.
fn carried_over(pick: Pick, field: Field, description: Description) -> Pick? {
  was_misread = leaves_out_unit(pick, description)
    or if field.is_length {
      measures_part_of_inches(pick, description)
        or takes_abbreviation_for_meters(pick, description)
        or is_after_decimal_comma(pick.start, description)
    } else {
      is_after_decimal_comma(pick.end, description)
    }

  if was_misread { return none }

  // The 316 of "MAT:,316" is still that material, though its piece now begins with the comma.
  if is_after_decimal_comma(pick.start, description) {
    return Pick { ..pick, start: pick.start - 1 }
  }

  pick
}

// Earlier versions took the "inxL" of "2inxL=3" for a word, so the 2 could be chosen without its
// unit.
fn leaves_out_unit(pick: Pick, description: Description) -> Bool {
  at = description.pieces.find_where(piece => piece.start < pick.end < piece.end) else return false
  next = description.pieces.get(at + 1) else return false
  description.continues_code(at + 1) and next.key.starts_with("x") and next.key != "x"
}

// Earlier versions let a number such as the 1 in 1 1/2" be chosen. They never allowed a piece that
// has its own inch mark.
fn measures_part_of_inches(pick: Pick, description: Description) -> Bool {
  pick.unit is not none and description.pieces.any(piece => {
    (piece.start, piece.end) == (pick.start, pick.end) and is_open_inches(piece)
  })
}

// Earlier versions read the "12 M" of "12 M/F" as one piece, in meters.
fn takes_abbreviation_for_meters(pick: Pick, description: Description) -> Bool {
  at = description.pieces.find_where(piece => piece.start == pick.start) else return false
  next = description.pieces.get(at + 1) else return false
  pick.unit is :m
    and next.end == pick.end
    and abbreviation_at(description.text, next.start) is not none
}

// Earlier versions took the comma of "L=,5m" for a separator, so a pick could begin or end there.
fn is_after_decimal_comma(offset: Size, description: Description) -> Bool {
  description.pieces.any(piece => {
    piece.is_numeric() and piece.key.starts_with(",") and offset == piece.start + 1
  })
}
