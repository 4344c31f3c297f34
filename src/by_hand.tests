// Follows a rule from its words alone, as someone who checks an export would. This is a model of
// pattern.stet, so it mustn't use that module.
import ./choice { Span, Value }
import ./description { Description }
import ./material_words { word_after, word_before }
import ./pieces { Kind, Piece }
import ./units { Unit }

// `chosen` are the materials that have been confirmed, each where it stands.
pub fn follow(rule: Str, description: Description, chosen: [(Description, Span)]) -> Value {
  materials = chosen.map(((part, span)) => copy part.excerpt(span.first, span.last))
  var words = Words { rest: rule }
  expect words.skip("the ")
  position = words.position()
  target = words.target()
  before = words.side(" after [", " at the start")
  _ = words.skip(" and")
  after = words.side(" before [", " at the end")

  // A size in inches counts as one number too, and a rule that lands on one finds nothing.
  if target == "number" and description.joined_pieces is some(joined) {
    var kinds = List<Kind>()
    for at, piece in joined {
      if piece.is_numeric() and before.is_before(joined, at) and after.is_after(joined, at) {
        kinds.push(piece.kind)
      }
    }

    if nth(position, kinds.size) is some(at) and kinds[at] is :inches { return :nothing }

    // One that goes by its neighbors alone lands on each of its matches.
    has_neighbors = [before, after].any(side => side.is_at_edge or not side.keys.is_empty())
    if position == 0 and has_neighbors and kinds.has(:inches) { return :nothing }
  }

  var spans = List<Span>()
  for first in 0..description.pieces.size {
    if description.pieces[first].kind is :separator { continue }
    if target == "known material" and spans.any(span => first <= span.last) { continue }
    if not before.is_before(description.pieces, first) { continue }
    for last in first..description.pieces.size {
      span = Span { first, last }
      if is_target(target, description, span, materials)
          and after.is_after(description.pieces, last) {
        spans.push(span)
        break
      }
    }
  }

  span = spans[nth(position, spans.size) else return :nothing]
  value = if target.starts_with("number") {
    words.measure(description, span.first)
  } else if words.skip(", if it's been confirmed")
      and not is_material(description, span, materials) {
    Value.nothing
  } else if words.skip(", unless a word beside it is new")
      and has_new_word(description, span, chosen) {
    Value.nothing
  } else {
    Value.words(description.excerpt(span.first, span.last).trim_prefix(","))
  }

  expect words.rest == ""
  value
}

type Words { rest: Text }
data Side { keys: List<Text>, is_at_edge: Bool }

fn Side.is_before(self, pieces: [Piece], first: Size) -> Bool {
  has_keys(pieces, first - @keys.size, @keys) and (not @is_at_edge or first == @keys.size)
}

fn Side.is_after(self, pieces: [Piece], last: Size) -> Bool {
  has_keys(pieces, last + 1, @keys) and (not @is_at_edge or last + 1 + @keys.size == pieces.size)
}

fn nth(position: Int, count: Size) -> Int? {
  at = if position < 0 { count + position } else { max(position - 1, 0) }
  if 0 <= at < count and (position != 0 or count == 1) { at } else { none }
}

fn Words.skip(edit self, phrase: Str) -> Bool {
  @rest = copy (@rest.strip_prefix(phrase) else return false)
  true
}

// Counts from 1 at the start or from -1 at the end, and is 0 if the rule doesn't say which.
fn Words.position(edit self) -> Int {
  if @skip("last ") { return -1 }
  for at, name in ["first", "2nd", "3rd", "4th", "5th", "6th", "7th", "8th", "9th"] {
    if @skip("{name} ") { return at + 1 }
    if @skip("{name}-last ") { return -at - 1 }
  }

  0
}

fn Words.target(edit self) -> Text {
  var target = copy @rest
  for next in [" after [", " before [", " at the ", ", "] { target = copy target.cut_text(next).0 }
  _ = @skip(target)
  target
}

fn Words.side(edit self, opening: Str, edge: Str) -> Side {
  var keys = List<Text>()
  if @skip(opening) {
    inside = copy @rest.cut(']').0
    expect @skip("{inside}]")
    keys = inside.words().map(key => copy key)
  }

  Side { keys, is_at_edge: @skip(edge) }
}

fn Words.measure(edit self, description: Description, at: Size) -> Value {
  number = if description.pieces[at].kind is :number(found) { some(found) } else { none }
  var unit = number?.unit, places = 0
  _ = @skip(", if it has a unit")
  for default_unit in Unit.all {
    if @skip(", in {default_unit.symbol} by default") { unit = unit else default_unit }
  }

  if @skip(", in the next written unit") {
    for piece in description.pieces[at..] {
      if piece.kind is :number(later) { unit = unit else later.unit }
    }
  }

  if @skip(", unless it's in doubt") and description.doubted_at(at) is not none { unit = none }
  for mark in [",", "."] {
    if @skip(", with 1{mark}000 as a thousand") and number?.doubtful_mark == mark[0] { places = 3 }
  }

  amount = number?.amount else return :nothing
  :millimeters(amount.shifted(places + (unit else return :nothing).power))
}

fn has_keys(pieces: [Piece], start: Int, keys: [Text]) -> Bool {
  for offset, key in keys {
    piece = pieces.get(start + offset) else return false
    is_match = match key {
      "#" => piece.is_numeric()
      `"#"` => piece.key == "#"
      else => piece.key == key
    }

    if not is_match { return false }
  }

  true
}

fn is_target(target: Str, description: Description, span: Span, materials: [Text]) -> Bool {
  piece = description.pieces[span.first]
  size = span.last - span.first + 1
  match target {
    "number" => size == 1 and piece.is_numeric()
    "word" =>
      not description.continues_code(span.first) and description.code_end(span.first) == span.last
    "text" => true
    "known material" => longest_material(description, span.first, materials) == span.last
    "known material with the words before it" => {
      var start = span.first
      while start < span.last
          and description.pieces[start].kind is :word
          and longest_material(description, start, materials) is none {
        start += 1
      }

      description.pieces.get(span.first - 1)?.kind is not :word
        and longest_material(description, start, materials) == span.last
    }
    else => target == "run of {size.with_noun("piece", "pieces")}"
      or size == 1
        and piece.kind is :number(number)
        and target == "number written in {number.unit?.symbol else ""}"
  }
}

// Returns its last piece.
fn longest_material(description: Description, first: Size, materials: [Text]) -> Size? {
  for last in reverse first..description.pieces.size {
    if description.continues_code(first) or description.continues_code(last + 1) { continue }
    if is_material(description, Span { first, last }, materials) { return last }
  }

  none
}

fn is_material(description: Description, span: Span, materials: [Text]) -> Bool {
  keys = description.pieces[span.first..span.last + 1].map(piece => copy piece.key)
  materials.any(name => Description(name).pieces.map(piece => copy piece.key) == keys)
}

fn has_new_word(description: Description, span: Span, chosen: [(Description, Span)]) -> Bool {
  before = word_before(description, span.first)
  after = word_after(description, span.last)
  before is not none and chosen.all(((part, other)) => word_before(part, other.first) != before)
    or after is not none and chosen.all(((part, other)) => word_after(part, other.last) != after)
}
