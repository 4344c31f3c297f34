// Patterns: how each finds a field in a description, and how it's put into words.
import ./choice { Choice, Measure, Span, Value }
import ./description { Description }
import ./exact { Mark }
import ./pieces { Piece }
import ./units { Unit }
import ./wariness { Wariness }

// `edge` is the start or the end of the description, and `number` is any number.
pub type Neighbor = edge | number | text(Text)

// There's no piece beyond an edge.
pub fn Neighbor.new(found: read Piece?) -> Neighbor {
  piece = found else return :edge
  if piece.is_numeric() { :number } else { :text(piece.key) }
}

// How to read a number that has no unit. In "2x30cm", the 2 may share the unit that follows.
pub type BareUnit = refused | fixed(Unit) | next_written

pub type Target =
  | number(BareUnit)
  | number_in(Unit)
  // One of the pattern's `materials`.
  | known_material
  // The same, with the words in front of it, as in "stainless steel" when only steel is known.
  | qualified_material
  // A word, or a code such as A2.
  | word
  // All that's between the rule's neighbors.
  | stretch
  // This many pieces, for a material that none of the others can pick out.
  | pieces(Size)

pub fn Target.is_number(self) -> Bool { self is :number(_) | :number_in(_) }

// Which match to take. The counts begin at 0.
pub type Occurrence = only | from_start(Size) | from_end(Size)

fn Occurrence.index(self, matches: Size) -> Size? {
  match self {
    :only if matches == 1 => 0
    :from_start(count) if count < matches => count
    :from_end(count) if count < matches => matches - 1 - count
    else => none
  }
}

// Both lists of neighbors begin with the nearest.
pub data Rule {
  target: Target,
  before: List<Neighbor> = [],
  after: List<Neighbor> = [],
  occurrence: Occurrence = :only,
}

// How a pattern's rules read the numbers and materials of their product group. It has no Sets,
// since the proofs rely on equal lessons being identical, and equal Sets may differ in their order.
pub data Conventions {
  // The marks that separate thousands in a number such as 1,250.
  thousands_marks: List<Mark> = [],
  // The keys of each material's pieces, with the longest material first.
  materials: List<List<Text>> = [],
}

// The first rule that doesn't give way decides. A pattern with no rules never finds anything.
pub data Pattern { rules: List<Rule>, conventions: Frozen<Conventions>, wariness: Wariness? = none }

pub fn Pattern.choose(self, description: Description) -> Choice {
  claim result is not :measure(_) or result.is_valid(:length, description)

  for rule in @rules {
    if @decide(rule, description) is some(choice) { return choice }
  }

  :nothing
}

pub fn Pattern.value(self, description: Description) -> Value {
  @choose(description).value(description)
}

// Like `Rule.decide`, but a wary pattern first looks at what the rule has found. It runs for
// every rule and part, and a call here makes a large export about 3% slower.
inline fn Pattern.decide(self, rule: Rule, description: Description) -> Choice? {
  choice = try rule.decide(description, @conventions.value)
  wariness = @wariness else return choice
  span = choice.span() else return choice
  if wariness.accepts(description, span, @conventions.value.materials) { return choice }
  if wariness.condition.gives_way { none } else { Choice.nothing }
}

// Returns none if the rule gives way to the next one. It doesn't at a size in inches, since the
// next rule would fill the field from another piece.
pub fn Rule.decide(self, description: Description, conventions: Conventions) -> Choice? {
  if @lands_on_inches(description) { return Choice.nothing }
  choice = @choose(description, conventions)
  if choice is :nothing { none } else { choice }
}

// It may land on one piece of a size, or on the size as a whole.
fn Rule.lands_on_inches(self, description: Description) -> Bool {
  @target is :number(_)
    and description.joined_pieces is some(joined)
    and (@picks_inches(description.pieces) or @picks_inches(joined))
}

fn Rule.picks_inches(self, pieces: [Piece]) -> Bool {
  var are_inches = List<Bool>()
  for at, piece in pieces {
    if piece.is_numeric()
        and has_neighbors(pieces, at, -1, @before)
        and has_neighbors(pieces, at, 1, @after) {
      are_inches.push(piece.kind is :inches)
    }
  }

  // A rule that goes by its neighbors alone may mean any of its matches.
  has_neighbor = not (@before.is_empty() and @after.is_empty())
  if has_neighbor and @occurrence is :only { return are_inches.has(true) }
  @occurrence.index(are_inches.size) is some(index) and are_inches[index]
}

// What the rule points to, before `decide` has its say.
pub fn Rule.choose(self, description: Description, conventions: Conventions) -> Choice {
  // No rule overrules a written unit, or reads thousands into a number that can't have them.
  claim result is not :measure(_) or result.is_valid(:length, description)

  spans = @matches(description, conventions)
  span = spans[@occurrence.index(spans.size) else return :nothing]
  match @target {
    :number(bare_unit) => read_measure(description, span.first, bare_unit, conventions)
    :number_in(_) => read_measure(description, span.first, :refused, conventions)
    :known_material | :qualified_material | :word | :stretch | :pieces(_) => :words(span)
  }
}

// Returns each place where the target has the rule's neighbors.
pub fn Rule.matches(self, description: Description, conventions: Conventions) -> List<Span> {
  var spans = List<Span>(), first = 0
  while first < description.pieces.size {
    if has_neighbors(description.pieces, first, -1, @before)
        and @target_end(description, first, conventions) is some(last)
        and has_neighbors(description.pieces, last, 1, @after) {
      spans.push(Span { first, last })

      // The steel in "stainless steel" isn't a second material.
      if @target is :known_material { first = last }
    }

    first += 1
  }

  spans
}

// Returns the target's last piece, if the target begins at `first`.
fn Rule.target_end(self, description: Description, first: Size, conventions: Conventions) -> Size? {
  piece = description.pieces[first]
  if piece.kind is :separator { return none }
  match @target {
    :number(_) => if piece.is_numeric() { first } else { none }
    :number_in(unit) => if piece.kind is :number(number) and number.unit == unit {
      first
    } else {
      none
    }
    :known_material => material_end(description, first, conventions.materials)
    :qualified_material => qualified_material_end(description, first, conventions.materials)
    :word => if description.continues_code(first) { none } else { description.code_end(first) }
    :pieces(count) => if first + count <= description.pieces.size {
      first + count - 1
    } else {
      none
    }
    :stretch => {
      for last in first..description.pieces.size {
        if has_neighbors(description.pieces, last, 1, @after) { return last }
      }

      none
    }
  }
}

// Returns the last piece of the first of `materials` that begins here and isn't part of a code.
pub fn material_end(description: Description, first: Size, materials: [List<Text>]) -> Size? {
  if description.continues_code(first) { return none }
  rest = description.pieces[first..]
  found = try materials.first_where(keys => {
    keys.size <= rest.size
      and (every i in 0..keys.size { rest[i].key == keys[i] })
      and not description.continues_code(first + keys.size)
  })

  first + found.size - 1
}

fn qualified_material_end(description: Description, first: Size, materials: [List<Text>]) -> Size? {
  if description.pieces.get(first - 1)?.kind is :word { return none }
  for at in first..description.pieces.size {
    if material_end(description, at, materials) is some(last) { return last }
    if description.pieces[at].kind is not :word { break }
  }

  none
}

// `step` is -1 to look to the left of the piece at `from`, and 1 to look to its right.
fn has_neighbors(pieces: [Piece], from: Size, step: Int, neighbors: [Neighbor]) -> Bool {
  for distance, neighbor in neighbors {
    at = from + step * (distance + 1)
    is_inside = 0 <= at < pieces.size
    is_match = match neighbor {
      :edge => not is_inside
      :number => is_inside and pieces[at].is_numeric()
      :text(key) => is_inside and pieces[at].key == key
    }

    if not is_match { return false }
  }

  true
}

// The number as a rule reads it, or nothing if the rule can't give it a unit.
fn read_measure(
  description: Description,
  at: Size,
  bare_unit: BareUnit,
  conventions: Conventions,
) -> Choice {
  :number(number) = description.pieces[at].kind else return :nothing
  unit = number.unit else match bare_unit {
    :refused => return :nothing
    :fixed(unit) => unit
    :next_written => next_written_unit(description, at) else return :nothing
  }

  is_in_thousands = number.doubtful_mark is some(mark) and conventions.thousands_marks.has(mark)
  :measure(Measure { at, unit, is_in_thousands })
}

fn next_written_unit(description: Description, at: Size) -> Unit? {
  for piece in description.pieces[at..] {
    if piece.kind is :number(number) and number.unit is some(unit) { return unit }
  }

  none
}

// Describes the whole pattern.
pub fn Pattern.text(self) -> Text {
  if @rules.is_empty() { return "never given" }
  rules = @rules.map(rule => @rule_text(rule)).join("; or else ")
  "{rules}{@conventions.value.text()}"
}

// Whether `reason` describes one of this pattern's rules, which finds `value` by itself.
pub spec fn Pattern.is_reason_for(
  self,
  description: Description,
  reason: Str,
  value: Value,
) -> Bool {
  any rule in @rules {
    @decide(rule, description) is some(choice)
      and reason == @rule_reason(rule, choice)
      and choice.value(description) == value
  }
}

// Describes just the rule that decides this description.
pub fn Pattern.reason(self, description: Description) -> Text {
  claim if @value(description) returns value {
    value is :nothing or @is_reason_for(description, result, value)
  }

  for rule in @rules {
    choice = @decide(rule, description) else continue
    return @rule_reason(rule, choice)
  }

  @text()
}

// The rule, with the conventions if its choice depends on them.
fn Pattern.rule_reason(self, rule: Rule, choice: Choice) -> Text {
  if choice is :measure(measure) and measure.is_in_thousands {
    "{@rule_text(rule)}{@conventions.value.text()}"
  } else {
    @rule_text(rule)
  }
}

fn Pattern.rule_text(self, rule: Rule) -> Text {
  var text = rule.text()
  if @wariness is some(wariness) { text.add(wariness.condition.phrase) }
  text
}

fn Conventions.text(self) -> Text {
  @thousands_marks.map(mark => ", with 1{Char(mark)}000 as a thousand").join("")
}

pub fn Rule.text(self) -> Text {
  which = match @occurrence {
    :only => ""
    :from_start(0) => "first "
    :from_end(0) => "last "
    :from_start(count) => "{ordinal(count + 1)} "
    :from_end(count) => "{ordinal(count + 1)}-last "
  }

  what = match @target {
    :number(_) => "number"
    :number_in(unit) => "number written in {unit.symbol}"
    :known_material => "known material"
    :qualified_material => "known material with the words before it"
    :word => "word"
    :stretch => "text"
    :pieces(count) => "run of {count.with_noun("piece", "pieces")}"
  }

  places = [
    place_text("after", @before.reversed(), "the start"),
    place_text("before", @after, "the end"),
  ]
    .filter_map(place => place)
    .join(" and")
  unit = match @target {
    :number(:refused) => ", if it has a unit"
    :number(:fixed(bare_unit)) => ", in {bare_unit.symbol} by default"
    :number(:next_written) => ", in the next written unit"
    :number_in(_) | :known_material | :qualified_material | :word | :stretch | :pieces(_) => ""
  }

  "the {which}{what}{places}{unit}"
}

// Gives a phrase such as ` after [# x]`, in which # is any number, and "#" is that sign.
fn place_text(side: Str, neighbors: [Neighbor], edge: Str) -> Text? {
  if neighbors.is_empty() { return none }
  if neighbors is [:edge] { return " at {edge}" }
  words = neighbors
    .filter_map(neighbor => match neighbor {
      :edge => none
      :number => "#"
      :text("#") => `"#"`
      :text(key) => copy key
    })
    .join(" ")
  if neighbors.has(:edge) { " {side} [{words}] at {edge}" } else { " {side} [{words}]" }
}

fn ordinal(n: Int) -> Text {
  suffix = match n % 10 {
    _ if n % 100 is 11..=13 => "th"
    1 => "st"
    2 => "nd"
    3 => "rd"
    else => "th"
  }

  "{n}{suffix}"
}
