// Splitting a product group by a word: the words that a part has, and where the splits send it.
import unicode
import ./description { Description }
import ./inches { is_in_inches }

// The words of the splits that lead from one of the catalog's groups to a product group. It's this
// that tells product groups apart, since their names may clash with the catalog's.
pub type Trail = List<Text>

// `group` is the catalog's own, and `within` leads to the product group that was split.
pub data Split { group: Text, within: Trail = [], word: Text }

// Leads to the product group that this split makes.
pub fn Split.trail(self) -> Trail { @within + [@word] }

pub fn Split.name(self) -> Text { group_name(@group, @trail()) }

pub fn group_name(catalog_group: Str, trail: [Text]) -> Text {
  if catalog_group.is_empty() { return trail.join(" / ") }
  var name = copy catalog_group
  for word in trail { name.add(" / {word}") }
  name
}

// Returns each word once, in lower case.
pub fn words_of(description: Description) -> List<Text> {
  var words = List<Text>()
  for at, piece in description.pieces {
    if is_whole_word(description, at) { words.push_unique(piece.key) }
  }

  words
}

pub fn has_word(description: Description, word: Str) -> Bool {
  any at, piece in description.pieces { piece.key == word and is_whole_word(description, at) }
}

fn is_whole_word(description: Description, at: Size) -> Bool {
  piece = description.pieces[at]
  if piece.kind is not :word or is_in_inches(piece) { return false }

  // A sign ends a number, so the NPT in 1/2"NPT runs into no digit.
  follows_number = description.continues_code(at)
    and description.text[..piece.start].chars.last() is some(char)
    and not unicode.is_punctuation_or_symbol(char)
  piece.key.chars.any(unicode.is_letter)
    and not follows_number
    and not description.continues_code(at + 1)
}

// The latest split takes just the parts that the earlier ones left in its group, and that have its
// word.
spec fn trail_after(splits: [Split], description: Description) -> [Text] {
  latest = splits.last() else return []
  before = trail_after(splits[..splits.size - 1], description)
  if latest.within == before and has_word(description, latest.word) {
    before + [latest.word]
  } else {
    before
  }
}

// Follows the splits of a part's catalog group, in the order that they were made.
pub fn trail_of(splits: [Split], description: Description) -> Trail {
  claim result == trail_after(splits, description)

  // No part ends up under a word that it doesn't have.
  claim every word in result { has_word(description, word) }

  var trail: Trail = []
  for split in splits {
    if split.within == trail and has_word(description, split.word) { trail.push(split.word) }
  }

  trail
}

pub fn made_in(splits: [Split], catalog_group: Str) -> List<Split> {
  claim every split: Split {
    result.has(split) == (splits.has(split) and split.group == catalog_group)
  }

  splits.filter(split => split.group == catalog_group)
}

// Leaves out one split, and any that were made inside it.
pub fn without(splits: [Split], removed: Split) -> List<Split> {
  trail = removed.trail()
  splits.filter(split => {
    split.group != removed.group or split.trail().first_items(trail.size) != trail
  })
}
