// The words that a product group could be split by, with the most promising first.
import unicode
import ./choice { Field }
import ./division { ProductGroup }
import ./lesson { Lesson }
import ./search { Example }
import ./splits { has_word, words_of }
import ./workbook { PartId, Workbook }

// `parts` is how many have the word. It's marked if no pattern fits some field of the group, and
// splitting by it would leave no such field in either group.
pub data Offer { word: Text, parts: Int, is_marked: Bool }

// `id` is the part that's being asked about.
pub fn offers_for(book: Workbook, id: PartId) -> List<Offer> {
  members = book.parts_beside(id)
  var counts = Map<Text, Int>()
  for member in members {
    for word in words_of(book.description(member)) { counts.increment(word) }
  }

  counts.retain((_, parts) => parts < members.size)
  marked = marked_words(book.product_group(id))
  own = Set.of(words_of(book.description(id)))
  var ranked = counts.map((word, parts) => {
    (not marked.has(word), not own.has(word), -parts, without_accents(word), copy word)
  })

  ranked.sort()
  ranked.map(((is_plain, _, fewer, _, word)) => Offer {
    word,
    parts: -fewer,
    is_marked: not is_plain,
  })
}

fn without_accents(word: Str) -> Text {
  unicode.split_where(unicode.nfd(word), char => not unicode.is_letter(char)).join("")
}

fn marked_words(group: ProductGroup) -> Set<Text> {
  unfit = group.findings.first_where(findings => findings.lesson.has_no_fit()) else return Set()

  // Any other word would leave these examples together.
  var words = Set.of(unfit.lesson.examples.flat_map(example => words_of(example.description)))

  // Learning is slow, so begin with the field that's likeliest to rule a word out.
  var fields = copy Field.all
  fields.sort_by(field => field != unfit.field)
  for field in fields {
    keep_fitting(edit words, group.findings[Int(field)].lesson.examples)
  }

  words
}

// Keeps the words that leave a pattern for these examples on both sides. Even if one fits them all
// now, that may need a rule or a material from the other side.
fn keep_fitting(edit words: Set<Text>, examples: [Example]) {
  var known = Map<List<Bool>, Bool>()
  words.retain(word => {
    sides = examples.map(example => has_word(example.description, word))
    known.get_or_insert_by(sides, () => [true, false].all(side => {
      not Lesson(examples.filter(example => has_word(example.description, word) == side))
        .has_no_fit()
    }))
  })
}
