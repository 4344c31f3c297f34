// The labels of sizes, and the x that leads from one size to the next. These decide where a comma
// is a decimal one and which numbers are in doubt, so a new label can change what's exported.
import unicode
import ./pieces { Piece }

pub const diameter_labels = ["ø", "m", "d", "dia", "diam", "diameter", "dn", "od"]
pub const length_labels = ["l", "xl", "lg", "len", "length", "länge"]

fn is_size_label(word: Str) -> Bool {
  word.char_count() == 1 and word.chars.all(unicode.is_letter)
    or diameter_labels.has(word)
    or length_labels.has(word)
    or word == "id"
}

// Whether the pieces after a size are an x or a *, with any labels, as in "xL=" and "OD x". Any one
// word may follow the sign, but a word of its own that begins with an x, as in "4 XLPE", isn't one.
pub fn leads_to_next_size(size: Piece, rest: [Piece]) -> Bool {
  keys = rest.filter(piece => piece.key is not "=" | ":" | ".").map(piece => copy piece.key)
  spelled = keys.join(" ").replace("*", "x")
  (before, some(after)) = spelled.cut('x') else return false
  is_sign = after.starts_with(" ") or rest[0].start == size.end or rest.last()?.key is "=" | ":"
  other_words = after.words().filter(word => not is_size_label(word)).size
  before.words().all(is_size_label) and (other_words == 0 or other_words == 1 and is_sign)
}
