# Notes

## Rules that must always hold
1. Every pattern in use gives my answer for every example that I confirmed in its product group.
2. A field is filled in only if all of those patterns give the same value. If they disagree, it's left for me to review.
3. A measurement is never rounded, whatever its decimal mark or metric unit.
4. Nothing that my catalog already says is changed or lost.
5. An answer or a split that the screen has accepted is saved, and is what the export goes by.
6. While patterns disagree about a description that I haven't skipped, that's what I'm asked about next.
7. No part of a size in inches is ever exported as a metric measurement.
8. A metric size is never called `absent` because of what I answered for a part in inches, or one that only may be. The exception is another part in inches whose numbers have the same places, labels and units, subject to rule 9. **A known limit breaks this:** see "Numbers joined by commas can hide a size" in [README.md](README.md#a-field-can-wrongly-be-absent), and the one on `IN` and `FT` after it.
9. A size is never called `absent` in a description that has a number to choose, and a word that's in none of the parts that I said lack that size.
10. A pattern never passes over a size in inches to fill the field from another number. **A known limit breaks this:** see "A pattern can pass over inches" in [README.md](README.md#a-wrong-value-can-be-exported).
11. Neither the export's decimal mark nor `--decimals` changes a measurement's value, my answers or a cell that my catalog already has. Without `--decimals`, nothing is padded.
12. After any splits, each field has the value, status and pattern that it would have if my catalog and my answers had had those groups from the start. Making, removing or undoing one never loses or changes an answer.
13. Earlier answers files open, with their splits, and with all their answers except those that chose a size, or a part of one, that's now read differently.
14. A number in doubt is never filled in before I've chosen one like it.
15. A material is never filled in beside a word that I haven't confirmed on that side of a material in its group.

## Other rules

### Parts and questions
- Rows with the same group and description are one part. Spaces around a group's name don't count, but its case does. With no group column, the catalog is one group until it's split.
- Values that the catalog already has aren't examples, and aren't checked against the description. An answered part that has left the catalog is still an example, and counts in `g`'s numbers, until its answers are withdrawn from the list.
- Questions come in this order: disputes, groups with no examples, fields that no pattern finds, and fields that no pattern fits. Within each, the commonest layout is first.
- A blank description is never asked about. Each of its fields is `absent` once the group has patterns for that field and an answer of nothing, and is otherwise left for review.

### Reading numbers and units
- The units are µm, mm, cm, dm, m and km, in any case. One may run on into an x and the next size, as in `2cmxL=40` and `2inx½in`. A number with no unit is proposed in the unit that an example had, or else in mm. A number in kg, %, °, mm² or m² can't be chosen as a size.
- An M isn't a unit before a number, as in `933 M8`. Nor is it if a slash, a hyphen or a point joins it to an F, M or S that touches no other letter or digit, in any case, as in `12 M/F` and `12 m.s.`. `50 M/ROLL` is in meters.
- A comma or a point between digits is part of the number, and a space never is. Any other comma before a digit is a decimal comma if it comes straight after `=`, `:`, `(`, `Ø` or the `x` or `×` between sizes, and otherwise a separator.
- A number such as `1,250` is proposed as a decimal, and waits for review until the editor has confirmed one with the same mark, for that field and group.

### Inches
- A size is in inches if `in`, `inch`, `inches` or `Zoll` follows it, also as in `2inNPT` and `1/2-inch`. So it is before a straight or curly quote sign, unless that comes after a space and opens a quotation, as in `40 "HEAVY"`. A fraction such as `½` or `¹/₂` is in inches with any unit or none. Feet follow the same rules.
- A whole number with no unit is part of that size if a fraction in inches follows it, after nothing, spaces or a hyphen, as in `1-1/4 in` and even `M8 1/2"`. Before `¹/₂` it's only in doubt. No part of a size in inches is proposed, chosen or filled in as a diameter or a length.
- A rule that lands on a size in inches ends its pattern, which then finds nothing. It lands on one if it picks any of its numbers, or would pick the size if that were a single number, as with `L=½"` and `2-inch LONG`. A rule that goes by its neighbors alone lands on each of its matches, as in `L=2" (L=50.8)`.

### Numbers in doubt
A number in doubt can be chosen. It otherwise waits for review until the editor has chosen one number with all of its doubts, for that field and group, even if another rule finds the same value, as in `M8x1 L=1/2`. The patterns that dispute it end in `unless it's in doubt`. Of the first four doubts here, a number has only the first that applies.

| A number is in doubt if | as in | It's like another with the same |
|-|-|-|
| it may be part of a fraction: halves to 64ths, or thirds, in lowest terms | `3/4`, `1 3/4` | fraction |
| a unit that wasn't recognized may follow it | `2cmL`, `5-metre`, `2 M 316`, `2 yd`, `2,5mm2` | following word |
| it may be part of one numeral | `1 250`, `1'250`, `2·5` | gap |
| it may share the next number's unit, and that isn't mm | `2-3m`, `2/30cm` | sign and unit |
| the M after it may be an abbreviation's | `12 M/F` | two letters |
| a space and a comma come before it | `Ø8 ,5m` | space and comma |
| it has no unit, and the next one in its run of sizes is metric and isn't mm | `3*50cm`, `3x0.2xL50cm`, `3x50cmL` | unit in its run |
| it has no unit, and only spaces, signs or `to` part it from a size in inches | `1 - ½"`, `1 to 2"`, `1/2"-20` | signs or word, on the same side |

- Two numbers that may be one numeral are only like a pair that's followed by the same word, or likewise by none. Separators and a metric unit before that word don't count. A number that's in two pairs, as in `1 250 100 PCS`, is only like another that is.
- A run's sizes are joined by `x`, `×` or `*`, with any spaces. A label may be any word after the sign, or a letter or a usual label such as `OD` before it. Beside inches, `×` is a sign and the letter x isn't, and spaces and the kind of hyphen don't count.
- A number that may be in inches, such as `3/4`, `2 yd` or one beside inches, isn't proposed while it waits. Its part counts as a part in inches.

### Patterns and materials
- Patterns agree or disagree by value, so two that pick different pieces of `10x10` agree. One that finds nothing disagrees with one that finds a value. If none fits all of a group's examples, that field is left for review in the whole group, and the screen names an example that's in the way.
- A pattern may be a few rules, of which the first that finds something decides. Each of its rules comes first in some pattern, so a description in which two find different values is disputed. But a rule that would be wrong about a part in inches stays behind one that gives the answer there, so choosing the 15 of `Ø1/2" DN15` puts `DN` before `Ø`.
- A material waits until it has been confirmed in its group, and while the word just before or after it hasn't stood on that side of any material confirmed there. The patterns that dispute it end in `if it's been confirmed` and `unless a word beside it is new`. Spaces and signs between don't count. A number or its unit isn't a word, so there's none on that side of `M8x50 STEEL`, `GF30 PA66` or `STEEL 100 PCS`.
- Words compare in any case, here and for doubts and `absent`. One that begins a code is only like the same one in another code, so `GF30` is like `GF50`, and not like `GF`.
- A material ends where a piece does. So `A2` can be chosen in `A2 FT`, but `316` can't in `316 FT`, nor `A2` in `A2 MM`. It leaves out a decimal comma that it begins with, so that of `MAT:,316` is `316`.

### What's alike for `absent`
- A number is like one with the same unit, the same doubts, the same piece before it and the same nearest piece that isn't a separator. So `D=` and `L=` differ, as do `12mm` and `5m`. One example needs at least as many such numbers that could be chosen for the field, so `M8x1` says nothing about `M8x1x40`, nor `90°` about a size of `90`. Any number could be a material, so none for `NUT M8` doesn't settle `NUT M8 316`. The words needn't all be in one example.
- If a description has a number to choose, its size is `absent` only if it would also be so without the answers for parts in inches. The exception is a part in inches, if each such number was turned down in the same position, with the same label and unit, in a part that has its inches in the same positions.

### Splits
- `g` lists the words that some, but not all, of the group's parts have, with how many have each. Marked words come first, then this description's, then the commonest, and then the alphabet decides, in which accents only break ties. A word is marked if no pattern fits some field, and splitting by it would leave no such field in either group. A group with no examples doesn't count as one that no pattern fits.
- A word to split by has a letter, in any case, and touches no digit or fraction sign, so the L of `316L` isn't one. Nor is a number's unit, even the mm of `12 mm`. Any sign ends a word, so `HEX-NUT` has two, and `1/2"NPT` has `npt`. Accents tell words apart, and a part that has a word twice counts once.
- The parts that have the word take their answers with them, and the others keep the old name. Either group can be split again, and a part that has moved isn't taken by a later split of the group that it left. Every rule about a group applies to each separately, even if two happen to have the same name.
- `g` also lists the splits made anywhere in the part's catalog group. Removing one removes those inside it, and `z` undoes splits in turn with answers. After any of these, the queue goes on to its next question.
- Splits sort new rows too. One is kept even if its whole catalog group has gone, and the export then still has `pattern_group`. That column is added even if the catalog has one of that name.

### Exporting and saving
- The export has the catalog's separator, line endings and byte-order mark. It replaces any earlier export, and can't be opened as a catalog.
- If the catalog's own diameter and length cells show just one decimal mark, the export uses it in both columns, and in a dispute. A cell shows a mark if it has just one comma or point between digits, unless exactly three digits follow. With both marks or neither, the export has commas if the separator is a semicolon, and otherwise points.
- `--decimals` counts places in the column's unit, for `--export` and for `e`. It doesn't pad empty cells, materials, the screen or the text of a dispute.
- An answer, or a change to the splits, that can't be saved isn't accepted. Once another session has saved to the same answers file, this one accepts no more. Skips and the undo history last only for the session.
- A saved answer counts as unanswered if it chose a part of a size in inches as a size, a number without the unit before its x (`2cmxL=40`), a size with the M of `12 M/F`, a size without its decimal comma (`L=,5m`), or a material that ended with such a comma (`MAT:,`).
- The program exits with 0 after quitting or exporting, 1 if it can't start or `--export` fails, 2 for a wrong option and 130 after Ctrl-C.
