# Notes

## Rules that must always hold
1. Every pattern in use gives my answer for every example that I confirmed in its product group.
2. A field is filled in only if all of those patterns give the same value. If they disagree, it's left for me to review.
3. A measurement is never rounded, whatever its decimal mark or metric unit.
4. Nothing that my catalog already says is changed or lost.
5. An answer that the screen has accepted is saved, and is what gets exported.
6. While patterns disagree about a description that I haven't skipped, that's what I'm asked about next.
7. No part of a size in inches is ever exported as a metric measurement.
8. A metric size is never called `absent` because of what I answered for a part in inches, or one that only may be. The exception is another part in inches whose numbers have the same places, labels and units, subject to rule 9. So no diameter for `HOSE 1/2" 500mm` leaves none for `HOSE 1/2" 13mm`.
9. A size is never called `absent` in a description that has a number to choose, and a word that's in none of the parts that I said lack that size.
10. A pattern never passes over a size in inches to fill the field from another number.
11. The export's decimal mark never changes a measurement's value, or a cell that my catalog already has.
12. After any splits, each field has the value, status and pattern that it would have if my catalog and my answers had had those groups from the start.
13. Making, removing or undoing a split never loses or changes an answer.
14. A split that the screen has accepted is saved, and is what the export goes by.
15. Without `--decimals`, the export is byte for byte what it would be if there were no such option.
16. `--decimals` never changes my answers, or a cell that my catalog already has.
17. Earlier answers files open, with their splits, and with all their answers except those that chose a size, or a part of one, that's now read differently.
18. A number in doubt is never filled in before I've chosen one like it.
19. A material is never filled in beside a word that I haven't confirmed on that side of a material in its group.

## Other rules
- A number such as `1,250` is proposed as a decimal, and waits for review until the editor has confirmed one with the same mark, for that field and group.
- A pattern that finds nothing disagrees with one that finds a value.
- A pattern may be a few rules, of which the first that finds something decides. The pattern as a whole has to give every confirmed answer. Each of its rules comes first in some pattern, so a description in which two find different values is disputed. But a rule that would be wrong about a part in inches stays behind one that gives your answer there, so choosing the 15 of `Ø1/2" DN15` puts `DN` before `Ø`.
- A rule that lands on a size in inches ends its pattern, which then finds nothing for that diameter or length. It lands on one if it picks any of its numbers, or would pick the size if that were a single number, as with `L=½"` and `2-inch LONG`. A rule that goes by its neighbors alone lands on each of its matches, as in `L=2" (L=50.8)`.
- A material that has never been confirmed isn't filled in, so each new one is asked about once in each group.
- A material waits for review while the word just before it, or just after it, is new. Spaces and signs between don't count. A number or its unit isn't a word, so there's none on that side of `M8x50 STEEL`, `GF30 PA66` or `STEEL 100 PCS`. A word is new until it has stood on that side of any material that was confirmed in the group, in any case. One that begins a code is only like the same one in another code, so `GF30` is like `GF50`, and not like `GF`.
- Patterns agree or disagree by value, so two that pick different pieces of `10x10` agree.
- If no pattern fits all of a group's examples, that field is left for review in the whole group, and the screen names an example that's in the way.
- Questions come in this order: disputes, groups with no examples, fields that no pattern finds, and fields that no pattern fits. Within each, the commonest layout is first. A blank description is never asked about, and stays for review.
- Rows with the same group and description are one part. Spaces around a group's name don't count, but its case does. With no group column, the catalog is one group until it's split.
- Each group that a split leaves is a product group, and every rule about a group applies to it separately. Two groups that happen to have the same name are still two.
- A word to split by has a letter, and touches no digit or fraction sign on either side, so the L of `316L` isn't one. A hyphen or any other sign ends a word, so `HEX-NUT` has two, and `1/2"NPT` has `npt`. A part that has a word twice counts once. Accents tell words apart, but in the alphabetical order they only break ties.
- A number's unit isn't a word to split by, even if it's written apart, like the mm of `12 mm` or the FT of `M8x40 FT`.
- An answered part that has left the catalog counts in `g`'s numbers, both in a word's count and in how many parts moved, until its answers are withdrawn.
- A group with no examples for a field isn't one that no pattern fits, so a word can be marked though one of its two groups would have no examples.
- After a split is made, removed or undone, the queue goes on to its next question.
- A split is kept even if its whole catalog group has gone, and the export then still has `pattern_group`. That column is added even if the catalog has one of that name, which stays as it is.
- Values that the catalog already has aren't examples, and aren't checked against the description.
- Answers about parts that have left the catalog still count as examples, and can be withdrawn from the list.
- A diameter or a length is `absent` if no pattern finds it, and each number's cue was seen in an example that doesn't give the field. A cue is the number's unit and the piece before it, with the nearest that isn't a separator. So `D=` and `L=` differ, as do `12mm` and `5m`. That example needs at least as many choosable numbers with the cue, so `M8x1` says nothing about `M8x1x40`, nor `90°` about `90`.
- If the description has a number that can be chosen, each of its words must have been seen in such an example too, though not all in the same one. Words compare as they do for a material.
- A material is `absent` if no pattern finds it, and each word and each number's cue was seen in an example that gives none, on at least as many numbers. The `A` in `A2` isn't the word `A`. Any new number could be a material, as 316 and 1.4301 are, so no material for `NUT M8` doesn't settle `NUT M8 316` or `NUT M8x1`.
- If a description has a number that can be chosen, its diameter or length is `absent` only if it would also be so without the answers for parts in inches. The exception is a part in inches, if each such number was turned down in the same position, with the same label and unit, in a part that has its inches in the same positions. Otherwise the field is filled if the patterns agree on a value, or else asked about.
- The units are µm, mm, cm, dm, m and km, in any case. An M before a number is a thread, as in `933 M8`. A number with no unit is proposed in the unit that an example had, or else in mm.
- An M isn't a unit if a slash, a hyphen or a point joins it to an F, M or S that touches no other letter or digit, in any case, as in `12 M/F` and `12 m.s.`. The number before it has no unit and is in doubt, and is only like another before the same two letters. `50 M/ROLL` is in meters. If a saved answer chose such a size with its M, that field counts as unanswered.
- A number in inches, feet, kg, %, °, mm² or m² can't be chosen as a length. A following `in` always means inches, also in `2inNPT`. So does a quote sign, unless it comes after a space and opens a quotation, as in `40 "HEAVY"`.
- A whole number with no unit is part of an inch size if a fraction in inches follows it, after nothing, spaces or a hyphen, as in `1 1/2"`, `1-1/4 in` and even `M8 1/2"`. Before a sign such as `½` that holds with any unit or none. The numbers in `2-inch` and `1/2-inch` are inches too. None of these is proposed, chosen or filled in as a diameter or a length.
- Feet follow the rules for inches, so the 40 in `M8x40-FT` can't be chosen.
- If a saved answer chose a size in inches as a diameter or a length, that field counts as unanswered, and the file's other answers stand.
- A unit may run on into an x and the next size, as in `2cmxL=40`, `2cmxØ 8` and `2inx½in`. If a saved answer chose such a number without its unit, that field counts as unanswered.
- A material ends where a piece does. So `A2` can be chosen in `A2 FT`, but `316` can't in `316 FT`, nor `A2` in `A2 MM`, where the number takes in the unit.
- A comma or a point between digits is part of the number, so `M8,40` has the one number 8.40. A space never is, so `1 250` has two.
- A comma before a digit is a decimal comma if it comes straight after `=`, `:`, `(`, `Ø` or the `x` or `×` between sizes. After a space it's a separator, but the number is in doubt, and is like any other after a space and a comma. Any other comma is just a separator. If a saved answer chose a size without its decimal comma, that field counts as unanswered.
- A material leaves out a decimal comma that it begins with, so that of `MAT:,316` is `316`. A saved material that ended with such a comma, as `MAT:,` does there, counts as unanswered.
- A number is in doubt if it may be part of a fraction (halves to 64ths, or thirds, in lowest terms), part of a numeral such as `1 250`, `1'250` or `2·5`, or followed by a unit that wasn't recognized, as in `2cmL`, `5-metre`, `2 M 316`, `2 yd` and `2,5mm2`. So is one that may share the next number's unit, if that isn't mm, as in `2-3m` and `2/30cm`. It waits for review until the editor has chosen a number with the same fraction, gap, following word or shared unit, for that field and group, even if another of the simplest pattern's rules finds the same value, as in `M8x1 L=1/2`. For `absent`, it's only like a number with the same doubt.
- In a run of sizes joined by `x`, `×` or `*`, a number with no unit is in doubt if the next unit in the run is metric and isn't mm, as in `3*50cm` and `3x0.2xL50cm`. A unit that wasn't recognized counts too, as in `3x50cmL`. It's like another in a run that may share the same unit, and not like the 2 of `2-3m`. Spaces may stand anywhere in a run. A label may be any word after the sign, or a letter or a usual label such as `OD` before it.
- A number with no unit is in doubt if only spaces, signs or `to` come between it and a size in inches, on either side, as in `1 - ½"`, `1 to 2"` and `1/2"-20`. It's only like another with the same signs or word between, and the size on the same side. Spaces and the kind of hyphen don't count. `×` is a sign, but the letter x isn't. Such a number may be in inches.
- A fraction in small digits, such as `¹/₂`, is a size in inches, with any unit or none. A whole number before it is in doubt, and can be chosen.
- A number with several doubts, such as the 2 of `1/2 M/F`, waits until the editor has chosen one number that has them all.
- Choosing from two numbers that may be one numeral settles only pairs that are also followed by the same word, or likewise by none. Separators and a metric unit before that word don't count, and words compare as they do for an `absent` material. A number that's in two pairs, as in `1 250 100 PCS`, is only like another that is.
- `1 250` and `1/2 m` aren't read as one number, so the editor skips them or answers nothing.
- A number that may be in inches, such as `3/4` with no mark, can be chosen but isn't proposed while it waits. Its part counts as a part in inches.
- The export has the catalog's separator, line endings and byte-order mark. It replaces any earlier export, and an export can't be opened as a catalog.
- If the catalog's own diameter and length cells show just one decimal mark, the export uses it in both columns, and for the values in a dispute. A cell shows a mark if it has just one comma or point between digits, unless exactly three digits follow. With both marks or neither, the export has commas if the separator is a semicolon, and otherwise points.
- With `--decimals N`, where N is from 1 to 6, each diameter and length that the export fills in is padded with zeros to N places, counted in its column's unit. A size that needs more places keeps them. That holds for one run, and not for materials, the screen or the text of a dispute.
- An answer, or a change to the splits, that can't be saved isn't accepted. Once another session has saved to the same answers file, this one accepts no more.
- Skips and the undo history last only for the session.
- The program exits with 0 after quitting or exporting, 1 if it can't start or `--export` fails, 2 for a wrong option and 130 after Ctrl-C.
