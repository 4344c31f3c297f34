# Dimensions from Descriptions
Fills in a catalog's missing diameters, lengths and materials from descriptions such as `HEX BOLT M8x40 A2`. It splits a description into pieces and proposes one for each field, and you confirm or move them. From your answers it learns patterns for each product group, and it asks next about a description where those disagree.

    stet build
    tmp/main sample/parts.csv             # asks, and keeps your answers in answers.json
    tmp/main sample/parts.csv --export    # writes filled.csv from them, without asking

`--answers FILE` and `--out FILE` choose other files. Each answer is saved as you give it, so you can quit at any time and carry on later.

| Key | What it does |
|-|-|
| ← → or `h` `l` | Moves the choice to another piece |
| ↑ ↓, `k` `j` or Tab | Goes to another field |
| `n` | Says that the description doesn't give this field |
| `u` | Changes the unit of a number that has none written |
| `t` | Reads a number such as 1,250 as thousands, or as a decimal again |
| `+` `-` | Takes one more piece into a material, or one fewer |
| Enter, `s`, `z` | Confirms the part's fields, skips the part, or undoes the last change |
| `b`, `a` | Lists all parts, or those that you answered. There Enter opens one, `x` withdraws its answers and Esc goes back |
| `p` | Lists the patterns in use for this field |
| `g` | Splits this part's group by a word, or removes a split |
| `e`, `q` | Exports, or quits |

## The catalog
It's a UTF-8 CSV file, separated by commas, semicolons, tabs or bars, and it's never changed. It needs a `description` column, and may have a `group` column. For other headings, pass `--description-column NAME` and `--group-column NAME`.

The export has all of its columns, with the empty cells of `diameter`, `length` and `material` filled in. Any of those that's missing is added. Under a heading with a unit, such as `diameter_mm`, `Length (m)` or `Length in m`, a length is a bare number in that unit. Otherwise it's written as `12.5 mm`. The decimal mark is the one that your own diameters and lengths show. If they show both or neither, it's a comma in a file with semicolons, and else a point. Each field also gets a `_status` and a `_pattern` column:

| Status | Meaning | The pattern column has |
|-|-|-|
| `given` | The catalog already had it | |
| `confirmed` | You answered it | the rule that finds your answer, if there is one |
| `filled` | All patterns agree | the rule that found it, such as `the number after [# x], in mm by default`, where # is any number and "#" is that sign |
| `absent` | The description is like those that you said don't give it | |
| `review` | It's left empty | why, with the competing values and their rules |

For a set number of decimals, pass `--decimals N`, where N is from 1 to 6. Each diameter and length that's `filled` or `confirmed` is then padded with zeros to N places, counted in its column's unit. With `--decimals 2`, 8 mm is `8.00`, 1500 mm is `1.50` under `Length (m)`, and a heading with no unit gets `12.50 mm`. **Nothing is ever rounded,** so a size that needs more places keeps them: there, 1255 mm is `1.255`. Your own cells, empty cells, materials, the text of a dispute and the screen stay as they are. The option works with `--export` and with `e`, and isn't saved, so give it on each run.

Patterns can agree and still be wrong, about a kind of description that no example is like. So can `absent`. If a description has a number to choose, a size is `absent` only if each of its words was in a part that you said lacks that size. But familiar words can still mislead: after no length for `HEX NUT M8x1`, that of `HEX NUT M8x24` is `absent` until a pattern finds it. Look through the list (`b`) before you rely on an export.

## Splitting a group
Split a group when it has kinds of parts whose descriptions look alike but mean different things. The 1 in `HEX NUT M8x1` is a pitch, and the 24 in `COUPLING NUT M8x24` is a length. Once you've confirmed both, the question says that no pattern fits, and you'd have to answer every nut by hand. Splitting helps most in a catalog with no group column. Don't split more than you need, since each group learns its patterns, its materials and what's `absent` from its own examples alone.

At a question, `g` lists the words that some, but not all, of the group's parts have, with how many have each. If no question is left, open a part from `b` first. Only whole words count, in any case, so the A of `A2` isn't one, and nor is a number's unit. If no pattern fits some field, a `*` marks each word that would leave no such field in either group. Marked words come first, then this description's, then the commonest. If none is marked, it may take more than one split, or an answer may be wrong.

↑ ↓ move, Enter splits, and Esc changes nothing. The parts that have the word become a group of their own, such as `nuts / coupling`, and take their answers with them. The others keep the old name. You can split either again, and a part that has moved isn't taken by a later split of the group that it left.

Below the words are the splits made anywhere in this part's catalog group. Tab goes there, and `x` removes one, with any made inside it. `z` undoes making or removing a split, in turn with your answers.

Splits are saved at once in the answers file, so they hold in later sessions and for `--export`, and sort new rows too. While there's any, the export ends in a `pattern_group` column, with each row's group. Your own group column never changes.

## Inches
A size in inches or feet isn't converted, and no part of it can be chosen as a diameter or a length. A pattern whose rule lands on one finds nothing, so the pitch in `M8x1 L=2"` isn't taken for the length once you've taught `L=`. Answer nothing (`n`) for such a size. Parts in inches that are like that one may then be `absent`, while metric parts are still filled in or asked about.

A number with no unit is in doubt if only spaces, signs or `to` part it from a size in inches, as in `1 - ½"`, `1 to 2"`, `1 ¹/₂"` and `1/2"-20`. It isn't proposed, and waits until you've chosen one with the same signs or word between, and the size on the same side.

There are four limits:
- Those signs can mislead. Once you've chosen the 20 of `20 - 1/2"`, `1 - 1/2"` is filled in as 1 mm.
- `20 1/2"` might mean 20 mm with a half-inch thread, and nothing can settle that. It's treated as inches, and so is `M8 1/2"`. A number with its own unit, as in `13mm 1/2"`, can be chosen.
- Inches are known by a quote sign after the number, straight or curly, or by `in`, `inch`, `inches` or `Zoll`. So the 4 in `4x2"` is read as metric.
- Parts in inches count as alike if their numbers have the same places, labels and units, and they have no new word. If you answer that `HOSE 1/2" 500mm` has no diameter, then `HOSE 1/2" 13mm` has none either.

## Words beside a material
`STAINLESS STEEL` isn't `STEEL`, nor `PA66-GF30` `PA66`. So patterns whose rules end in `unless a word beside it is new` dispute a material until the word just before it, and the one just after it, have each stood on that side of a material that you confirmed in the group. Spaces and signs between don't count, and a number or its unit isn't a word.

Familiar words can still mislead. Once you've confirmed the `PA66` of `PA66 GF30`, `PA66-GF50` can be filled in as `PA66` too. And a word beyond a number isn't looked at, so `GF30 PA66` can be filled in as `PA66`, and `STAINLESS 316 STEEL` as `STEEL`.

## Numbers that may not be what they seem
`3/4` may be a fraction, `1 250` one number, and the 2 in `2cmL=3` or `2 mtrs` in a unit that wasn't recognized, or in `2x30cm`, `2*30cm` and `Ø2x0.2xL30cm` a later number's. Patterns whose rules end in `unless it's in doubt` dispute such a number until you've chosen one like it for that field and group. You can always choose it, and set its unit with `u`, but a fraction or `1 250` can't be chosen as a whole.

The M of `12 M/F`, `12 M-M` or `12 M.S.` isn't a unit, so the 12 is in doubt too, until you've chosen a number before the same two letters. Before any other letter or a longer word, as in `50 M/ROLL`, it means meters.

A comma before a digit is a decimal comma straight after `=`, `:`, `(`, `Ø` or the x between sizes, so `L=,5m` is 500 mm. After a space, as in `Ø8 ,5m`, it may only be a separator, so that's 5 m and in doubt. No key makes it 0.5, and once you've chosen one such number, the others' commas are taken for separators too. Any other comma is a separator, so `BRASS,5m`, `L,5m`, `8*,5m` and a description that begins with `,5m` can be filled in as 5 m.

Choosing from two numbers that may be one settles only pairs that are followed by the same word, or likewise by none. So the 40 of `40 100 PCS` settles `50 200 PCS`, and not `1 250 STEEL`. But that word can mislead: once you've chosen the 40 of `40 100 STEEL`, `1 250 STEEL` is filled in as 1 mm.

`Ø2, 5` and `Ø1e3` are two numbers each, and aren't in doubt, so they can be filled in as 2 and 1. A unit that looks like none that the program has heard of is still taken for an ordinary word.

## What's proved
The proofs are about what the program does when it doesn't crash. That it doesn't is only tested.

Reading a description is only tested: where each number and word begins and ends, which unit a number has, and what's in inches. Every rule below takes that reading as it comes, so a description that's misread can get a wrong value. For example, `L,5m` is read as 5 m, and the `12 M` of `12 M/FEM` as 12 m.

- **Patterns.** Every pattern in use gives your answer for every example in its group. That's checked whenever patterns are learned, and it's proved that those that fit are kept, and no others. Proposing good patterns, and enough of them to dispute a new material, a new word beside one or a number in doubt, is only tested.
- **Examples.** A group's examples for a field are exactly your present answers for that field in that group, so an answer that you withdraw or replace teaches nothing more. The patterns depend only on those examples and their order. That's the order of the catalog's rows, so sorting the catalog can change which fields are filled in. Each row belongs to the part with its catalog group and description, and each answer to the part and field that it names. That an answer fits its description is checked whenever one is loaded or given. Finding the group and the description in a row is only tested.
- **Splits.** Each part is in just one group: the one that its catalog group's splits send it to, in the order they were made. It's never under a word that it lacks, and no group learns from another. Regrouping the parts changes no answer. That the export is then the same as for a catalog that had those groups from the start is only tested. So are what counts as a word, the groups' names, the list of words with its marks, and which splits `x` and `z` take away.
- **Filling in.** A field that you haven't answered is filled in exactly when there are patterns and all of them find the same value. If two disagree, it's left for review. Your own answer always stands, and the other fields always go by the latest patterns.
- **`absent`.** A field is `absent` only if no pattern finds it, and each of the description's numbers and words has its like in an example where you answered nothing. A blank description passes that test too. For a size, words count only if there's a number to choose. A number after `L` is only like another after `L`, one in meters only like another in meters, and that example needs at least as many such numbers. The finer points of what counts as alike are only tested. Once the group has patterns and such an example, passing the test is also enough, except for a size in a group with an example that may be in inches.
- **Inches.** Your answers for parts in inches never make a size `absent` in a metric part: it would be `absent` without them too. A metric part here has a number to choose, and nothing that may be in inches. It's only tested that no size in inches is exported, that a pattern ends at one, and what happens to a part with both kinds of size.
- **Exact values.** When you or the patterns choose a number, its cell has every digit of that number as it's written in the row's description. A comma or a point between its digits is read as a decimal or a thousands mark, and a change of unit moves the digits by just the right number of places. Neither you nor a pattern can overrule a unit that was recognized. Recognizing the unit in a heading, and choosing the export's decimal mark, are only tested.
- **Decimals.** A size that's filled in has just the number of decimal places that the export was asked for, unless its last nonzero digit needs more, and then it ends at that digit. The rules on exact values and on the export hold for any such number. Reading `--decimals`, handing it to the export, and that your answers, the screen and the text of a dispute are unaffected, are only tested.
- **The export.** The CSV writer gets each row once and in order. Each missing field's value is in its own cell of its own row, with the right status, and no other cell of the catalog changes. `pattern_group` is added just when there's a split, and names the group of that row's part. Finding columns by their headings, naming the added ones, and reading and writing the CSV are only tested.
- **The rule beside a value** that's filled or confirmed is one of a pattern in use, and finds that value by itself. Its wording, and the text of a dispute, are only tested, by a separate reader that follows the exported words.
- **The queue.** While a part that isn't blank or skipped has a disputed field that one of its rows is missing, the queue's next question is such a part. The queue is empty just when no part that isn't blank or skipped has a missing field left for review. The order of other questions, and that the screen shows the queue's, are only tested.
- **Saving.** The step that saves a change reports success only once all present answers and splits have been passed to a save that succeeded. The file's format, that the step makes the change or takes it back, and that each key goes through it, are only tested, also with a power cut, a full disk and two sessions at once.

The screen and the keys are only tested. A script checks an export of 20,000 parts against exact fractions, with and without `--decimals`. Learning and exporting a group of that size takes about a second. Another script opens `g` and splits such a group, with 50 parts answered, in under two seconds each. Both take longer with more answers: there, about 10 seconds with 700.

## The code
| In src/ | What it has |
|-|-|
| exact, units, numerals, pieces, doubts | Exact numbers, metric units, thousands marks, splitting a description, and the numbers in it that are in doubt |
| choice, pattern | Picking pieces for a field, by hand and by a pattern |
| search, lesson, absence, findings | Proposing patterns, keeping those that fit, telling when a field is absent, and applying all that to a group |
| splits, division, offers | Words and splits, the product groups that they make of a catalog's group, and the words to offer |
| catalog, workbook, sorting, answer_file, export | The CSV, its groups and the queue, the saved answers, and the result |
| guess, form, app, the views, main | Proposals, the session and the screen |
