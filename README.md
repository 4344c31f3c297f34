# Dimensions from Descriptions
This terminal program fills in a catalog's missing diameters, lengths and materials from descriptions such as `HEX BOLT M8x40 A2`. You confirm a few parts, and it learns patterns for each product group from your answers. It fills in a field only when all of its patterns agree, and it asks you about the parts where they don't.

Patterns can agree and still be wrong, so read the [known limits](#known-limits), and look through the list of parts (`b`) before you rely on an export.

## A first run
Build the program, and open the sample catalog:

    stet build
    tmp/main sample/parts.csv

It splits the first description into pieces, and proposes one for each field:

    ╭ Part in rods ──────────────────────────────────────────────────────────────╮
    │ ROD Ø12,5 L=1,5m BRASS                                                     │
    │                                                                            │
    │  ROD │ Ø │ 12,5 │ L │ = │ 1,5m │ BRASS │                                   │
    │             D              L       M                                       │
    ╰────────────────────────────────────────────────────────────────────────────╯
    > Diameter  12.5 mm                          no examples in this group yet
      Length    1500 mm (1,5m)                   no examples in this group yet
      Material  BRASS                            no examples in this group yet

All three are right, so press Enter. That settles 11 fields. The next question is `ROD Ø20 L=75cm BRASS`, because the patterns disagree about its length. The proposal of 750 mm is right, so press Enter again. Then press `e` to export, and `q` to quit. The export is filled.csv, and these are its header and three of its rows:

    id,group,description,diameter_mm,length_mm,material,diameter_status,diameter_pattern,length_status,length_pattern,material_status,material_pattern
    1001,bolts,HEX BOLT M8x40 A2,,,,review,no examples in this group yet,review,no examples in this group yet,review,no examples in this group yet
    2001,rods,"ROD Ø12,5 L=1,5m BRASS",12.5,1500,BRASS,confirmed,"the number after [ø], in mm by default",confirmed,"the number after [=], if it has a unit",confirmed,the known material
    2002,rods,ROD Ø8 L=2m BRASS,8,2000,BRASS,filled,"the number after [ø], in mm by default",filled,"the number after [=], if it has a unit",filled,the known material

You confirmed part 2001, the patterns filled in 2002, and the bolts have yet to be asked about. Each answer is saved in answers.json as you give it, so run the program again to carry on until no questions are left.

## Keys and options
| Key | What it does |
|-|-|
| ← → or `h` `l` | Moves the choice to another piece |
| ↑ ↓, `k` `j` or Tab | Goes to another field |
| `n` | Says that the description doesn't give this field. Use it for a size in inches too |
| `u` | Changes the unit of a number that has none written |
| `t` | Reads a number such as 1,250 as thousands, or as a decimal again |
| `+` or `=`, `-` | Takes one more piece into a material, or one fewer |
| Enter, `s`, `z` | Confirms the part's fields, skips the part, or undoes the last change |
| `b`, `a` | Lists all parts, or those that you answered. There Enter opens one, `x` withdraws its answers and Esc goes back |
| `p` | Lists the patterns in use for this field |
| `g` | Splits this part's group by a word, or removes a split |
| `e`, `q` | Exports, or quits |

| Option | What it does |
|-|-|
| `--export` | Exports from the saved answers, without asking anything |
| `--answers FILE`, `--out FILE` | Uses other files than answers.json and filled.csv |
| `--description-column NAME`, `--group-column NAME` | Uses other headings than `description` and `group` |
| `--decimals N` | Pads the sizes that are filled in or confirmed to N places, from 1 to 6, for this run |

## The catalog and the export
The catalog is a UTF-8 CSV file, separated by commas, semicolons, tabs or bars, and it's never changed. It needs a description column, and may have a group column.

The export has all of its columns, with the empty cells of `diameter`, `length` and `material` filled in. Any of those that's missing is added. Under a heading with a unit, such as `diameter_mm`, `Length (m)` or `Length in m`, a size is a bare number in that unit. Otherwise it's written as `12.5 mm`. Each field also gets a status and a pattern:

| Status | Meaning | The pattern column has |
|-|-|-|
| `given` | The catalog already had it | |
| `confirmed` | You answered it | the rule that finds your answer, if there is one |
| `filled` | All patterns agree | the rule that found it, where # is any number and "#" is that sign |
| `absent` | The description is like those that you said don't give it | |
| `review` | It's left empty | why, with any competing values and their rules |

## Splitting a group
The 1 in `HEX NUT M8x1` is a pitch, and the 24 in `COUPLING NUT M8x24` is a length. Once you've confirmed both, no pattern fits the group. Press `g`, choose `coupling` and press Enter, and the parts with that word become the group `nuts / coupling`. A `*` marks each word that would let patterns fit. If no question is left, open a part from `b` first. To remove a split, press `g`, Tab and `x`.

Each group learns from its own examples alone, so don't split more than you need. Splits are saved with your answers, and the export then names each row's group in a last column, `pattern_group`.

## What's proved, and what's only tested
The proofs are about what the program does when it doesn't crash. They take the reading of a description as it comes, so one that's misread can still get a wrong value. These are proved:

- **Patterns.** Every pattern in use gives your answer for every example in its group. That's checked whenever patterns are learned, and it's proved that those that fit are kept, and no others.
- **Examples.** A group's examples are exactly your present answers in that group, and its patterns depend only on those and their order. Each row belongs to the part with its catalog group and description, and each answer to the part and field that it names.
- **Filling in.** Your own answer always stands. Any other field is filled in exactly when there are patterns and all of the latest ones find the same value, and it's left for review if two disagree.
- **Exact values.** A size's cell has every digit of the chosen number, moved by just the right number of places for its unit. It has the decimal places that the export was asked for, or just as many more as it needs. Nothing can overrule a unit that was recognized.
- **`absent`.** A field is `absent` only if no pattern finds it, and each of the description's numbers and words has its like in an example where you answered nothing. For a size, words count only if there's a number to choose. A number after `L` is only like another after `L`, and one in meters like another in meters, and the example needs at least as many. Once the group has patterns and such an example, that's also enough, except for a size in a group with an example that may be in inches.
- **Inches.** If a part has a number to choose and nothing that may be in inches, a size that's `absent` there would be `absent` without your answers for parts in inches too.
- **Splits.** Each part is in just the group that the splits send it to, and never under a word that it lacks. No group learns from another, and regrouping changes no answer.
- **The export.** The CSV writer gets each row once and in order. Each missing field's value is in its own cell with the right status, and no other cell of the catalog changes. The rule beside a value is one of a pattern in use, and finds that value by itself. `pattern_group` is added just when there's a split, and names the row's group.
- **The queue.** Leaving aside blank and skipped parts, the next question is one with a disputed missing field while there is any, and the queue is empty just when no missing field is left for review.
- **Saving.** The step that saves a change reports success only once all present answers and splits have been passed to a save that succeeded.

That an answer fits its description is checked whenever one is loaded or given. Everything else is only tested, including:

- reading a description: its numbers, words and units, and what's in inches or in doubt
- proposing enough patterns to dispute a new material, a new word beside one or a number in doubt
- that no size in inches is exported, and the finer points of what's alike for `absent`
- reading and writing the CSV, its headings and decimal mark, the options, and the wording of rules
- the words to split by, removing a split, and that a split group exports as if it had always been two
- the screen, the keys, the order of other questions, and that the program doesn't crash
- the answers file, also with a power cut, a full disk and two sessions at once.

`stet prove` runs the proofs, and `stet test --scripts` the tests. One script checks an export of 20,000 parts against exact fractions, which takes the program about a second.

## Known limits
Most of these depend on what else you've confirmed in the group.

### A wrong value can be exported
- **A pitch can be taken for the length.** `STUD M8x1 L=40` can be 1 mm long, even after you've taught `L=`.
- **A pattern can pass over inches.** A rule that goes by the unit gives `HOSE Ø1/2" L=500mm` a diameter of 500 mm.
- **An unknown unit is taken for mm.** `L=2 mètres` and `L=2 (m)` are 2 mm, and `L=500µ` is 500 mm. The m of `50 mxLG.50` is missed too.
- **Some inches are read as metric,** as in `Ø2 (in)`, `Ø2&quot;` and the 4 of `4x2"`.
- **An M can be taken for meters.** `12 M/FEM` is 12 m, though `12 M/F` is asked about.
- **A decimal mark with no zero before it can be lost.** `8xØ.5` is read as 5, and `L,5m` as 5 m. `Ø8 ,5m` is asked about, but no key makes it 0.5.
- **A number can be cut short.** `Ø2, 5` is 2 mm, `Ø1e3` is 1 mm, and `L=1 m 50` is 1000 mm.
- **A comma can join two numbers.** `BOLT,M8X40,50 PCS` is 40.5 mm long.
- **One answer settles a thousands mark in every unit.** After `1,250m` as a decimal, `2,500mm` is 2.5 mm. After `1,250mm` as thousands, `2,500m` is 2.5 km.
- **One answer settles every number with the same doubt.** After the 40 of `40 100 STEEL`, `1 250 STEEL` is 1 mm. After the 20 of `20 - 1/2"`, so is `1 - 1/2"`. After the 2 of `1/2`, that of `1/2 mtrs` is 2 mm.
- **A size can also be taken for the material.** Once 304 is a known material, it can be both the length and the material of `PTFE Ø10 304`.
- **A material can lose a part of its name.** After the `PA66` of `PA66 GF30`, `PA66 GF50` is `PA66` too. So is `GF30 PA66`, and `STAINLESS 316 STEEL` is `STEEL`.
- **Two catalogs in one folder teach each other,** unless each has its own `--answers`. After `CABLE L=50` as 50 m in one, `ROD L=500` is 500 m in the other.
- **The export can have the wrong decimal mark.** If a catalog has semicolons, and all its sizes have three decimals like `0.750`, `--decimals 3` puts `1,500` beside them.

### A field can wrongly be `absent`
- **Familiar words can hide a size.** After no length for `HEX NUT M8x1`, `HEX NUT M8x24` has none.
- **A part in inches can hide a metric size.** After no diameter for `HOSE 1/2" 500mm`, `HOSE 1/2" 13mm` has none.
- **Numbers joined by commas can hide a size.** After no diameter for `BALL,Ø1/2",STEEL`, `BALL,Ø12.5,316,STEEL` has none, and no key can choose its 12.5.
- **`IN` and `FT` always mean inches and feet.** No key can choose the 12 of `BALL Ø12 IN BRASS` or the 40 of `BOLT M8x40 FT`, and an answer of nothing makes their like `absent`.
- **A blank description can count as settled.** After no length for `HEX NUT M8`, a blank row's length is `absent`.

### Files
- **`--out` replaces any file without asking,** such as another catalog, except this run's catalog and answers.
- **A good export can be replaced by an emptier one.** `--export` with a mistyped `--answers` fills in nothing and exits with 0, and `e` exports a session's old answers after another session has saved.
- **`e` exports the catalog as it was when the session began,** so a row that was added since is left out.
- **A stray quote can join two rows.** `1,"HEAVY BOLT M8` followed by `2,BOLT 2"` is one part.
- **A catalog with a heading such as `Material Status` or `Material pattern` is refused,** since it looks like an export.

### More to do by hand
- **Some sizes can't be chosen.** Inches aren't converted, `1 250` and `1/2 m` can't be chosen as a whole, and the 20 of `20 1/2"` counts as inches.
- **Mixed units can leave a group with no pattern.** None fits if the 5 of `5x10cm` is confirmed in cm, and that of `5x12` in mm.
- **Sorting the catalog can change what's filled in.** The diameter of `ROD Ø32 L=396 NBR` can go from `review` to 32 when the answered rows are reversed.
- **`--decimals` never rounds,** so with `--decimals 1`, 6.35 stays `6.35` without a notice.
- **Many answers or many different words make it slow.** With 700 of 20,000 parts answered, `g` or a split takes 10 seconds or more. Exporting 5,000 parts whose sizes stand among random words takes a minute with 100 answered.

## The code
NOTES.md has the exact rules. Each .tests file is named for its subject, such as doubts, inches or absence, and helpers.tests has what they share.

| In src/ | What it has |
|-|-|
| exact, units, numerals | Exact numbers, metric units, and numerals with their marks |
| chars, pieces, reading, description | Classes of characters, a description's pieces, splitting it into those, and the result |
| unit_words, inches, labels | The unit after a number, sizes in inches, and the labels between sizes |
| doubts, unit_lookalikes, material_words | Numbers in doubt, what looks like a unit, and the words beside a material |
| choice, pattern, wariness | Picking pieces for a field by hand or by a pattern, and what makes a pattern wait for you |
| search, lesson, absence, findings | Proposing patterns, keeping those that fit, telling when a field is absent, and applying all that to a group |
| splits, division, offers | Words and splits, the product groups that they make, and the words to offer |
| catalog, workbook, sorting, export | The CSV, its groups and the queue, and the result |
| answer_file, earlier_readings | The saved answers, and what becomes of those that earlier versions saved |
| guess, form, app, the views, main | Proposals, the session and the screen |
