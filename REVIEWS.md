# Reviews

## 2027-01-07, at 7e34b21
I read the code, and ran the built program with `--export` and on a terminal. I tried about 150 odd descriptions (units, inches, fractions, marks and materials), damaged and unusual CSV, `--decimals`, reordered rows, splits with removal and undo, two sessions at once, a cut answers file, links to the catalog and the answers, tiny windows, and up to 200,000 parts. I saw no panic, and no lost answer or catalog cell.

Each case below is one group. Answers are given as diameter, length and material, with sizes in mm.

### Bugs, worst first
1. **The M of `M/F` is read as meters, and that can't be corrected.**
   - Input: a catalog of `SPACER M3 L=10 BRASS`, `SPACER M4 L=20 F/F BRASS`, `SPACER M3 L=12 M/F BRASS` and `SPACER M3 L=15 F/F BRASS`. Press Enter at both questions, and then `e`.
   - Right: the third part is 12 mm long, or is asked about. M/F is male/female, the usual way to describe a spacer.
   - Seen: "No questions are left", and its length is `12000`, `filled`. Opened from `b`, the piece is `12 M` and `u` does nothing, so no key gives 12 mm. `M-F` and `M.S.` (mild steel) are read the same way.
2. **A new material that contains a confirmed one is filled in as that one.**
   - Input: confirm `BOLT M8x40 STEEL` (8, 40, STEEL), `BOLT M10x60 PA66 WHITE` (10, 60, PA66) and `BOLT M6x20 HEX STEEL` (6, 20, STEEL). The catalog also has `BOLT M8x50 STAINLESS STEEL` and `BOLT M8x50 PA66-GF30`.
   - Right: both materials are left for review. NOTES.md says that each new material is asked about once in each group, and stainless steel isn't steel.
   - Seen: `STEEL` and `PA66`, both `filled`. The stainless bolt has no field for review, so it's never asked about. `STAINLESS-STEEL` and `S/STEEL` become `STEEL` too.
3. **A decimal comma with no zero before it is dropped, so the size is ten times too large.**
   - Input: confirm `ROD Ø8 L=2m BRASS` (8, 2000, BRASS) and `BRASS ROD 3m Ø20` (20, 3000, BRASS). The catalog also has `ROD Ø8 L=,5m BRASS`.
   - Right: 500, as `L=.5m` gives, or else review. SPEC.md says that decimal commas are handled exactly.
   - Seen: `5000`, `filled`.
4. **The whole number of some sizes in inches is exported as millimeters.**
   - Input: confirm `PIPE Ø20 PVC` (20), `DIN 8061 PIPE Ø32 PN 10 PVC` (32) and `PIPE Ø32 GREY PVC 5 PCS` (32), each with no length and PVC. The catalog also has `PIPE Ø1 - ½" BLUE PVC`, and the same with `1.½"`, `1+1/2"`, `1_1/2"`, `1 & 1/2"` and `1 to 2"`, and `PIPE Ø1 ¹/₂" PVC`.
   - Right: no diameter is filled in, by rule 7. Each has an inch mark that README.md lists, and `1 - 1/2"` does wait for review.
   - Seen: each diameter is `1`, `filled`.
5. **A blank description is called `absent`.**
   - Input: a catalog with an `id` column, `HEX NUT M8 STEEL` and a row whose description is empty. Press Enter (8, nothing, STEEL), and then `e`.
   - Right: all three fields of the blank row are `review`. NOTES.md says that a blank description "stays for review".
   - Seen: its length is `absent`, and counts as settled. Once each field has had an answer of nothing, all three are, and the row drops out of the review altogether.
6. **Sorting the catalog changes what's filled in.**
   - Input: confirm `BOLT 31 x 106 COPPER` (31, 106, COPPER), `TUBE 1.4301 Ø37 L=392 WELDED` (37, 392, 1.4301) and `WIRE PVC Ø3x114mm` (3, 114, PVC). The catalog also has `ROD Ø32 L=396 NBR`. Export, reverse the order of those three rows, and export again.
   - Right: the same result twice. README.md said that the patterns depend on the answers and nothing else.
   - Seen: the rod's diameter is `review`, and then `32`, `filled`. Reversing the rows changed the result in 5 of 150 random catalogs. The changes that I looked at were all between `review` and the right value.

### For the owner to decide
README.md or NOTES.md names each of these, and I saw each one. The first five put a wrong size or status in the export without warning.
- **A pitch can be filled in as the length, even after `L=` is taught.** Confirm `BOLT M8x40 A2`, `BOLT M10x60 ZN A2 100 PCS`, `STUD M8 L=60mm A2` and `STUD M8 A2 L=7cm`. Then `STUD M8x1 L=40 A2` is 1 mm long.
- **An unknown unit is taken for mm.** Once lengths with no unit are taught, `L=2 mètres` and `L=2 (m)` are 2 mm, and `L=500µ` is 500 mm. `Ø2 (in)`, `Ø2&quot;` and the 4 of `Ø4x2"` are metric too.
- **A number that has a space in it can be cut short.** `Ø2, 5` is 2 mm. After choosing the 40 of `BAR L=40 100 STEEL`, `BAR L=1 250 STEEL` is 1 mm long.
- **Familiar words can hide a size.** After no length for `HEX NUT M8x1 A2`, that of `HEX NUT M8x24 A2` is `absent`.
- **So can a part in inches.** After no diameter for `HOSE 1/2" 500mm`, that of `HOSE 1/2" 13mm` is `absent`.
- **`--decimals 1` leaves 6.35 as `6.35`,** with no notice, so a price list can have uneven places. It's the open question in NOTES.md.

These three aren't named there:
- **A good export can be replaced by an emptier one.** A session that has been told "something else has changed the answers file" still exports its old answers with `e`. So does `--export` with a mistyped `--answers`, which exports none and exits with 0. The saved answers are unharmed.
- **A stray quote can join two rows.** `1,"HEAVY BOLT M8` followed by `2,BOLT 2"` is one part. That's valid CSV, but inch marks make it likelier here.
- **Exporting is slow if the words beside the sizes hardly ever repeat.** With 5,000 made-up parts whose numbers stand among random words, it took 57 s with 100 parts answered, and over 100 s with 300. Lifelike catalogs of 20,000 parts took under 3 s with 300.

## 2027-01-07, at 53cfcb7
A second look at the same code, where the review above didn't go. Its findings still stand, and aren't repeated here. I read the code, and ran the built program with:
- about 80 more descriptions, chiefly with shared units, materials that are numbers, and commas between attributes, and 160,000 of random Unicode
- about 50 CSV files with odd headings and dialects, pipes, hard links, a catalog replaced during a session, and two catalogs in one folder
- 120 sessions of 300 random keys. In each, `e` and `--export` wrote the same file, and undoing everything left no answer or split.
- 18 lifelike catalogs of over 1,000 parts, answered truthfully through the answers file until nothing was left for review. That took 12 to 19 answers each, and no value was wrong.
- sessions with 3,000 groups and 12,000 answered parts, descriptions of 200 words, and one cell of 3,000 lines. Starting took at most 2 s, and confirming, splitting or exporting under 1 s.

I saw no panic, and no lost answer or catalog cell. Each case below is one group, and answers are given as above.

### Bugs, worst first
1. **A size that shares a later unit is filled in ten times too small.**
   - Input: a catalog of `TUBE Ø20xL500 PVC` and `TUBE Ø3xL50cm PVC`. Press Enter (20, 500, PVC), and then `e`.
   - Right: the second diameter is 30 mm, or is asked about. NOTES.md says that a number "that may share the next number's unit" waits for review, and the 3 of `TUBE 3x50cm PVC` does.
   - Seen: "No questions are left", and the diameter is `3`, `filled`. So is that of `TUBE 3*50cm PVC` after confirming `TUBE 20*500 PVC`, and that of `TUBE 3x0.2x50cm PVC` after `TUBE 20x2x500 PVC` (20, 500, PVC).
2. **A part's length is also filled in as its material.**
   - Input: confirm `ROD Ø8 L=500 316` (8, 500, 316), `304 BAR L=200 Ø20` (20, 200, 304), `BAR 316 L=100 Ø12 H9` (12, 100, 316) and `DIN 668 304 ROD Ø5 L=40` (5, 40, 304). The catalog also has `ROD Ø10 L=304 PTFE`.
   - Right: the material is left for review, as it is with `L=305`. PTFE is new, and NOTES.md says that each new material is asked about once in each group.
   - Seen: the length and the material are both `304`, from the same piece. All three fields are `filled`, so the PTFE rod is exported as stainless steel with no question. `ROD Ø8 L=316 BRONZE` is `316` in the same way.
3. **A pattern passes over a diameter in inches, and fills in another number.**
   - Input: confirm `HOSE 12mm 5m PVC` (12, 5000, PVC) and `PVC AIR LINE 10m 8mm` (8, 10000, PVC). The catalog also has `HOSE Ø1/2" L=500mm PVC` and `HOSE Ø1/2" 5m WALL 2mm PVC`. Export.
   - Right: neither diameter is filled in. Rule 10 says that "a pattern never passes over a size in inches to fill the field from another number".
   - Seen: the diameters are `500` and `2`, both `filled`, by `the number written in mm`. Their other fields are `review`, so the queue would still come to these two parts.
4. **An answer for a part in inches makes a metric diameter `absent`.**
   - Input: a catalog of `BALL,Ø1/2",STEEL` and `BALL,Ø12.5,316,STEEL`, quoted as CSV. Press Enter (nothing, nothing, STEEL), and then `e`.
   - Right: the second diameter is left for review, by rule 8, as that of `BALL,Ø8,STEEL` is. The part has nothing in inches.
   - Seen: "No questions are left", and it's `absent`. So is that of `BALL,Ø8,1.4301`. No key can choose the 12.5 either.
5. **A catalog with its own `Material Status` column can't be opened.**
   - Input: the header `id,description,Material Status`, and the row `1,ROD Ø6.35 L=1.5m BRASS,active`.
   - Right: it opens. README.md only asks for a `description` column, this is a usual heading in a stock system, and the file has none of an export's five other added columns.
   - Seen: exit 1, with `it has a column "Material Status", as an export does, so open the original`. It is the original, and no option gets past that. `Material pattern` is refused too.

### For the owner to decide
NOTES.md names the rule behind each of these, and I saw each one. They all put a wrong or misleading size or status in the export without warning.
- **Two catalogs in one folder teach each other,** since both use answers.json by default. Confirm `CABLE Ø8 L=50 PVC` as 50 m in one. In another, with no group column either and no answers of its own, `ROD Ø10 L=500 PVC` is then exported as 500000 mm.
- **One answer settles a mark in every unit.** After `L=1,250m` is confirmed as a decimal, and `L=300mm` too, `L=2,500mm` is 2.5 mm. After `L=1,250mm` as thousands, and `L=3m`, `L=2,500m` is 2.5 km.
- **A comma between attributes can join two numbers.** Confirm `BOLT,M8X40,ZN,STEEL`, `SCREW,HEX,M10X60,A2` and `STEEL STUD M6X20`. Then `BOLT,M8X40,50 PCS,STEEL` is 40.5 mm long.
- **`IN` and `FT` can hide a metric size.** After no diameter for `BALL Ø1/2" BRASS`, that of `BALL Ø12 IN BRASS` is `absent`. No key can choose the 40 of `BOLT M8x40 FT STEEL` (full thread), and once it's answered with nothing, such bolts' lengths are `absent`.
- **A catalog whose sizes all have three decimals can get the other mark.** With semicolons, its own `0.750` and `12.500`, and `--decimals 3`, the export puts `1,500` and `6,350` in the same columns. Those read as thousands there.

These three aren't named there:
- **A length in two parts can be cut short.** Confirm `ROD Ø8 L=2m BRASS` and `BRASS BAR L=300mm 5 PCS Ø20`. Then `ROD Ø8 L=1 m 50 BRASS` is 1000 mm long, though `1m50` waits for review.
- **`--out` replaces any file but this run's catalog and answers,** without asking. It overwrote another catalog, and also answers.json when `--answers` named another file.
- **`e` exports the catalog as it was when the session began.** Rows and columns that were added since are left out, with no notice.
