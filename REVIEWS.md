# Reviews

## 2027-01-07, at 7e34b21
I read the code, and ran the built program with `--export` and on a terminal. I tried about 150 odd descriptions (units, inches, fractions, marks and materials), damaged and unusual CSV, `--decimals`, reordered rows, splits with removal and undo, two sessions at once, a cut answers file, links to the catalog and the answers, tiny windows, and up to 200,000 parts. I saw no panic, and no lost answer or catalog cell.

Each case below is one group. Answers are given as diameter, length and material, with sizes in mm.

### Bugs, worst first
1. **The M of `M/F` is read as meters, and that can't be corrected.**
   - Input: a catalog of `SPACER M3 L=10 BRASS`, `SPACER M4 L=20 F/F BRASS`, `SPACER M3 L=12 M/F BRASS` and `SPACER M3 L=15 F/F BRASS`. Press Enter at both questions, and then `e`.
   - Right: the third part is 12 mm long, or is asked about. M/F is male/female, the usual way to describe a spacer.
   - Seen: "No questions are left", and its length is `12000`, `filled`. Opened from `b`, the piece is `12 M` and `u` does nothing, so no key gives 12 mm. `M-F` and `M.S.` (mild steel) are read the same way.
2. **A new material that contains a confirmed one is filled in as that one.**
   - Input: confirm `BOLT M8x40 STEEL` (8, 40, STEEL), `BOLT M10x60 PA66 WHITE` (10, 60, PA66) and `BOLT M6x20 HEX STEEL` (6, 20, STEEL). The catalog also has `BOLT M8x50 STAINLESS STEEL` and `BOLT M8x50 PA66-GF30`.
   - Right: both materials are left for review. NOTES.md says that each new material is asked about once in each group, and stainless steel isn't steel.
   - Seen: `STEEL` and `PA66`, both `filled`. The stainless bolt has no field for review, so it's never asked about. `STAINLESS-STEEL` and `S/STEEL` become `STEEL` too.
3. **A decimal comma with no zero before it is dropped, so the size is ten times too large.**
   - Input: confirm `ROD Ø8 L=2m BRASS` (8, 2000, BRASS) and `BRASS ROD 3m Ø20` (20, 3000, BRASS). The catalog also has `ROD Ø8 L=,5m BRASS`.
   - Right: 500, as `L=.5m` gives, or else review. SPEC.md says that decimal commas are handled exactly.
   - Seen: `5000`, `filled`.
4. **The whole number of some sizes in inches is exported as millimeters.**
   - Input: confirm `PIPE Ø20 PVC` (20), `DIN 8061 PIPE Ø32 PN 10 PVC` (32) and `PIPE Ø32 GREY PVC 5 PCS` (32), each with no length and PVC. The catalog also has `PIPE Ø1 - ½" BLUE PVC`, and the same with `1.½"`, `1+1/2"`, `1_1/2"`, `1 & 1/2"` and `1 to 2"`, and `PIPE Ø1 ¹/₂" PVC`.
   - Right: no diameter is filled in, by rule 7. Each has an inch mark that README.md lists, and `1 - 1/2"` does wait for review.
   - Seen: each diameter is `1`, `filled`.
5. **A blank description is called `absent`.**
   - Input: a catalog with an `id` column, `HEX NUT M8 STEEL` and a row whose description is empty. Press Enter (8, nothing, STEEL), and then `e`.
   - Right: all three fields of the blank row are `review`. NOTES.md says that a blank description "stays for review".
   - Seen: its length is `absent`, and counts as settled. Once each field has had an answer of nothing, all three are, and the row drops out of the review altogether.
6. **Sorting the catalog changes what's filled in.**
   - Input: confirm `BOLT 31 x 106 COPPER` (31, 106, COPPER), `TUBE 1.4301 Ø37 L=392 WELDED` (37, 392, 1.4301) and `WIRE PVC Ø3x114mm` (3, 114, PVC). The catalog also has `ROD Ø32 L=396 NBR`. Export, reverse the order of those three rows, and export again.
   - Right: the same result twice. README.md said that the patterns depend on the answers and nothing else.
   - Seen: the rod's diameter is `review`, and then `32`, `filled`. Reversing the rows changed the result in 5 of 150 random catalogs. The changes that I looked at were all between `review` and the right value.

### For the owner to decide
README.md or NOTES.md names each of these, and I saw each one. The first five put a wrong size or status in the export without warning.
- **A pitch can be filled in as the length, even after `L=` is taught.** Confirm `BOLT M8x40 A2`, `BOLT M10x60 ZN A2 100 PCS`, `STUD M8 L=60mm A2` and `STUD M8 A2 L=7cm`. Then `STUD M8x1 L=40 A2` is 1 mm long.
- **An unknown unit is taken for mm.** Once lengths with no unit are taught, `L=2 mètres` and `L=2 (m)` are 2 mm, and `L=500µ` is 500 mm. `Ø2 (in)`, `Ø2&quot;` and the 4 of `Ø4x2"` are metric too.
- **A number that has a space in it can be cut short.** `Ø2, 5` is 2 mm. After choosing the 40 of `BAR L=40 100 STEEL`, `BAR L=1 250 STEEL` is 1 mm long.
- **Familiar words can hide a size.** After no length for `HEX NUT M8x1 A2`, that of `HEX NUT M8x24 A2` is `absent`.
- **So can a part in inches.** After no diameter for `HOSE 1/2" 500mm`, that of `HOSE 1/2" 13mm` is `absent`.
- **`--decimals 1` leaves 6.35 as `6.35`,** with no notice, so a price list can have uneven places. It's the open question in NOTES.md.

These three aren't named there:
- **A good export can be replaced by an emptier one.** A session that has been told "something else has changed the answers file" still exports its old answers with `e`. So does `--export` with a mistyped `--answers`, which exports none and exits with 0. The saved answers are unharmed.
- **A stray quote can join two rows.** `1,"HEAVY BOLT M8` followed by `2,BOLT 2"` is one part. That's valid CSV, but inch marks make it likelier here.
- **Exporting is slow if the words beside the sizes hardly ever repeat.** With 5,000 made-up parts whose numbers stand among random words, it took 57 s with 100 parts answered, and over 100 s with 300. Lifelike catalogs of 20,000 parts took under 3 s with 300.
