// A catalog, sorted into product groups, with the editor's answers and the queue of questions.
part sorting

import ./catalog { Catalog }
import ./choice { Answers, Choice, Field }
import ./description { Description }
import ./division { Division, Place, ProductGroup }
import ./findings { Findings, Outcome, ReviewReason }
import ./splits { Split, made_in }

// A part is a description in one of the catalog's groups. Rows that have both in common are one
// part. No split changes a part's id or its name.
pub data PartId { group: Size, part: Size }

pub data PartName { group: Text, description: Text }

spec fn is_row_of(catalog: Catalog, row: Size, name: PartName) -> Bool {
  row < catalog.rows.size
    and catalog.group(row) == name.group
    and catalog.description(row) == name.description
}

// Answers name their part by its text, so that they outlast a change to the catalog's order.
pub data Answer { group: Text, description: Text, field: Field, choice: Choice }

type Part { rows: List<Size> = [] }

// One of the catalog's own groups.
type Group { name: Text, parts: List<Part>, division: Division }
  claim @parts.size == @division.descriptions.value.size
  claim @division.descriptions.value.all_distinct(description => description.text)

pub type Workbook {
  pub readonly catalog: Catalog,
  // These are in the order that they were made, and some may have no parts.
  pub readonly splits: List<Split>,
  // Every part, in the order of the catalog's groups.
  pub readonly ids: List<PartId>,
  // The part that each of the catalog's rows belongs to.
  pub readonly row_parts: List<PartId>,
  groups: List<Group>,
}
  claim @groups.all_distinct(group => group.name)
  claim every id: PartId { @ids.has(id) == is_part(@groups, id) }

  // A split never reaches into another of the catalog's groups.
  claim every group in @groups { group.division.splits == made_in(@splits, group.name) }

  // A row belongs to the part that has its group and its description.
  claim @row_parts.size == @catalog.rows.size
  claim every row, id in @row_parts {
    is_part(@groups, id) and is_row_of(@catalog, row, name_of(@groups, id))
  }
  claim every id: PartId {
    every row: Size { has_row(@groups, id, row) == (@row_parts.get(row) == id) }
  }

spec fn is_part(groups: [Group], id: PartId) -> Bool {
  id.group < groups.size and id.part < groups[id.group].parts.size
}

spec fn name_of(groups: [Group], id: PartId) -> PartName {
  if not is_part(groups, id) { return PartName { group: "", description: "" } }
  group = groups[id.group]
  PartName {
    group: group.name,
    description: group.division.descriptions.value.get(id.part)?.text else "",
  }
}

spec fn has_part(groups: [Group], name: PartName) -> Bool {
  any id: PartId { is_part(groups, id) and name_of(groups, id) == name }
}

spec fn has_row(groups: [Group], id: PartId, row: Size) -> Bool {
  is_part(groups, id) and groups[id.group].parts[id.part].rows.has(row)
}

spec fn answer_of(groups: [Group], id: PartId, field: Field) -> Choice? {
  if is_part(groups, id) { groups[id.group].division.answer(id.part, field) } else { none }
}

spec fn Answer.part_name(self) -> PartName { PartName { group: @group, description: @description } }

spec fn last_answer(answers: [Answer], name: PartName, field: Field) -> Choice? {
  last = try answers.last()
  if last.part_name() == name and last.field == field { return last.choice }
  last_answer(answers[..answers.size - 1], name, field)
}

// An answer about a part that has left the catalog is still an example, so that part is kept, with
// no rows.
pub fn Workbook.new(
  take catalog: Catalog,
  answers: [Answer] = [],
  splits: [Split] = [],
) -> Workbook {
  claim result.catalog == old catalog and result.splits == splits

  // Each answer goes to the part and the field that it names, and to no other.
  claim every answer in answers { has_part(result.groups, answer.part_name()) }
  claim every id in result.ids {
    every field: Field {
      answer_of(result.groups, id, field) == last_answer(answers, name_of(result.groups, id), field)
    }
  }

  groups = sort_into_groups(catalog, answers, splits)
  ids = part_ids(groups)
  row_parts = parts_of_rows(groups, ids, catalog.rows.size)
  Workbook { catalog, splits, ids, row_parts, groups }
}

pub fn Workbook.set_splits(edit self, splits: [Split]) {
  claim @splits == splits and @catalog == old @catalog and @ids == old @ids

  // No answer is lost or changed.
  claim every id: PartId {
    name_of(@groups, id) == name_of(old @groups, id) and every field: Field {
      answer_of(@groups, id, field) == answer_of(old @groups, id, field)
    }
  }

  for edit group in @groups { group.division.set_splits(made_in(splits, group.name)) }
  @splits = splits
}

pub fn Workbook.catalog_group(self, id: PartId) -> Str { @groups[id.group].name }

pub fn Workbook.product_group(self, id: PartId) -> read ProductGroup {
  claim result.members[@place(id).at] == id.part
  claim result.trail == splits.trail_of(made_in(@splits, @catalog_group(id)), @description(id))

  @groups[id.group].division.group_of(id.part)
}

pub fn Workbook.place(self, id: PartId) -> Place { @groups[id.group].division.places[id.part] }

// The parts of this one's product group, but for any that have left the catalog and whose answers
// have been withdrawn. Those are kept only so that the withdrawal can be undone.
pub fn Workbook.parts_beside(self, id: PartId) -> List<PartId> {
  @product_group(id).members.map(part => PartId { ..id, part }).filter(other => {
    not @rows(other).is_empty() or @part_answers(other).any(answer => answer is not none)
  })
}

// The name of the part's product group.
pub fn Workbook.group_name(self, id: PartId) -> Text {
  splits.group_name(@catalog_group(id), @product_group(id).trail)
}

pub fn Workbook.description(self, id: PartId) -> read Description {
  @groups[id.group].division.descriptions.value[id.part]
}

pub fn Workbook.rows(self, id: PartId) -> [Size] { @groups[id.group].parts[id.part].rows }

pub fn Workbook.findings(self, id: PartId, field: Field) -> read Findings {
  // The export's claims rely on these being the right field's, in the right group.
  claim result.field == field and result.descriptions == @product_group(id).descriptions
  claim result.descriptions.value[@place(id).at] == @description(id)
  claim if is_part(@groups, id) {
    result.answers[@place(id).at] == answer_of(@groups, id, field)
  }

  @product_group(id).findings[Int(field)]
}

pub fn Workbook.answer(self, id: PartId, field: Field) -> Choice? {
  @findings(id, field).answers[@place(id).at]
}

pub fn Workbook.outcome(self, id: PartId, field: Field) -> Outcome {
  @findings(id, field).outcome(@place(id).at)
}

pub fn Workbook.is_missing(self, id: PartId, field: Field) -> Bool {
  claim result == any row, other in @row_parts { other == id and @catalog.is_missing(row, field) }

  @rows(id).any(row => @catalog.is_missing(row, field))
}

pub fn Workbook.set_answer(edit self, id: PartId, field: Field, answer: Choice?) {
  require answer is none or answer is some(choice) and choice.is_valid(field, @description(id))
  claim @catalog == old @catalog and @splits == old @splits and @ids == old @ids
  claim every other: PartId { name_of(@groups, other) == name_of(old @groups, other) }

  // No other field, part or group is touched.
  claim every other: PartId {
    every other_field: Field {
      answer_of(@groups, other, other_field)
        == if other == id and other_field == field {
          answer
        } else {
          answer_of(old @groups, other, other_field)
        }
    }
  }

  @groups[id.group].division.set_answer(id.part, field, answer)
}

pub fn Workbook.part_answers(self, id: PartId) -> Answers {
  @groups[id.group].division.answers(id.part)
}

pub fn Workbook.set_part_answers(edit self, id: PartId, answers: Answers) {
  for at, field in Field.all { @set_answer(id, field, answers[at]) }
}

pub fn Workbook.answers(self) -> List<Answer> {
  // These are all of the present answers, and no others.
  claim every id in @ids {
    every field in Field.all {
      if answer_of(@groups, id, field) is some(choice) {
        any answer in result {
          answer.part_name() == name_of(@groups, id)
            and answer.field == field
            and answer.choice == choice
        }
      }
    }
  }

  claim every answer in result {
    any id in @ids {
      answer.part_name() == name_of(@groups, id)
        and answer_of(@groups, id, answer.field) == answer.choice
    }
  }

  var answers = List<Answer>()
  for id in @ids {
    for field in Field.all {
      choice = @answer(id, field) else continue
      answers.push(Answer {
        group: @catalog_group(id),
        description: @description(id).text,
        field,
        choice,
      })
    }
  }

  answers
}

// The most urgent reason to review a field that the catalog is missing for this part.
pub fn Workbook.review_reason(self, id: PartId) -> ReviewReason? {
  claim (result is :disputed) == any field in Field.all {
    @is_missing(id, field) and @outcome(id, field) is :review(:disputed)
  }

  claim (result is not none)
    == any field in Field.all { @is_missing(id, field) and @outcome(id, field) is :review(_) }

  var most_urgent: ReviewReason? = none
  for field in Field.all {
    if not @is_missing(id, field) { continue }
    :review(reason) = @outcome(id, field) else continue
    if most_urgent is some(other) and Int(other) <= Int(reason) { continue }
    most_urgent = reason
  }

  most_urgent
}

// There's nothing to ask about a blank description.
fn Workbook.question(self, id: PartId, skipped: Set<PartId>) -> ReviewReason? {
  claim (result is :disputed)
    == (not skipped.has(id)
      and @description(id).pieces.size > 0
      and @review_reason(id) is :disputed)
  claim (result is none)
    == (skipped.has(id) or @description(id).pieces.size == 0 or @review_reason(id) is none)

  if skipped.has(id) or @description(id).pieces.is_empty() { none } else { @review_reason(id) }
}

// Returns the part with the most urgent reason for review. Among those, the commonest layout comes
// first, since its answer is likely to settle the most.
pub fn Workbook.next_question(self, skipped: Set<PartId>) -> PartId? {
  claim (result is none) == every id in @ids { @question(id, skipped) is none }
  claim if any id in @ids { @question(id, skipped) is :disputed } {
    result is some(next) and @question(next, skipped) is :disputed
  }

  for reason in ReviewReason.all {
    waiting = @ids.filter(id => @question(id, skipped) == reason)
    if waiting.max_by(id => @product_group(id).lookalikes[@place(id).at]) is some(id) { return id }
  }

  none
}

// Counts the catalog's missing cells.
pub data Tally { settled: Size = 0, disputed: Size = 0, other: Size = 0 }

pub fn Tally.total(self) -> Size { @settled + @disputed + @other }

pub Tally is Shown {
  fn text(self) -> LogLine {
    "{@settled} of {@total()} missing fields settled, {@disputed + @other} for review"
  }
}

pub fn Workbook.tally(self) -> Tally {
  var tally = Tally {}
  for row, id in @row_parts {
    for field in Field.all {
      if not @catalog.is_missing(row, field) { continue }
      match @outcome(id, field) {
        :confirmed(_) | :filled(_) | :absent => tally.settled += 1
        :review(:disputed) => tally.disputed += 1
        :review(_) => tally.other += 1
      }
    }
  }

  tally
}
