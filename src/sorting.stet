// Sorts a catalog's rows and the saved answers into groups and parts.
part of workbook

data Entry { rows: List<Size> = [], answers: Answers = [none; 3] }

// The entries by group, and then by description.
type Entries = Map<Text, Map<Text, Entry>>

spec fn entry_of(entries: Entries, name: PartName) -> Entry {
  entries.get(name.group)?.get(name.description) else Entry {}
}

spec fn has_entry(entries: Entries, name: PartName) -> Bool {
  entries.get(name.group) is some(parts) and parts.has(name.description)
}

fn sort_into_groups(catalog: Catalog, answers: [Answer], splits: [Split]) -> List<Group> {
  claim every group in result { group.division.splits == made_in(splits, group.name) }
  claim result.all_distinct(group => group.name)
  claim every row in 0..catalog.rows.size {
    any id: PartId { has_row(result, id, row) }
  }

  claim every id: PartId {
    every row: Size {
      if has_row(result, id, row) { is_row_of(catalog, row, name_of(result, id)) }
    }
  }

  claim every answer in answers { has_part(result, answer.part_name()) }
  claim every id: PartId {
    every field: Field {
      if is_part(result, id) {
        answer_of(result, id, field) == last_answer(answers, name_of(result, id), field)
      }
    }
  }

  var entries = entries_of_rows(catalog)
  add_answers(edit entries, answers)
  groups = groups_of(entries, splits)
  prove every row in 0..catalog.rows.size {
    name = PartName { group: catalog.group(row), description: catalog.description(row) }
    entry_of(entries, name).rows.has(row) and has_entry(entries, name) and has_part(groups, name)
  }

  groups
}

spec fn Group.is_made_of(self, name: Str, entries: Map<Text, Entry>) -> Bool {
  @name == name and @parts.size == entries.size and every at, entry in entries.entry_list() {
    @division.descriptions.value.get(at)?.text == entry.key
      and @parts[at].rows == entry.value.rows
      and every field: Field {
        @division.answer(at, field) == entry.value.answers[Int(field)]
      }
  }
}

fn groups_of(entries: Entries, splits: [Split]) -> List<Group> {
  claim every group in result { group.division.splits == made_in(splits, group.name) }
  claim result.all_distinct(group => group.name)
  claim every name: PartName {
    if has_entry(entries, name) { has_part(result, name) }
  }

  claim every id: PartId {
    if is_part(result, id) {
      result[id.group].parts[id.part].rows == entry_of(entries, name_of(result, id)).rows
        and every field: Field {
          answer_of(result, id, field) == entry_of(entries, name_of(result, id)).answers[Int(field)]
        }
    }
  }

  var groups = List<Group>()
  for name, parts in entries { groups.push(Group(name, parts, splits)) }

  prove every name: PartName {
    if has_entry(entries, name) {
      id_of(entries, name) is some(id) and is_part(groups, id) and name_of(groups, id) == name
    }
  }

  groups
}

spec fn id_of(entries: Entries, name: PartName) -> PartId? {
  group = try entries.entry_list().find_where(entry => entry.key == name.group)
  part = try entries
    .entry_list()[group].value
    .entry_list()
    .find_where(entry => entry.key == name.description)
  PartId { group: try Size.of(group), part: try Size.of(part) }
}

fn entries_of_rows(catalog: Catalog) -> Entries {
  claim every name: PartName {
    every row: Size {
      entry_of(result, name).rows.has(row) == is_row_of(catalog, row, name)
    }
  }

  claim every name: PartName { entry_of(result, name).answers == Entry {}.answers }

  var entries: Entries = Map()
  for row in 0..catalog.rows.size {
    invariant every name: PartName { entry_of(entries, name).answers == Entry {}.answers }
    invariant every name: PartName {
      every done: Size {
        entry_of(entries, name).rows.has(done) == (done < row and is_row_of(catalog, done, name))
      }
    }

    edit group = entries.get_or_insert(catalog.group(row), Map())
    group.get_or_insert(catalog.description(row), Entry {}).rows.push(row)
  }

  entries
}

spec fn has_answers_added(entries: Entries, before: Entries, answers: [Answer]) -> Bool {
  every name: PartName {
    every field: Field {
      entry_of(entries, name).answers[Int(field)]
        == (last_answer(answers, name, field) else entry_of(before, name).answers[Int(field)])
    }
  }
}

fn add_answers(edit entries: Entries, answers: [Answer]) {
  claim every name: PartName {
    entry_of(entries, name).rows == entry_of(old entries, name).rows
  }

  claim every answer in answers { has_entry(entries, answer.part_name()) }
  claim has_answers_added(entries, old entries, answers)

  for at, answer in answers {
    invariant has_answers_added(entries, old entries, answers[..at])

    edit group = entries.get_or_insert(answer.group, Map())
    group.get_or_insert(answer.description, Entry {}).answers[Int(answer.field)] = answer.choice
  }
}

fn part_ids(groups: [Group]) -> List<PartId> {
  claim every id: PartId { result.has(id) == is_part(groups, id) }

  var ids = List<PartId>()
  for group in 0..groups.size {
    for part in 0..groups[group].parts.size {
      invariant every id: PartId {
        ids.has(id)
          == (is_part(groups, id) and (id.group < group or id.group == group and id.part < part))
      }

      ids.push(PartId { group, part })
    }
  }

  ids
}

fn parts_of_rows(groups: [Group], ids: [PartId], row_count: Size) -> List<PartId> {
  claim result.size == row_count
  claim every id in ids {
    every row in 0..row_count {
      if has_row(groups, id, row) { has_row(groups, result[row], row) }
    }
  }

  var row_parts = List.filled(row_count, PartId { group: 0, part: 0 })
  for id in ids {
    for row in groups[id.group].parts[id.part].rows { row_parts[row] = id }
  }

  row_parts
}

fn Group.new(name: Str, entries: Map<Text, Entry>, splits: [Split]) -> Group {
  claim result.is_made_of(name, entries) and result.division.splits == made_in(splits, name)

  descriptions = Frozen.of(entries.map((text, _) => Description(text)))
  division = Division(made_in(splits, name), descriptions, entries.map((_, entry) => entry.answers))
  Group { name, parts: entries.map((_, entry) => Part { rows: entry.rows }), division }
}
