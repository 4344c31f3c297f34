// One of the catalog's groups, divided into the product groups that its splits make. A part keeps
// its position among the catalog group's parts, however that's divided.
import ./choice { Answers, Choice, Field }
import ./findings { Findings }
import ./pieces { Description }
import ./splits { Split, Trail, trail_of }

pub type ProductGroup {
  pub readonly trail: Trail,
  // The positions of its parts in the catalog group.
  pub readonly members: List<Size>,
  pub readonly descriptions: Frozen<List<Description>>,
  // For each part, how many have its layout.
  pub readonly lookalikes: List<Int>,
  // One for each Field.
  pub readonly findings: List<Findings>,
}
  // Each field is learned from this group's parts, and no others.
  claim @members.size == @descriptions.value.size and @findings.size == Field.all.size
  claim every at, findings in @findings {
    Int(findings.field) == at and findings.descriptions == @descriptions
  }

// A part's product group, and its position among that group's parts.
pub data Place { group: Size, at: Size }

pub type Division {
  pub readonly splits: List<Split>,
  pub readonly descriptions: Frozen<List<Description>>,
  pub readonly places: List<Place>,
  pub readonly groups: List<ProductGroup>,
}
  // Each part is in the one product group that the splits send it to, and in no other.
  claim @places.size == @descriptions.value.size
  claim @groups.all_distinct(group => group.trail)
  claim every part, place in @places {
    @groups.get(place.group) is some(group)
      and group.members.get(place.at) == part
      and group.descriptions.value[place.at] == @descriptions.value[part]
      and group.trail == trail_of(@splits, @descriptions.value[part])
  }
  claim every index, group in @groups {
    every at, part in group.members { @places.get(part) == Place { group: index, at } }
  }

pub fn Division.new(
  take splits: List<Split>,
  take descriptions: Frozen<List<Description>>,
  answers: [Answers],
) -> Division {
  require answers.size == descriptions.value.size
  claim result.splits == old splits and result.descriptions == old descriptions
  claim every part, given in answers {
    every field: Field { result.answer(part, field) == given[Int(field)] }
  }

  (places, members) =
    place_parts(descriptions.value.map(description => trail_of(splits, description)))
  groups = members.map((trail, parts) => ProductGroup(trail, parts, descriptions, answers))
  Division { splits, descriptions, places, groups }
}

// Returns each part's place, and the parts that have each trail.
fn place_parts(trails: [Trail]) -> (List<Place>, Map<Trail, List<Size>>) {
  var places = List<Place>(), members = Map<Trail, List<Size>>()
  for part, trail in trails { members.get_or_insert(trail, []).push(part) }
  places = List.filled(trails.size, Place { group: 0, at: 0 })
  for group, parts in members.values() {
    for at, part in parts { places[part] = Place { group, at } }
  }

  (places, members)
}

// The descriptions and the answers are those of the whole catalog group.
fn ProductGroup.new(
  take trail: Trail,
  take members: List<Size>,
  all_descriptions: Frozen<List<Description>>,
  answers: [Answers],
) -> ProductGroup {
  // A group that hasn't been split needs no copy.
  is_whole = members.size == answers.size and every at, part in members { part == at }
  descriptions = if is_whole {
    copy all_descriptions
  } else {
    Frozen.of(members.map(part => copy all_descriptions.value[part]))
  }

  var layouts = Map<Text, Int>()
  for description in descriptions.value { layouts.increment(description.layout) }

  lookalikes = descriptions.value.map(description => {
    layouts.get(description.layout) else panic("it was just counted")
  })

  findings = Field.all.map(
    field => Findings(field, descriptions, members.map(part => answers[part][Int(field)]))
  )
  ProductGroup { trail, members, descriptions, lookalikes, findings }
}

pub fn Division.group_of(self, part: Size) -> read ProductGroup { @groups[@places[part].group] }

pub fn Division.answer(self, part: Int, field: Field) -> Choice? {
  place = try @places.get(part)
  @groups[place.group].findings[Int(field)].answers[place.at]
}

pub fn Division.answers(self, part: Size) -> Answers {
  claim every field: Field { result[Int(field)] == @answer(part, field) }

  [@answer(part, :diameter), @answer(part, :length), @answer(part, :material)]
}

pub fn Division.set_answer(edit self, part: Size, field: Field, answer: Choice?) {
  require part < @places.size
  claim @splits == old @splits and @descriptions == old @descriptions
  claim every other: Int {
    every other_field: Field {
      @answer(other, other_field)
        == if other == part and other_field == field {
          answer
        } else {
          (old self).answer(other, other_field)
        }
    }
  }

  place = @places[part]
  @groups[place.group].findings[Int(field)].set_answer(place.at, answer)
}

// Divides the parts anew, and learns again from the start.
pub fn Division.set_splits(edit self, splits: [Split]) {
  claim @splits == splits and @descriptions == old @descriptions
  claim every part: Int {
    every field: Field { @answer(part, field) == (old self).answer(part, field) }
  }

  if @splits == splits { return }
  self = Division(splits, @descriptions, List.filled_by(@places.size, part => @answers(part)))
}
