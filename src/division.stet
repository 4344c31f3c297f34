// One of the catalog's groups, divided into the product groups that its splits make. A part keeps
// its position among the catalog group's parts, however that's divided.
import ./choice { Answers, Choice, Field }
import ./description { Description }
import ./findings { Findings }
import ./splits { Split, Trail, trail_of }

pub type ProductGroup {
  pub readonly trail: Trail,
  // The positions of its parts in the catalog group.
  pub readonly members: List<Size>,
  pub readonly descriptions: Frozen<List<Description>>,
  // For each part, how many have its layout.
  pub readonly lookalikes: List<Int>,
  // One for each Field.
  pub readonly findings: List<Findings>,
}
  // Each field is learned from this group's parts, and no others.
  claim @members.size == @descriptions.value.size and @findings.size == Field.all.size
  claim every at, findings in @findings {
    Int(findings.field) == at and findings.descriptions == @descriptions
  }

// A part's product group, and its position among that group's parts.
pub data Place { group: Size, at: Size }

pub type Division {
  pub readonly splits: List<Split>,
  pub readonly descriptions: Frozen<List<Description>>,
  pub readonly places: List<Place>,
  pub readonly groups: List<ProductGroup>,
}
  // Each part is in the one product group that the splits send it to, and in no other.
  claim @places.size == @descriptions.value.size
  claim @groups.all_distinct(group => group.trail)
  claim every part, place in @places {
    @groups.get(place.group) is some(group)
      and group.members.get(place.at) == part
      and group.descriptions.value[place.at] == @descriptions.value[part]
      and group.trail == trail_of(@splits, @descriptions.value[part])
  }
  claim every index, group in @groups {
    every at, part in group.members { @places.get(part) == Place { group: index, at } }
  }

pub fn Division.new(
  take splits: List<Split>,
  take descriptions: Frozen<List<Description>>,
  answers: [Answers],
) -> Division {
  require answers.size == descriptions.value.size
  claim result.splits == old splits and result.descriptions == old descriptions
  claim every part, given in answers {
    every field: Field { result.answer(part, field) == given[Int(field)] }
  }

  trails = descriptions.value.map(description => trail_of(splits, description))
  (places, rosters) = place_parts(trails)
  groups = rosters.map(roster => ProductGroup(roster, descriptions, answers))
  Division { splits, descriptions, places, groups }
}

// The parts that have one trail.
data Roster { trail: Trail, members: List<Size> = [] }

spec fn are_placed(trails: [Trail], places: [Place], rosters: [Roster]) -> Bool {
  places.size == trails.size
    and rosters.all_distinct(roster => roster.trail)
    and (every part, place in places {
      rosters.get(place.group) is some(roster)
        and roster.members.get(place.at) == part
        and roster.trail == trails[part]
    })
    and every group, roster in rosters {
      every at, part in roster.members {
        places.get(part) is some(place) and place.group == group and place.at == at
      }
    }
}

fn place_parts(trails: [Trail]) -> (List<Place>, List<Roster>) {
  claim are_placed(trails, result.0, result.1)

  var places = List<Place>(), rosters = List<Roster>()
  for part, trail in trails {
    group = rosters.find_where(roster => roster.trail == trail) else rosters.size
    if group == rosters.size { rosters.push(Roster { trail }) }
    places.push(Place { group, at: rosters[group].members.size })
    rosters[group].members.push(part)
  }

  (places, rosters)
}

// The descriptions and the answers are those of the whole catalog group.
fn ProductGroup.new(
  roster: Roster,
  all_descriptions: Frozen<List<Description>>,
  answers: [Answers],
) -> ProductGroup {
  require answers.size == all_descriptions.value.size
  claim result.trail == roster.trail and result.members == roster.members
  claim every at, part in roster.members {
    result.descriptions.value[at] == all_descriptions.value[part] and every field: Field {
      result.findings[Int(field)].answers[at] == answers[part][Int(field)]
    }
  }

  Roster { trail, members } = roster

  // A group that hasn't been split needs no copy.
  is_whole = members.size == answers.size and every at, part in members { part == at }
  descriptions = if is_whole {
    copy all_descriptions
  } else {
    Frozen.of(members.map(part => copy all_descriptions.value[part]))
  }

  var layouts = Map<Text, Int>()
  for description in descriptions.value { layouts.increment(description.layout) }

  lookalikes = descriptions.value.map(description => {
    layouts.get(description.layout) else panic("it was just counted")
  })

  findings = Field.all.map(
    field => Findings(field, descriptions, members.map(part => answers[part][Int(field)]))
  )
  ProductGroup { trail, members, descriptions, lookalikes, findings }
}

pub fn Division.group_of(self, part: Size) -> read ProductGroup { @groups[@places[part].group] }

pub fn Division.answer(self, part: Int, field: Field) -> Choice? {
  place = try @places.get(part)
  @groups[place.group].findings[Int(field)].answers[place.at]
}

pub fn Division.answers(self, part: Size) -> Answers {
  claim every field: Field { result[Int(field)] == @answer(part, field) }

  [@answer(part, :diameter), @answer(part, :length), @answer(part, :material)]
}

pub fn Division.set_answer(edit self, part: Size, field: Field, answer: Choice?) {
  require part < @places.size
  claim @splits == old @splits and @descriptions == old @descriptions
  claim every other: Int {
    every other_field: Field {
      @answer(other, other_field)
        == if other == part and other_field == field {
          answer
        } else {
          (old self).answer(other, other_field)
        }
    }
  }

  place = @places[part]
  @groups[place.group].findings[Int(field)].set_answer(place.at, answer)
}

// Divides the parts anew, and learns again from the start.
pub fn Division.set_splits(edit self, splits: [Split]) {
  claim @splits == splits and @descriptions == old @descriptions
  claim every part: Int {
    every field: Field { @answer(part, field) == (old self).answer(part, field) }
  }

  if @splits == splits { return }
  self = Division(splits, @descriptions, List.filled_by(@places.size, part => @answers(part)))
}
