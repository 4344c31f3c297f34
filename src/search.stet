// Searches for the patterns that fit some examples. This only proposes: a Lesson decides which of
// them are used.
import ./choice { Choice, Span, Value }
import ./description { Description }
import ./exact { Mark }
import ./pattern { Conventions, Neighbor, Occurrence, Pattern, Rule, Target }
import ./wariness { Condition, Familiar, Wariness }

pub data Example { description: Description, choice: Choice }

pub fn Example.value(self) -> Value { @choice.value(@description) }

// If there are no patterns, `unexplained` is the position of an example that no rule could fit.
pub data Proposal { patterns: List<Pattern> = [], unexplained: Size? = none }

// What a rule makes of the examples. For each, `explains` says whether it finds it, and `decides`
// whether it gives the answer, which may be nothing. `mistakes` has the positions of those where it
// lands on inches though the editor chose a number, or finds a number beside inches though she
// didn't.
data Trial { rule: Rule, explains: List<Bool>, decides: List<Bool>, mistakes: List<Size> }

// A rule that's wrong about no example, so long as its `shields` come first and decide its
// mistakes.
data SoundRule { rule: Rule, explains: List<Bool>, shields: List<Rule> }

// How many neighbors a rule looks at on each side.
const max_neighbors = 2

// The first pattern is the simplest. Each of the others differs from it in one way that the
// examples haven't ruled out, so that it disagrees wherever that difference matters.
pub fn propose(examples: [Example]) -> Proposal {
  if examples.is_empty() { return Proposal {} }
  readings = possible_conventions(examples)
  conventions = readings[0]
  rules = sound_rules(examples, conventions.value)
  wanted = examples.map(example => example.choice is not :nothing)
  for at, is_wanted in wanted {
    if is_wanted and not rules.any(sound => sound.explains[at]) {
      return Proposal { unexplained: at }
    }
  }

  // The simplest pattern, in each way of reading 1,250.
  base = cover(rules, wanted)
  base_rules = in_order(base)
  simplest = readings.map(reading => Pattern { rules: base_rules, conventions: reading })
  others = variants(base, rules, wanted).map(variant => Pattern { rules: variant, conventions })
  wary = wary_patterns(base, wanted, conventions, familiar_from(examples))
  Proposal { patterns: simplest + others + wary }
}

// Returns the rules of each variant of the base, which is led by one of the sound rules. The base's
// own rules lead in turn too, since no example says which of them comes first.
fn variants(base: [SoundRule], rules: [SoundRule], wanted: [Bool]) -> List<List<Rule>> {
  all_sound = Set.of(rules.map(sound => (sound.rule, sound.shields)))
  rules.filter_map(sound => {
    variant = led_by(sound, base, wanted)

    // Put in front of the whole base, a narrower rule would only repeat a wider one's objections.
    is_repeat = variant.size > base.size
      and wider_rules(sound.rule).any(rule => all_sound.has((rule, sound.shields)))
    if variant == base or is_repeat { none } else { in_order(variant) }
  })
}

// Returns patterns that disagree with the base wherever it finds something unfamiliar.
fn wary_patterns(
  base: [SoundRule],
  wanted: [Bool],
  conventions: Frozen<Conventions>,
  familiar: Frozen<Familiar>,
) -> List<Pattern> {
  var patterns = List<Pattern>()

  // These targets can find a material that was never confirmed.
  base_rules = in_order(base)
  if base_rules.any(rule => rule.target is :qualified_material | :word | :stretch | :pieces(_)) {
    wariness = Wariness { condition: :confirmed, familiar }
    patterns.push(Pattern { rules: base_rules, conventions, wariness })
  }

  // Each rule leads, since a later one's match may have to wait, and only seem to equal the
  // first's.
  for sound in base {
    condition: Condition = if sound.rule.target.is_number() { :no_doubt } else { :no_new_word }
    rules = in_order(led_by(sound, base, wanted))
    patterns.push(Pattern { rules, conventions, wariness: Wariness { condition, familiar } })
  }

  patterns
}

fn familiar_from(examples: [Example]) -> Frozen<Familiar> {
  var familiar = Familiar()
  for example in examples { familiar.add(example.description, example.choice) }
  Frozen.of(familiar)
}

fn in_order(picked: [SoundRule]) -> List<Rule> {
  var rules = List<Rule>()
  for sound in picked {
    for rule in sound.shields + [sound.rule] { rules.push_unique(rule) }
  }

  rules
}

// Returns the rule with one neighbor fewer, on either side.
fn wider_rules(rule: Rule) -> List<Rule> {
  var left = copy rule, right = copy rule, wider = List<Rule>()
  if left.before.pop() is not none { wider.push(left) }
  if right.after.pop() is not none { wider.push(right) }
  wider
}

// Returns one Conventions for each way of reading 1,250 and 1.250 that the examples leave open.
fn possible_conventions(examples: [Example]) -> List<Frozen<Conventions>> {
  var materials = List<List<Text>>()
  for example in examples {
    :words(span) = example.choice else continue
    materials.push_unique(example.description.keys(span.first, span.last))
  }

  materials.sort_by(keys => -keys.size)
  var mark_sets: List<List<Mark>> = [[]]
  if examples.any(example => example.choice is :measure(_)) {
    mark_sets = with_mark(with_mark(mark_sets, ',', examples), '.', examples)
  }

  mark_sets.map(thousands_marks => Frozen.of(Conventions { thousands_marks, materials }))
}

// Adds the mark to each set if it's known to separate thousands, or doubles the sets if it may.
fn with_mark(sets: [List<Mark>], mark: Mark, examples: [Example]) -> List<List<Mark>> {
  added = sets.map(marks => marks + [mark])
  for example in examples {
    if example.choice is :measure(measure)
        and example.description.number_at(measure.at).doubtful_mark == mark {
      return if measure.is_in_thousands { added } else { copy sets }
    }
  }

  sets + added
}

// Returns the rules that some example suggests and none contradicts, with the simplest first.
fn sound_rules(examples: [Example], conventions: Conventions) -> List<SoundRule> {
  var suggested = Set<Rule>()
  for example in examples { suggested.extend(suggested_rules(example, conventions)) }

  values = examples.map(example => example.value())
  var trials = suggested.filter_map(rule => check_rule(rule, examples, values, conventions))
  trials.sort_by(trial => complexity(trial.rule))

  faultless = trials.filter(trial => trial.mistakes.is_empty())

  // An answer of nothing rules out a rule that finds a number, unless another example needs it.
  needy = List.filled_by(examples.size, at => not faultless.any(trial => trial.explains[at]))
  trials.retain(trial => {
    trial.mistakes.all(at => values[at] is not :nothing) or count_both(trial.explains, needy) > 0
  })

  trials.filter_map(trial => shielded(trial, faultless))
}

// A shield should find few of the examples that the rule does, so that the rule still has a say.
fn shielded(trial: Trial, faultless: [Trial]) -> SoundRule? {
  var shields = List<Rule>()
  if not trial.mistakes.is_empty() {
    var ranked =
      List.filled_by(faultless.size, at => (count_both(faultless[at].explains, trial.explains), at))
    ranked.sort()
    for mistake in trial.mistakes {
      (_, at) = try ranked.first_where(((_, at)) => faultless[at].decides[mistake])
      shields.push_unique(faultless[at].rule)
    }
  }

  SoundRule { rule: trial.rule, explains: trial.explains, shields }
}

fn check_rule(
  rule: Rule,
  examples: [Example],
  values: [Value],
  conventions: Conventions,
) -> Trial? {
  var explains = List.filled(examples.size, false), decides = explains, mistakes = List<Size>()
  for at, example in examples {
    choice = rule.decide(example.description, conventions) else continue
    if choice.value(example.description) == values[at] {
      explains[at] = choice is not :nothing
      decides[at] = true
    } else if choice is :nothing or values[at] is :nothing and example.description.has_inches() {
      mistakes.push(at)
    } else {
      return none
    }
  }

  if explains.has(true) { Trial { rule, explains, decides, mistakes } } else { none }
}

fn complexity(rule: Rule) -> Int {
  rule.before.size + rule.after.size + if rule.occurrence is :only { 0 } else { 2 }
}

// Returns the rules that lead to this example's pieces.
fn suggested_rules(example: Example, conventions: Conventions) -> List<Rule> {
  span = example.choice.span() else return []
  rules = rules_for(example, span, targets(example), conventions)
  if not rules.is_empty() { return rules }
  rules_for(example, span, [:pieces(span.last - span.first + 1)], conventions)
}

fn rules_for(
  example: Example,
  span: Span,
  wanted: [Target],
  conventions: Conventions,
) -> List<Rule> {
  before = neighbors(example.description, span.first, -1)
  after = neighbors(example.description, span.last, 1)
  var rules = List<Rule>()
  for target in wanted {
    least = if target is :stretch { 1 } else { 0 }
    for after_count in least..=after.size {
      for before_count in least..=before.size {
        rule = Rule {
          target,
          before: copy before[..before_count],
          after: copy after[..after_count],
        }

        for occurrence in occurrences(span, rule.matches(example.description, conventions)) {
          rules.push(Rule { ..rule, occurrence })
        }
      }
    }
  }

  rules
}

fn targets(example: Example) -> List<Target> {
  :measure(measure) =
    example.choice else return [:known_material, :qualified_material, :word, :stretch]
  if example.description.number_at(measure.at).unit is none {
    [:number(:fixed(measure.unit)), :number(:next_written)]
  } else {
    [:number(:refused), :number_in(measure.unit)]
  }
}

fn neighbors(description: Description, from: Size, step: Int) -> List<Neighbor> {
  var found = List<Neighbor>()
  for distance in 1..=max_neighbors {
    found.push(Neighbor(description.pieces.get(from + step * distance)))
    if found.last() is :edge { break }
  }

  found
}

fn occurrences(span: Span, matches: [Span]) -> List<Occurrence> {
  at = matches.find(span) else return []
  if matches.size == 1 { [:only] } else { [:from_start(at), :from_end(matches.size - 1 - at)] }
}

// A rule such as "the first number" finds something in almost any description, even one that's
// unlike every example.
fn is_indiscriminate(rule: Rule) -> Bool {
  rule.before.is_empty()
    and rule.after.is_empty()
    and not (rule.occurrence is :only and rule.target is :number_in(_) | :known_material)
}

// Picks a few rules that together explain the wanted examples, which must be possible. It avoids
// indiscriminate ones, so that an unfamiliar description is asked about and not guessed at.
fn cover(rules: [SoundRule], wanted: [Bool]) -> List<SoundRule> {
  var picked = List<SoundRule>(), left = copy wanted
  while left.has(true) {
    best = rules.min_by(sound => {
      gain = sound.gain(left)
      (gain == 0, is_indiscriminate(sound.rule), -gain)
    }) else panic("each wanted example has a rule")

    best.cross_off(edit left)
    picked.push(best)
  }

  picked
}

// Returns `leader`, followed by those of the base's rules that are still needed after it.
fn led_by(leader: SoundRule, base: [SoundRule], wanted: [Bool]) -> List<SoundRule> {
  var rules: List<SoundRule> = [leader], left = copy wanted
  leader.cross_off(edit left)
  for sound in base {
    if sound.gain(left) > 0 { rules.push(sound) }
    sound.cross_off(edit left)
  }

  rules
}

// How many of the examples that are left this rule explains.
fn SoundRule.gain(self, left: [Bool]) -> Int { count_both(@explains, left) }

fn count_both(some_examples: [Bool], others: [Bool]) -> Int {
  var count = 0
  for at, is_among in others {
    if is_among and some_examples[at] { count += 1 }
  }

  count
}

fn SoundRule.cross_off(self, edit left: List<Bool>) {
  for at, is_explained in @explains {
    if is_explained { left[at] = false }
  }
}
