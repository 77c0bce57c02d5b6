// Reads the statements about actions, combinations and limits. Those may come in any order, so
// their names are matched up once the whole file has been read.
part of input

// The action is the sum of the combination's terms, and the limit is its own or else the general
// one.
pub data Combination { action: Action, limit: Limit? }

// Every term has a *, so none can be taken for a name or a part of one, and go unchecked.
pub type CombinationName = Text where not it.has('*')

// All the statements that share a name, and the line of the first.
type ActionDraft { line: Int, total: Action }

type CombinationDraft { line: Int, terms: List<Term> }
type Term { factor: Fraction, action: Word }
type LimitDraft { line: Int, limit: Limit }

fn Draft.add_action(
  edit self,
  statement: Statement,
  parse_action: fn(Statement) -> Action fails Mistake,
) {
  name = @names.admit(statement.name())
  action = parse_action(statement)
  edit known = @actions.get_or_insert_by(name, () => ActionDraft {
    line: statement.keyword.line,
    total: Action.nothing(),
  })

  known.total = known.total.plus(action)
}

fn parse_force(statement: Statement) -> Action {
  form = "a force has a name, a number and one position x,y"
  kilonewtons = statement.required_operand(1, form).number()
  [position] = statement.points(skip: 2) else fail statement.keyword.mistake(form)
  Action.of_force(kilonewtons, position)
}

fn parse_moment(statement: Statement) -> Action {
  pairs = statement.parse_operands(1, parse_moments)
  [(toward_x, toward_y)] =
    pairs else fail statement.keyword.mistake("a moment has a name and one pair a,b")
  Action.of_moments(toward_x, toward_y)
}

fn parse_weight(statement: Statement) -> Action {
  numbers = statement.parse_operands(1, word => word.number())
  [pressure] = numbers else fail statement.keyword.mistake("a weight has a name and one number")
  Action.of_weight(pressure)
}

fn Draft.add_combination(edit self, statement: Statement) {
  keyword = statement.keyword
  title = statement.name()
  name = CombinationName.of(@names.admit(title))
    else fail title.unexpected("a combination's name, with no * in it")
  if @loads.has(name) { fail keyword.mistake("there's already a load named {name}") }
  if @combinations.has(name) {
    fail keyword.mistake("there's already a combination named {name}")
  }

  var named = Set<Text>()
  terms = statement.parse_operands(1, word => {
    term = parse_term(word)
    action = @names.admit(term.action)
    if named.has(action) { fail word.mistake("this combination already names {action}") }
    named.add(action)
    term
  })

  if terms.is_empty() {
    fail keyword.mistake("a combination needs a term such as 1.5*wind")
  }

  @combinations[name] = CombinationDraft { line: keyword.line, terms }
}

fn Draft.add_limit(edit self, statement: Statement) {
  keyword = statement.keyword
  form = "a bearing has one number, which may follow a combination's name"
  if statement.operand(1) is none {
    limit = parse_limit(statement.required_operand(0, form))
    if @general_limit is not none {
      fail keyword.mistake("there's already a limit for every combination")
    }

    @general_limit = LimitDraft { line: keyword.line, limit }
    return
  }

  name = @names.admit(statement.name())
  [limit] = statement.parse_operands(1, parse_limit) else fail keyword.mistake(form)
  if @own_limits.has(name) { fail keyword.mistake("there's already a limit for {name}") }
  @own_limits[name] = LimitDraft { line: statement.name().line, limit }
}

fn parse_limit(word: Word) -> Limit {
  Limit.of(word.number()) else fail word.unexpected("a limit above 0")
}

fn parse_moments(word: Word) -> (Fraction, Fraction) {
  Fraction.parse_pair(word.text) else fail word.unexpected("two moments such as 1200,-350.5")
}

fn parse_term(word: Word) -> Term {
  (factor, name) = split_term(word.text) else fail word.unexpected("a term such as 1.5*wind")
  Term { factor, action: Word { ..word, text: name }.as_name() }
}

fn split_term(text: Str) -> (Fraction, Str)? {
  (before, after) = text.cut('*')
  name = try after
  if name.is_empty() or name.has(',') { return none }
  (try Fraction.parse(before), name)
}

// Either there's no `bearing`, or every combination has a limit.
spec fn Draft.limits_all_or_none(self) -> Bool {
  @general_limit is not none
    or @own_limits.is_empty()
    or every name, _ in @combinations { @own_limits.has(name) }
}

fn Draft.unknown_names(self) -> List<Mistake> {
  var unknown = List<Mistake>()
  for _, combination in @combinations {
    for term in combination.terms {
      name = term.action
      if not @actions.has(name.text) {
        unknown.push(name.mistake("there's no force, moment or weight named {name.text}"))
      }
    }
  }

  for name, own in @own_limits {
    if not @combinations.has(name) {
      unknown.push(mistake_on(own.line, "there's no combination named {name}"))
    }
  }

  unknown
}

fn Draft.unused_actions(self) -> List<Mistake> {
  var named = Set<Text>()
  for _, combination in @combinations {
    for term in combination.terms { named.add(term.action.text) }
  }

  var unused = List<Mistake>()
  for name, action in @actions {
    if not named.has(name) {
      unused.push(mistake_on(action.line, "no combination names the action {name}"))
    }
  }

  unused
}

fn Draft.missing_limits(self) -> List<Mistake> {
  claim result.is_empty() == @limits_all_or_none()

  var missing = List<Mistake>()
  if @general_limit is none and @own_limits.is_empty() { return missing }

  for name, combination in @combinations {
    if @limit_of(name) is none {
      missing.push(
        mistake_on(
          combination.line,
          "the combination {name} needs a limit, since the file has a bearing",
        )
      )
    }
  }

  missing
}

fn Draft.needless_limit(self) -> Mistake? {
  if not @combinations.is_empty() { return none }
  mistake_on((try @general_limit).line, "a limit is only for combinations, and there are none")
}

fn Draft.limit_of(self, name: Str) -> Limit? {
  @own_limits.get(name)?.limit else @general_limit?.limit
}

// The names have to have been matched.
fn Draft.combine(self) -> Map<CombinationName, Combination> {
  claim every name, combination in result {
    @combinations.has(name) and combination.limit == @limit_of(name)
  }

  var combined = Map<CombinationName, Combination>()
  for name, combination in @combinations {
    var action = Action.nothing()
    for term in combination.terms {
      action = action.plus(@actions[term.action.text].total.times(term.factor))
    }

    combined[name] = Combination { action, limit: @limit_of(name) }
  }

  combined
}
