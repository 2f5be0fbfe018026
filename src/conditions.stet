// The expressions of if-feature statements (RFC 7950, section 7.20.2).
import ./modules { Modules, Name, Unit }
import ./spelling { one_line }
import ./syntax { Statement }

pub type Expression =
  | feature(Name)
  | negation(Expression)
  | all_of(List<Expression>)
  | any_of(List<Expression>)

// Only `written_in` can make one, so its expression is always its statement's.
pub type Condition {
  pub readonly expression: Expression,
  pub readonly statement: Frozen<Statement>,
  // What the if-feature is written in: a node, a feature, a uses, an augment or a refine.
  pub readonly holder: Frozen<Statement>,
}

// There's a condition here for each if-feature that's written in `holder`.
pub spec fn cover(conditions: [Condition], holder: Statement) -> Bool {
  every child in holder.children {
    if child.keyword is :if_feature {
      any condition in conditions { condition.statement == child }
    }
  }
}

pub fn Condition.text(self) -> Text { "\"{one_line(@statement.argument)}\"" }

// What an expression means, for claims.
pub spec fn is_true(expression: Expression, supported: Set<Name>) -> Bool {
  match expression {
    :feature(name) => supported.has(name)
    :negation(inner) => not is_true(inner, supported)
    :all_of(terms) => every term in terms { is_true(term, supported) }
    :any_of(terms) => any term in terms { is_true(term, supported) }
  }
}

pub fn Expression.holds(self, supported: Set<Name>) -> Bool {
  claim result == is_true(self, supported)

  match self {
    :feature(name) => supported.has(name)
    :negation(inner) => not inner.holds(supported)
    :all_of(terms) => terms.all(term => term.holds(supported))
    :any_of(terms) => terms.any(term => term.holds(supported))
  }
}

pub spec fn mentions(expression: Expression, name: Name) -> Bool {
  match expression {
    :feature(own) => own == name
    :negation(inner) => mentions(inner, name)
    :all_of(terms) | :any_of(terms) => any term in terms { mentions(term, name) }
  }
}

// An expression depends only on the features that it mentions.
pub proof fn ignores_others(expression: Expression, one: Set<Name>, other: Set<Name>) {
  require every name: Name {
    if mentions(expression, name) { one.has(name) == other.has(name) }
  }

  claim is_true(expression, one) == is_true(expression, other)

  match expression {
    :feature(name) => prove mentions(expression, name)
    :negation(inner) => ignores_others(inner, one, other)
    :all_of(terms) | :any_of(terms) => {
      prove every term in terms { is_true(term, one) == is_true(term, other) } by {
        ignores_others(term, one, other)
      }
    }
  }
}

pub fn Expression.features(self) -> List<Name> {
  claim every name: Name { result.has(name) == mentions(self, name) }

  match self {
    :feature(name) => [name]
    :negation(inner) => inner.features()
    :all_of(terms) | :any_of(terms) => terms.flat_map(term => term.features())
  }
}

// Reads the if-feature statements in `holder`, which is written in `unit`.
pub fn written_in(holder: Frozen<Statement>, unit: Unit, all: Modules) -> List<Condition> {
  claim if succeeds { cover(result, holder) }
  claim if succeeds {
    every condition in result {
      condition.holder == holder
        and holder.children.has(condition.statement)
        and condition.statement.keyword is :if_feature
        and condition.expression == parse(condition.statement, unit)
    }
  }

  holder.all(:if_feature).map(statement => {
    expression = parse(statement, unit)
    for name in expression.features() { _ = all.definition(:feature, name, statement) }
    Condition { expression, statement, holder }
  })
}

type Parser { tokens: List<Text>, at: Size = 0, statement: read Statement, unit: read Unit }

fn parse(statement: Statement, unit: Unit) -> Expression {
  spaced = statement.argument.replace("(", " ( ").replace(")", " ) ")
  var parser = Parser { tokens: spaced.words().map(word => "{word}"), statement, unit }
  expression = parser.alternatives() catch TooDeep {
    fail statement.problem("this if-feature is nested too deeply")
  }

  if parser.at < parser.tokens.size { fail parser.expected("an operator") }
  expression
}

fn Parser.expected(self, wanted: Str) -> syntax.Problem {
  found = @tokens.get(@at) else "nothing"
  @statement.problem("this if-feature has {found} where it needs {wanted}")
}

fn Parser.eat(edit self, token: Str) -> Bool {
  if @tokens.get(@at) != token { return false }
  @at += 1
  true
}

fn Parser.alternatives(edit self) -> Expression {
  var terms: List<Expression> = [@requirements()]
  while @eat("or") { terms.push(@requirements()) }
  if terms is [only] { only } else { :any_of(terms) }
}

fn Parser.requirements(edit self) -> Expression {
  var terms: List<Expression> = [@factor()]
  while @eat("and") { terms.push(@factor()) }
  if terms is [only] { only } else { :all_of(terms) }
}

fn Parser.factor(edit self) -> Expression {
  max_depth 1000

  if @eat("not") { return :negation(@factor()) }
  if @eat("(") {
    inner = @alternatives()
    if not @eat(")") { fail @expected("a closing parenthesis") }
    return inner
  }

  word = @tokens.get(@at) else fail @expected("a feature")
  if word is "and" | "or" | ")" { fail @expected("a feature") }
  name = @unit.resolve(word, @statement)
  @at += 1
  :feature(name)
}
