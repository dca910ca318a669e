// Conditions, which are written as sets of allowed field values.

// The value of each of an input's fields.
pub type Input = Map<Text, Text>

// An input matches if each field that's named here has one of its allowed values. Other fields may
// have any value, or none.
pub type Condition { allowed: Map<Text, Set<Text>> }

Condition is Equal

// The condition that every input matches.
pub fn Condition.always() -> Condition {
  claim never panics
  claim every input: Input { result.matches(input) }

  Condition { allowed: Map() }
}

// Also requires the field to have one of these values.
pub fn Condition.and_when(take self, field: Str, values: [Text]) -> Condition {
  claim never panics
  claim every input: Input {
    result.matches(input)
      == ((old self).matches(input) and input.get(field) is some(value) and values.has(value))
  }

  @restrict(field, Set.of(values))
  self
}

// The condition that an input matches if it matches both of these.
pub fn Condition.intersection(take self, other: Condition) -> Condition {
  claim never panics
  claim every input: Input {
    result.matches(input) == ((old self).matches(input) and other.matches(input))
  }

  for field, values in other.allowed {
    invariant every input: Input {
      @matches(input)
        == ((old self).matches(input) and every done, allowed in other.allowed {
          _rest.has(done) or has_one_of(input, done, allowed)
        })
    }

    @restrict(field, values)
  }

  self
}

fn Condition.restrict(edit self, field: Str, values: Set<Text>) {
  claim every input: Input {
    @matches(input) == ((old self).matches(input) and has_one_of(input, field, values))
  }

  @allowed[field] = if @allowed.get(field) is some(own) { own.intersection(values) } else { values }
}

pub fn Condition.matches(self, input: Input) -> Bool {
  claim never panics

  @allowed.all((field, values) => has_one_of(input, field, values))
}

fn has_one_of(input: Input, field: Str, values: Set<Text>) -> Bool {
  input.get(field) is some(value) and values.has(value)
}

// Returns an input that matches both conditions, or none if there's no such input.
pub fn Condition.shared_input(self, other: Condition) -> Input? {
  claim never panics
  claim if result is some(found) { @matches(found) and other.matches(found) }
  claim if result is none {
    every any_input: Input { not (@matches(any_input) and other.matches(any_input)) }
  }

  // Most pairs are apart, and this finds that out without building anything.
  is_apart = @allowed.any(
    (field, own) => other.allowed.get(field) is some(theirs) and not own.has_any(theirs)
  )
  if is_apart { return none }

  // The intersection of the conditions would copy every value of a field that only one names.
  var input = try @example()
  for field, theirs in other.allowed {
    invariant @matches(input)
    invariant every done, values in other.allowed {
      _rest.has(done) or has_one_of(input, done, values)
    }

    value = if @allowed.get(field) is some(own) {
      first_of(own.intersection(theirs))
    } else {
      first_of(theirs)
    }

    input[field] = try value
  }

  input
}

// Returns an input that matches, or none if some field has no allowed value.
pub fn Condition.example(self) -> Input? {
  claim never panics
  claim if result is some(found) { @matches(found) }
  claim if result is none {
    every any_input: Input { not @matches(any_input) }
  }

  var input = Input()
  for field, values in @allowed { input[field] = try first_of(values) }
  input
}

fn first_of(values: Set<Text>) -> Text? {
  if values.is_empty() { none } else { values.key_at(0) }
}

// The fields that this condition names, and the values that it allows for each.
pub fn Condition.fields(self) -> read Map<Text, Set<Text>> {
  claim never panics
  claim every input: Input {
    @matches(input)
      == every field, values in result { input.get(field) is some(value) and values.has(value) }
  }

  @allowed
}

Condition is Shown {
  fn text(self) -> Text {
    if @allowed.is_empty() { return "always" }
    @allowed.map((field, values) => "{field} in [{values.keys().join(", ")}]").join(" and ")
  }
}

// So it doesn't matter which of two replacements that agree is the one that's used.
pub proof fn equal_conditions_match_alike(a: Condition, b: Condition) {
  require a == b
  claim every input: Input { a.matches(input) == b.matches(input) }
}
