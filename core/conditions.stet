// Conditions, which are written as sets of field values that are allowed or left out.

import ./terms/narrowing_terms { is_satisfiable }

// The value of each of an input's fields.
pub type Input = Map<Text, Text>

// What a condition asks of one field.
pub type Limit =
  // The field is there, with one of these values.
  | one_of(Set<Text>)
  // The field has any other value, or isn't there.
  | none_of(Set<Text>)

// An input matches if it meets the limit of each field that's named here. Other fields may have any
// value, or none.
pub type Condition { limits: Map<Text, Limit> }
  claim every _, limit in @limits {
    if limit is :none_of(left_out) { not left_out.is_empty() }
  }

Condition is Equal

// The condition that every input matches.
pub fn Condition.always() -> Condition {
  claim never panics
  claim every input: Input { result.matches(input) }

  Condition { limits: Map() }
}

// Also requires the field to have one of these values.
pub fn Condition.and_when(take self, field: Str, values: [Text]) -> Condition {
  claim never panics
  claim every input: Input {
    result.matches(input)
      == ((old self).matches(input) and input.get(field) is some(value) and values.has(value))
  }

  @restrict(field, :one_of(Set.of(values)))
  self
}

// Also requires the field to have none of these values. It needn't be there.
pub fn Condition.and_when_not(take self, field: Str, values: [Text]) -> Condition {
  claim never panics
  claim every input: Input {
    result.matches(input)
      == ((old self).matches(input) and not (input.get(field) is some(value) and values.has(value)))
  }

  claim if values.is_empty() { identical(result, old self) }

  @restrict(field, :none_of(Set.of(values)))
  self
}

// The condition that an input matches if it matches both of these.
pub fn Condition.intersection(take self, other: Condition) -> Condition {
  claim never panics
  claim every input: Input {
    result.matches(input) == ((old self).matches(input) and other.matches(input))
  }

  for field, limit in other.limits {
    invariant every input: Input {
      @matches(input)
        == ((old self).matches(input)
          and every done, theirs in other.limits { _rest.has(done) or meets(input, done, theirs) })
    }

    @restrict(field, limit)
  }

  self
}

// The intersection with each of the others in turn. Taking values from a field visits all that it
// allows, so those are gathered, and taken once at the end.
internal fn Condition.intersection_with_all(take self, others: [Condition]) -> Condition {
  claim every input: Input {
    result.matches(input)
      == ((old self).matches(input) and every other in others { other.matches(input) })
  }

  var exceptions = Condition.always()
  for at, other in others {
    invariant every input: Input {
      (@matches(input) and exceptions.matches(input))
        == ((old self).matches(input) and every done in others[..at] { done.matches(input) })
    }

    for field, limit in other.limits {
      invariant every input: Input {
        (@matches(input) and exceptions.matches(input))
          == ((old self).matches(input)
            and (every done in others[..at] { done.matches(input) })
            and every done, theirs in other.limits {
              _rest.has(done) or meets(input, done, theirs)
            })
      }

      if limit is :none_of(_) and @limits.get(field) is some(:one_of(_)) {
        exceptions.restrict(field, limit)
      } else {
        @restrict(field, limit)
      }
    }
  }

  @intersection(exceptions)
}

fn Condition.restrict(edit self, field: Str, limit: Limit) {
  claim every input: Input {
    @matches(input) == ((old self).matches(input) and meets(input, field, limit))
  }

  if limit is :none_of(left_out) and left_out.is_empty() { return }
  if edit @limits.get(field) is some(own) { own.restrict(limit) } else { @limits[field] = limit }
}

fn Limit.restrict(edit self, other: Limit) {
  match edit self {
    :one_of(own) => match other {
      :one_of(allowed) => own = own.intersection(allowed)
      :none_of(left_out) => own.remove_all(left_out)
    }
    :none_of(own) => match other {
      :one_of(allowed) => self = :one_of(allowed.difference(own))
      :none_of(left_out) => own.add_all(left_out)
    }
  }
}

pub fn Condition.matches(self, input: Input) -> Bool {
  claim never panics

  @limits.all((field, limit) => meets(input, field, limit))
}

fn meets(input: Input, field: Str, limit: Limit) -> Bool {
  match limit {
    :one_of(allowed) => has_one_of(input, field, allowed)
    :none_of(left_out) => not has_one_of(input, field, left_out)
  }
}

fn has_one_of(input: Input, field: Str, values: Set<Text>) -> Bool {
  input.get(field) is some(value) and values.has(value)
}

// Returns an input that matches both conditions, or none if there's no such input.
pub fn Condition.shared_input(self, other: Condition) -> Input? {
  claim never panics
  claim if result is some(found) { @matches(found) and other.matches(found) }
  claim if result is none {
    every any_input: Input { not (@matches(any_input) and other.matches(any_input)) }
  }

  // Assembly only asks about conditions that share an input, but a user may ask about any two. This
  // answers for those that are apart without building anything.
  is_apart =
    @limits.any((field, own) => other.limits.get(field) is some(theirs) and are_apart(own, theirs))
  if is_apart { return none }

  // The intersection of the conditions would copy every value of a field that only one names.
  var input = try @example()
  for field, theirs in other.limits {
    invariant @matches(input)
    invariant every named, _ in input {
      not _rest.has(named) or @limits.get(named) is some(:one_of(_))
    }

    invariant every done, limit in other.limits { _rest.has(done) or meets(input, done, limit) }

    own: read Limit? = @limits.get(field)
    value = match (own, theirs) {
      (some(:one_of(first)), :one_of(second)) => first_of(first.intersection(second))
      (some(:one_of(allowed)), :none_of(left_out)) => first_outside(allowed, left_out)
      (some(:none_of(left_out)), :one_of(allowed)) => first_outside(allowed, left_out)
      (none, :one_of(allowed)) => first_of(allowed)
      (some(:none_of(_)) | none, :none_of(_)) => continue
    }

    prove if value is none and own is some(limit) { are_apart(limit, theirs) }
    input[field] = try value
  }

  input
}

fn are_apart(a: Limit, b: Limit) -> Bool {
  claim if result {
    every input: Input {
      every field: Text { not (meets(input, field, a) and meets(input, field, b)) }
    }
  }

  match (a, b) {
    (:one_of(first), :one_of(second)) => not first.has_any(second)
    (:one_of(allowed), :none_of(left_out)) => left_out.has_all(allowed)
    (:none_of(left_out), :one_of(allowed)) => left_out.has_all(allowed)
    (:none_of(_), :none_of(_)) => false
  }
}

// Returns an input that matches, or none if some field has no allowed value.
pub fn Condition.example(self) -> Input? {
  claim never panics
  claim if result is some(found) { @matches(found) }
  claim if result is some(found) {
    every named, _ in found { @limits.get(named) is some(:one_of(_)) }
  }

  claim if result is none {
    every any_input: Input { not @matches(any_input) }
  }

  claim if result is none {
    any _, limit in @limits { limit is :one_of(allowed) and allowed.is_empty() }
  }

  var input = Input()
  for field, limit in @limits {
    invariant every named, _ in input { @limits.get(named) is some(:one_of(_)) }
    invariant every done, own in @limits { _rest.has(done) or meets(input, done, own) }

    if limit is :one_of(allowed) { input[field] = try first_of(allowed) }
  }

  input
}

// Whether some field has no allowed value, so that no input matches.
internal fn Condition.matches_nothing(self) -> Bool {
  claim result == not is_satisfiable(self)

  proof if @example() is some(found) { prove @matches(found) and is_satisfiable(self) }
  @limits.any((_, limit) => limit is :one_of(allowed) and allowed.is_empty())
}

fn first_of(values: Set<Text>) -> Text? {
  if values.is_empty() { none } else { values.key_at(0) }
}

fn first_outside(values: Set<Text>, left_out: Set<Text>) -> Text? {
  claim if result is some(value) {
    values.has(value) and not left_out.has(value)
  } else {
    left_out.has_all(values)
  }

  for value in values {
    if not left_out.has(value) { return value }
  }

  none
}

// The fields that this condition names, and the values that it allows or leaves out for each.
pub fn Condition.fields(self) -> read Map<Text, Limit> {
  claim never panics
  claim every input: Input {
    @matches(input) == every field, limit in result {
      match limit {
        :one_of(values) => input.get(field) is some(value) and values.has(value)
        :none_of(values) => not (input.get(field) is some(value) and values.has(value))
      }
    }
  }

  @limits
}

// Whether an input has to have some field to match. If not, the condition only leaves values out.
internal fn Condition.needs_a_field(self) -> Bool {
  claim result == any _, limit in @fields() { limit is :one_of(_) }

  @limits.any((_, limit) => limit is :one_of(_))
}

Condition is Shown {
  fn text(self) -> Text {
    if @limits.is_empty() { return "always" }
    @limits.map((field, limit) => "{field} {limit}").join(" and ")
  }
}

Limit is Shown {
  fn text(self) -> Text {
    match self {
      :one_of(values) => "in [{values.keys().join(", ")}]"
      :none_of(values) => "not in [{values.keys().join(", ")}]"
    }
  }
}

// So a reader of `fields` can tell a condition that every input matches.
pub proof fn catch_all_names_no_field(condition: Condition) {
  claim condition.fields().is_empty() == every input: Input { condition.matches(input) }

  if not condition.limits.is_empty() {
    spec field = condition.limits.key_at(0)
    match condition.limits.value_at(0) {
      :one_of(_) => { prove not condition.matches(Input()) }
      :none_of(left_out) => {
        prove not condition.matches(input_with(field, left_out.key_at(0)))
      }
    }
  }
}

// Only that proof calls this, since a proof can't build a Map by itself.
fn input_with(field: Str, value: Text) -> Input {
  claim never panics
  claim result.get(field) == value

  var input = Input()
  input[field] = value
  input
}

// So it doesn't matter which of two replacements that agree is the one that's used.
pub proof fn equal_conditions_match_alike(a: Condition, b: Condition) {
  require a == b
  claim every input: Input { a.matches(input) == b.matches(input) }
}
