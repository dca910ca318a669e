// Looks up which rows refuse a field's values. Rows are known by their positions in the list.

import bitset { BitSet }
import ../conditions { Limit }
import ../rows { Row }

// What the rows ask of one field.
pub type Column {
  // The rows that list the field's allowed values.
  allowing: Positions = :few([]),
  // The rows that list each value, whether they allow it or leave it out.
  listing: Map<Text, Positions> = Map(),
}

// A BitSet for each of a million values that only one row lists would take too much memory.
type Positions = few(List<Size>) | many(BitSet)

// Makes a column for each field that some row names.
pub fn columns_of<Outcome: Owned>(rows: [Row<Outcome>]) -> Map<Text, Column> {
  claim never panics
  claim are_columns_of(result, rows)

  var columns = Map<Text, Column>()
  for at, row in rows {
    invariant are_columns_of(columns, rows[..at])

    add_row(edit columns, at, row.condition.fields(), rows.size)
  }

  columns
}

fn add_row(edit columns: Map<Text, Column>, at: Size, limits: Map<Text, Limit>, count: Size) {
  claim every field: Text {
    has_gained(columns.get(field), (old columns).get(field), at, limits.get(field))
  }

  for field, limit in limits {
    invariant every name: Text {
      has_gained(
        columns.get(name),
        (old columns).get(name),
        at,
        if _rest.has(name) { none } else { limits.get(name) },
      )
    }

    columns.get_or_insert(field, Column {}).add(at, limit, count)
  }
}

// Of this many rows, those that no input matches if the field has one of these values.
pub fn Column.refusing_all(self, values: Set<Text>, count: Size) -> BitSet {
  claim never panics
  claim every at: Size {
    result.has(at) == (at < count and every value in values { @refuses(at, value) })
  }

  allowing = @allowing.bits()
  var found = BitSet.new().complement(count)
  for value in values {
    // A row refuses a value if it only allows others, or lists this one to leave it out.
    var refusing = if @listing.get(value) is some(rows) { rows.bits() } else { BitSet.new() }
    refusing.toggle_all(allowing)
    found.retain_all(refusing)
  }

  found
}

fn Column.add(edit self, at: Size, limit: Limit, count: Size) {
  claim every row: Size {
    @allowing.has(row) == ((old self).allowing.has(row) or (row == at and limit is :one_of(_)))
  }

  claim every row: Size {
    every value: Text {
      @lists(row, value)
        == ((old self).lists(row, value) or (row == at and is_listed(value, limit)))
    }
  }

  if limit is :one_of(_) { @allowing.add(at, count) }
  :one_of(values) | :none_of(values) = limit
  for value in values {
    invariant every row: Size {
      every other: Text {
        @lists(row, other)
          == ((old self).lists(row, other)
            or (row == at and values.has(other) and not _rest.has(other)))
      }
    }

    @listing.get_or_insert(value, :few([])).add(at, count)
  }
}

fn Positions.add(edit self, at: Size, count: Size) {
  claim every row: Size { @has(row) == ((old self).has(row) or row == at) }

  if self is :few(list) and is_too_long(list, count) { self = :many(BitSet.of(list)) }
  match edit self {
    :few(list) => list.push(at)
    :many(bits) => bits.add(at)
  }
}

// A BitSet has a word for every 64 rows, and each lookup turns a list into one. So a list is only
// kept until it has an entry for every four of those words. Till then it's quick to turn, and from
// then on the BitSet takes at most four times its memory.
fn is_too_long(list: [Size], count: Size) -> Bool { list.size > count / (4 * 64) }

fn Positions.bits(self) -> BitSet {
  claim every row: Size { result.has(row) == @has(row) }

  match self {
    :few(list) => BitSet.of(list)
    :many(bits) => bits
  }
}

spec fn Positions.has(self, row: Size) -> Bool {
  match self {
    :few(list) => list.has(row)
    :many(bits) => bits.has(row)
  }
}

spec fn Column.lists(self, row: Size, value: Text) -> Bool {
  @listing.get(value) is some(rows) and rows.has(row)
}

pub spec fn Column.refuses(self, row: Size, value: Text) -> Bool {
  @allowing.has(row) != @lists(row, value)
}

spec fn is_listed(value: Text, limit: Limit) -> Bool {
  :one_of(values) | :none_of(values) = limit
  values.has(value)
}

spec fn limit_in<Outcome: Owned>(rows: [Row<Outcome>], at: Size, field: Text) -> Limit? {
  if at < rows.size { rows[at].condition.fields().get(field) } else { none }
}

// The column has this row just where its limit, if it has one, says that it should.
spec fn records(column: Column?, row: Size, limit: Limit?) -> Bool {
  is_allowing(column, row) == (limit is some(:one_of(_))) and every value: Text {
    is_listing(column, row, value) == (limit is some(asked) and is_listed(value, asked))
  }
}

// The column is as it was earlier, but for this row's limit, if it has one.
spec fn has_gained(column: Column?, earlier: Column?, at: Size, limit: Limit?) -> Bool {
  every row: Size {
    is_allowing(column, row)
        == (is_allowing(earlier, row) or (row == at and limit is some(:one_of(_))))
      and every value: Text {
        is_listing(column, row, value)
          == (is_listing(earlier, row, value)
            or (row == at and limit is some(asked) and is_listed(value, asked)))
      }
  }
}

spec fn is_allowing(column: Column?, row: Size) -> Bool {
  column is some(own) and own.allowing.has(row)
}

spec fn is_listing(column: Column?, row: Size, value: Text) -> Bool {
  column is some(own) and own.lists(row, value)
}

pub spec fn are_columns_of<Outcome: Owned>(
  columns: Map<Text, Column>,
  rows: [Row<Outcome>],
) -> Bool {
  every field: Text {
    every at: Size { records(columns.get(field), at, limit_in(rows, at, field)) }
  }
}
