// Finds all the rows whose conditions share no input with a given row's, without comparing it with
// each. Every value that it allows is looked up once, and then deals with 64 rows at a time.

import bitset { BitSet }
import ../conditions { Condition, Input }
import ../rows { Row }
import ./columns { Column, are_columns_of, columns_of }

// Rows are known by their positions in the list that this was made from.
pub type Index {
  columns: Map<Text, Column>,
  unsatisfiable: BitSet,
  // For each row that leaves values out, the rows whose allowed values it refuses. A search starts
  // from the values that a row allows, so its own search wouldn't find them.
  refused: List<BitSet>,
}

pub fn Index.new<Outcome: Owned>(rows: [Row<Outcome>]) -> Index {
  claim never panics
  claim result.describes(rows)

  columns = columns_of(rows)
  var unsatisfiable = BitSet.new()
  for at, row in rows {
    if row.condition.matches_nothing() { unsatisfiable.add(at) }
  }

  refused = refused_by(columns, rows)
  Index { columns, unsatisfiable, refused }
}

// Takes the rows that the index was made from.
pub fn Index.apart_from<Outcome: Owned>(self, rows: [Row<Outcome>], at: Size) -> BitSet {
  claim if @describes(rows) { are_apart_from(result, rows, at) }

  var apart = refusers(@columns, rows, at)
  apart.add_all(@refused[at])
  apart.add_all(@unsatisfiable)
  apart
}

fn refused_by<Outcome: Owned>(columns: Map<Text, Column>, rows: [Row<Outcome>]) -> List<BitSet> {
  claim never panics
  claim result.size == rows.size
  claim if are_columns_of(columns, rows) {
    every at, others in result { are_apart_from(others, rows, at) }
  }

  var leaving_out = List<Size>()
  for at, row in rows {
    if row.condition.fields().any((_, limit) => limit is :none_of(_)) { leaving_out.push(at) }
  }

  var refused = List.filled(rows.size, BitSet.new())
  if leaving_out.is_empty() { return refused }
  for at in 0..rows.size {
    refusing = refusers(columns, rows, at)
    for other in leaving_out {
      if refusing.has(other) { refused[other].add(at) }
    }
  }

  refused
}

// The rows that refuse every value that this one allows for some field.
fn refusers<Outcome: Owned>(columns: Map<Text, Column>, rows: [Row<Outcome>], at: Size) -> BitSet {
  claim if are_columns_of(columns, rows) { are_apart_from(result, rows, at) }

  var found = BitSet.new()
  for field, limit in rows[at].condition.fields() {
    if limit is :one_of(allowed) and columns.get(field) is some(column) {
      found.add_all(column.refusing_all(allowed, rows.size))
    }
  }

  found
}

pub spec fn Index.describes<Outcome: Owned>(self, rows: [Row<Outcome>]) -> Bool {
  are_columns_of(@columns, rows) and @refused.size == rows.size and every at in 0..rows.size {
    are_apart_from(@refused[at], rows, at) and are_apart_from(@unsatisfiable, rows, at)
  }
}

// No input matches the condition of the row at this position, and that of one of the others.
spec fn are_apart_from<Outcome: Owned>(others: BitSet, rows: [Row<Outcome>], at: Int) -> Bool {
  0 <= at < rows.size and every other in 0..rows.size {
    if others.has(other) {
      every input: Input {
        not (rows[at].condition.matches(input) and rows[other].condition.matches(input))
      }
    }
  }
}
