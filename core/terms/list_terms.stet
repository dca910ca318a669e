// The terms for claims about any list.

pub spec fn same_members<T: Exact>(a: [T], b: [T]) -> Bool {
  (every x in a {
    any y in b { identical(x, y) }
  })
    and every y in b {
      any x in a { identical(x, y) }
    }
}

pub spec fn are_distinct<T: Exact>(items: [T]) -> Bool {
  every i in 0..items.size {
    every j in 0..i { not identical(items[i], items[j]) }
  }
}

// Each number below `count` is there exactly once, and nothing else is.
pub spec fn lists_each_once(positions: [Size], count: Int) -> Bool {
  (every at in positions { at < count })
    and (every at in 0..count { positions.has(at) })
    and are_distinct(positions)
}
