// The terms for claims about any list.

pub spec fn same_members<T: Exact>(a: [T], b: [T]) -> Bool {
  (every x in a {
    any y in b { identical(x, y) }
  })
    and every y in b {
      any x in a { identical(x, y) }
    }
}

pub spec fn are_distinct<T: Exact>(items: [T]) -> Bool {
  every i in 0..items.size {
    every j in 0..i { not identical(items[i], items[j]) }
  }
}
