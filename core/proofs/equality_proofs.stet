// For a type that holds a Map, the prover only finds this when it's asked by itself.
pub proof fn equality_chains<T: Equal>(a: T, b: T, c: T) {
  claim if a == b { b == a }
  claim if c == b { b == c }
  claim if a == b and b == c { a == c and c == a }
}
