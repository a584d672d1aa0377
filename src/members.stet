// What the lemmas about arrival suppose of two lists.

// Whether the lists differ only in the order of their items, and in how often each is repeated.
pub spec fn have_same_members<T: Exact>(a: [T], b: [T]) -> Bool {
  (every item in a { b.has(item) }) and every item in b { a.has(item) }
}
