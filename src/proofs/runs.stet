// The lemmas behind the claims on runs.
part of runs

// However repeats are dropped, the same items are left.
proof fn distinct_items<T: Exact>(distinct: [T], items: [T]) {
  require every i in 0..distinct.size {
    every j in 0..i { not identical(distinct[i], distinct[j]) }
  }

  require every item in items { distinct.count_of(item) > 0 }
  require every item in distinct { items.count_of(item) > 0 }
  claim is_permutation(distinct, without_repeats(items))

  prove every item in distinct { distinct.count_of(item) == 1 }
}
