// Why dealing stacks into rows loses no pallet, and repeats none.
part of rows

pub proof fn dealing_keeps_sum<T: Owned + Copy + Equal>(
  rows: [Dealt<T>],
  stacks: [T],
  f: fn(T) -> Int,
) {
  require every stack: T {
    rows.sum(row => row.stacks.count_of(stack)) == stacks.count_of(stack)
  }

  claim rows.sum(row => row.stacks.sum(f)) == stacks.sum(f)

  dealt = rows.flat_map(row => row.stacks)
  prove every stack: T { dealt.count_of(stack) == stacks.count_of(stack) } by {
    count_by_rows(rows, stack)
  }

  sum_by_rows(rows, f)
  permutation_sum(dealt, stacks, f)
}

proof fn sum_by_rows<T: Owned + Copy + Equal>(rows: [Dealt<T>], f: fn(T) -> Int) {
  claim rows.flat_map(row => row.stacks).sum(f) == rows.sum(row => row.stacks.sum(f))
  decreases rows.size

  if rows.size > 0 { sum_by_rows(rows[1..], f) }
}

proof fn count_by_rows<T: Owned + Copy + Equal>(rows: [Dealt<T>], stack: T) {
  claim rows.flat_map(row => row.stacks).count_of(stack)
    == rows.sum(row => row.stacks.count_of(stack))
  decreases rows.size

  if rows.first() is some(first) {
    prove rows.flat_map(row => row.stacks) == first.stacks + rows[1..].flat_map(row => row.stacks)
    count_by_rows(rows[1..], stack)
  }
}
