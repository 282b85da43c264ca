// Facts about the sums of levels' sizes.
part of axis

proof fn sum_is_no_more(a: [Int], b: [Int]) {
  require a.size == b.size and every i, each in a { each <= b[i] }
  claim a.sum() <= b.sum()

  if a.size > 0 { sum_is_no_more(a[1..], b[1..]) }
}

proof fn allowances_add_up(edges: [Int], needs: [Int], allowances: [Allowance], count: Int) {
  require 0 <= count <= allowances.size < edges.size and needs.size == allowances.size
  require every i, each in allowances {
    each.size == edges[i + 1] - edges[i] and each.need == needs[i]
  }

  claim total_size(allowances[..count]) == edges[count] - edges[0]
  claim total_need(allowances[..count]) == needs[..count].sum()

  if count > 0 { allowances_add_up(edges, needs, allowances, count - 1) }
}
