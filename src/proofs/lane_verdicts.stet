// Ties a lane's running totals to those of outcome.stet.
part of lane_verdicts

spec fn added(start: F64, flows: [Block], r: RowIndex, k: LaneIndex) -> F64 {
  last = flows.last() else return start
  added(start, flows[..flows.size - 1], r, k) + F64(last[r][k])
}

// A total that has got part of the way can be carried on from there.
proof fn adds_to_total(
  product: [Block],
  rejects: [Block],
  r: RowIndex,
  from: Int,
  at: Int,
  to: Int,
) {
  require rejects.size == product.size
  claim every k in 0..row_size {
    if 0 <= from <= at <= to <= product.size {
      splits = splits_of(product, rejects, r, k)
      identical(
        added(total(splits, :product, from, at), product[at..to], r, k),
        total(splits, :product, from, to),
      )
        and identical(
          added(total(splits, :rejects, from, at), rejects[at..to], r, k),
          total(splits, :rejects, from, to),
        )
    }
  }

  decreases to

  if 0 <= at < to { adds_to_total(product, rejects, r, from, at, to - 1) }
}
