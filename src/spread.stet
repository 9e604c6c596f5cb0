// Divides a discount among items, in whole cents.
import ./units { Amount }

// Returns a share for each cost, in proportion to it. The fraction of a cent that one share leaves
// is carried into the next, so the last leaves none.
pub fn spread(discount: Size, costs: [Amount]) -> List<Amount> {
  require discount <= costs.sum()

  // The shares add up to the discount, and none takes its item below zero.
  claim result.size == costs.size and result.sum() == discount
  claim every i in 0..costs.size { result[i] <= costs[i] }

  // Each share is less than a cent away from its exact proportion.
  claim if discount > 0 {
    every i in 0..costs.size { is_near(result[i], discount * costs[i], costs.sum()) }
  }

  if discount == 0 { return List.filled(costs.size, 0) }
  whole = i128(costs.sum())
  var shares = List<Amount>(), carry: i128 = 0
  for at, cost in costs {
    invariant 0 <= carry < whole and shares.size == at
    invariant shares.sum() * whole + carry == discount * costs[..at].sum()
    invariant every i in 0..at { shares[i] <= costs[i] }
    invariant every i in 0..at { is_near(shares[i], discount * costs[i], whole) }

    due = i128(discount) * cost + carry
    shares.push(Amount(due / whole))
    carry = due % whole
  }

  shares
}

spec fn is_near(share: Int, numerator: Int, denominator: Int) -> Bool {
  numerator - denominator < share * denominator < numerator + denominator
}
