test "each discount is spread over what its items still cost" {
  var bill = Bill()
  for price in [1_000, 1_000, 500] { bill.add_item("soap", Product { category: "care", price }) }
  bill.deduct(Discount { source: :bundle, name: "first", cents: 500 }, [true, false, false])
  bill.deduct(Discount { source: :coupon, name: "second", cents: 200 }, [true, true, true])

  expect bill.total == 1_800
  expect bill.items.map(item => item.paid) == [450, 900, 450]
  expect bill.items[0].shares
    == [Share { discount: 0, cents: 500 }, Share { discount: 1, cents: 50 }]
  expect bill.items[1].shares == [Share { discount: 1, cents: 100 }]
}
