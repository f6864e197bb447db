test "a store pays down to its last unit, and gives no credit" {
  var store = Store(5)
  expect store.pay(4)
  expect not store.pay(2)
  expect store.pay(1)
  expect (store.level, store.spent) == (0, 5)
}

test "a meal fills a store no further than its capacity" {
  var store = Store(990)
  store.eat(120)
  expect (store.level, store.eaten) == (1000, 1000)
}
