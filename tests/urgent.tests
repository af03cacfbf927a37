// Bringing urgent items forward in the order.

import poset
import ./stock { Stock, by_divisibility, expect_same, the_six }

test "an urgent item comes first, with no comparison and no change to the result" {
  numbers: List<Int> = [12, 2, 9, 3, 4, 6]
  var comparisons = 0
  found = poset.sort(numbers, (a, b) => {
    comparisons += 1
    by_divisibility(a, b)
  })

  six = Stock { numbers, found }
  to_sort = comparisons
  expect six.order_with_urgent([3]) == [3, 2, 9, 4, 6, 12]
  expect comparisons == to_sort
  expect six.order() == [2, 3, 9, 4, 6, 12]
  expect_same(six, the_six())
}

test "a position counts where it's first named, and nothing is remembered" {
  primes = Stock.new([5, 7, 2, 3, 11])
  expect primes.order_with_urgent([4, 2, 4]) == [11, 2, 5, 7, 3]
  expect primes.order_with_urgent([1]) == [7, 5, 2, 3, 11]
}

test "the other items keep the order's sequence, and aren't sorted again" {
  stock = Stock.new([4, 3, 2])
  expect stock.order() == [3, 2, 4]
  expect stock.order_with_urgent([2]) == [2, 3, 4]
}

test "an urgent item passes those equal to it" {
  expect Stock.new([6, 5, 6, 7]).found.order_with_urgent([2]) == [2, 0, 1, 3]
}

test "naming nothing gives the order" {
  expect the_six().order_with_urgent([]) == [2, 3, 9, 4, 6, 12]
  expect Stock.new([]).order_with_urgent([]) == []
}

test "a changed result takes the current positions" {
  var six = the_six()
  six.add([5, 7])
  six.remove([0])
  expect six.order_with_urgent([6]) == [7, 2, 3, 9, 4, 6, 5]
}

test "whatever is less than an urgent item comes forward with it" {
  expect the_six().order_with_urgent([5]) == [2, 3, 6, 9, 4, 12]
  expect the_six().order_with_urgent([0]) == [2, 3, 4, 6, 12, 9]

  // Both of the 2s are less than the 4, though only one of the 4s is named.
  expect Stock.new([3, 2, 4, 2, 4]).found.order_with_urgent([4]) == [1, 3, 4, 0, 2]
}

test "an urgent item that's less than a more urgent one is as early as it can be there" {
  expect the_six().order_with_urgent([0, 3]) == [3, 2, 4, 6, 12, 9]
  expect the_six().order_with_urgent([0, 5]) == [2, 3, 6, 4, 12, 9]
  expect the_six().order_with_urgent([0, 5, 3]) == [3, 2, 6, 4, 12, 9]
}

test "what one urgent item needs doesn't hold up another that's ahead of it" {
  // The 9 needs the 3, but has to follow the 12 anyway. So the 4 needn't wait for the 3.
  expect the_six().order_with_urgent([0, 2, 4]) == [2, 4, 3, 6, 12, 9]
}
