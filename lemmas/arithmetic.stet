// Lemmas about whole numbers, which have nothing to do with motors.

pub proof fn cancel(less: Int, more: Int, factor: Int) {
  require factor >= 1, less * factor <= more * factor
  claim less <= more
}

pub proof fn square_is_nonnegative(number: Int) { claim number * number >= 0 }

pub proof fn roots_keep_order(less: Int, more: Int) {
  require more >= 0, less * less <= more * more
  claim less <= more
}

// This is 2ab <= a² + b², where b is `over / under` and its square is at most `square`.
pub proof fn product_is_below_mean(a: Int, over: Int, under: Int, square: Int) {
  require under >= 1, over * over <= under * under * square
  claim 2 * a * over <= under * (a * a + square)

  square_is_nonnegative(under * a - over)
}
