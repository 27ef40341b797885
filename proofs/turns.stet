// Why a turn below one output unit reaches the state whole, even if a correction follows it.

import ../core/exact { Exact, conjugate, is_within, norm, plus, product, scaled }
import ./norms
import ./numbers { is_near, product_is_bounded, square_is_not_negative }

pub proof fn product_is_within(a: Exact, b: Exact, most_a: Int, most_b: Int) {
  require is_within(a, most_a), is_within(b, most_b)
  claim is_within(product(a, b), 4 * most_a * most_b)
}

proof fn scaled_is_within(q: Exact, k: Int, most_q: Int, most_k: Int) {
  require is_within(q, most_q), is_near(k, 0, most_k)
  claim is_within(scaled(q, k), most_k * most_q)
}

// `change` is the step less 1.
pub proof fn tiny_step_keeps_norm(q: Exact, change: Exact) {
  require is_near(norm(q), 1 << 122, 1 << 72), is_within(change, 1 << 31), is_near(change.w, 0, 8)

  spec step = Exact { ..change, w: change.w + (1 << 61) }
  claim is_near(norm(product(q, step)), 1 << 244, (1 << 194) + (1 << 190))

  norms.parts_bound_norm(change, 1 << 31)
  prove norm(product(q, step)) == norm(q) * norm(step)
  product_is_bounded(norm(q), norm(step) - (1 << 122), 1 << 123, 1 << 66)
}

// The fold adds q * change, and leaves the value at q + moved. The correction then adds a small
// multiple of that value, which points almost along q, and so hardly turns it.
pub proof fn correction_hardly_turns(q: Exact, change: Exact, moved: Exact, stretch: Int) {
  require is_within(q, 1 << 62), is_within(moved, 1 << 35), is_near(stretch, 0, 1 << 11)

  spec added = plus(product(q, change), scaled(plus(q, moved), stretch))
  spec turned = product(conjugate(q), added)
  claim is_near(turned.x, change.x * norm(q), 1 << 110)
  claim is_near(turned.y, change.y * norm(q), 1 << 110)
  claim is_near(turned.z, change.z * norm(q), 1 << 110)

  product_is_within(conjugate(q), moved, 1 << 62, 1 << 35)
  scaled_is_within(product(conjugate(q), moved), stretch, 1 << 99, 1 << 11)
}
