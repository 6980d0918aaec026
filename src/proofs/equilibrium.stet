// Why the forms of carbonate obey mass action and add up, although each has its own quotient.
part of equilibrium

spec fn agree(a: F64, b: F64) -> Bool { (a - b).abs() <= 1e-13 * b }

spec fn is_within(a: F64, b: F64, error: F64) -> Bool { (a - b).abs() <= error }

// Bicarbonate's divisor is `ratios`. It and another form are in the ratio of their divisors.
proof fn quotients_obey_ratio(total: F64, a: F64, ratios: F64, b: F64, divisor: F64) {
  require 1e-15 <= total <= 100.0, 1e-15 <= a <= 10.0, 1e-15 <= b <= 10.0
  require 1.0 <= ratios <= 2e16, 1.0 <= divisor <= 2e32
  require is_within(a * divisor, b * ratios, 1e-14 * (b * ratios))
  claim agree(a * (total / ratios), b * (total / divisor))
  claim agree(b * (total / divisor), a * (total / ratios))
}

proof fn first_mass_action(total: F64, h: F64, k1: F64, k2: F64) {
  require 1e-15 <= total <= 100.0, 1e-15 <= h <= 10.0, 1e-15 <= k1 <= 1.0, 1e-15 <= k2 <= 1.0
  claim agree(h * (total / (h / k1 + 1.0 + k2 / h)), k1 * (total / (1.0 + k1 / h * (1.0 + k2 / h))))

  quotients_obey_ratio(total, h, h / k1 + 1.0 + k2 / h, k1, 1.0 + k1 / h * (1.0 + k2 / h))
}

proof fn second_mass_action(total: F64, h: F64, k1: F64, k2: F64) {
  require 1e-15 <= total <= 100.0, 1e-15 <= h <= 10.0, 1e-15 <= k1 <= 1.0, 1e-15 <= k2 <= 1.0
  claim agree(h * (total / (1.0 + h / k2 * (1.0 + h / k1))), k2 * (total / (h / k1 + 1.0 + k2 / h)))

  quotients_obey_ratio(total, k2, h / k1 + 1.0 + k2 / h, h, 1.0 + h / k2 * (1.0 + h / k1))
}

// Each of the other two forms is the bicarbonate times its ratio to it, and those add up.
proof fn forms_add_up(total: F64, h: F64, k1: F64, k2: F64) {
  require 1e-15 <= total <= 100.0, 1e-15 <= h <= 10.0, 1e-15 <= k1 <= 1.0, 1e-15 <= k2 <= 1.0

  claim agree(
    total / (1.0 + k1 / h * (1.0 + k2 / h))
      + total / (h / k1 + 1.0 + k2 / h)
      + total / (1.0 + h / k2 * (1.0 + h / k1)),
    total,
  )

  (acid_ratio, carbonate_ratio) = (h / k1, k2 / h)
  ratios = acid_ratio + 1.0 + carbonate_ratio
  acid_divisor = 1.0 + k1 / h * (1.0 + carbonate_ratio)
  carbonate_divisor = 1.0 + h / k2 * (1.0 + acid_ratio)

  quotients_cancel(h, k1)
  divisor_times_ratio(acid_ratio, k1 / h, carbonate_ratio, ratios)
  form_follows_ratio(total, acid_divisor, acid_ratio, ratios)

  quotients_cancel(k2, h)
  divisor_times_ratio(carbonate_ratio, h / k2, acid_ratio, ratios)
  form_follows_ratio(total, carbonate_divisor, carbonate_ratio, ratios)

  shares_add_up(total, acid_ratio, carbonate_ratio, total / acid_divisor, total / carbonate_divisor)
}

proof fn quotients_cancel(a: F64, b: F64) {
  require 1e-15 <= a <= 10.0, 1e-15 <= b <= 10.0
  claim is_within((a / b) * (b / a), 1.0, 1e-15)
}

proof fn divisor_times_ratio(ratio: F64, inverse: F64, other: F64, ratios: F64) {
  require 1e-17 <= ratio <= 1e17, 1e-17 <= inverse <= 1e17, 1e-17 <= other <= 1e17
  require is_within(ratio * inverse, 1.0, 1e-15)
  require ratios == ratio + 1.0 + other or ratios == other + 1.0 + ratio
  claim is_within((1.0 + inverse * (1.0 + other)) * ratio, ratios, 5e-15 * ratios)
}

proof fn form_follows_ratio(total: F64, divisor: F64, ratio: F64, ratios: F64) {
  require 1e-15 <= total <= 100.0, 1.0 <= divisor <= 1e35, 1e-17 <= ratio <= 1e17
  require 1.0 <= ratios <= 1e18, is_within(divisor * ratio, ratios, 5e-15 * ratios)
  claim is_within(total / divisor, total / ratios * ratio, 1e-14 * total)
}

proof fn shares_add_up(total: F64, p: F64, q: F64, acid: F64, carbonate: F64) {
  require 1e-15 <= total <= 100.0, 1e-17 <= p <= 1e17, 1e-17 <= q <= 1e17
  require 0.0 <= acid <= 101.0, 0.0 <= carbonate <= 101.0
  require is_within(acid, total / (p + 1.0 + q) * p, 1e-14 * total)
  require is_within(carbonate, total / (p + 1.0 + q) * q, 1e-14 * total)
  claim agree(acid + total / (p + 1.0 + q) + carbonate, total)

  bicarbonate = total / (p + 1.0 + q)
  errors_add_up(total, bicarbonate * p, bicarbonate, bicarbonate * q, acid, carbonate)
}

proof fn errors_add_up(total: F64, a: F64, b: F64, c: F64, near_a: F64, near_c: F64) {
  require 1e-15 <= total <= 100.0, 0.0 <= a <= 1e20, 0.0 <= b <= 1e20, 0.0 <= c <= 1e20
  require 0.0 <= near_a <= 101.0, 0.0 <= near_c <= 101.0
  require is_within(a + b + c, total, 1e-14 * total)
  require is_within(near_a, a, 1e-14 * total), is_within(near_c, c, 1e-14 * total)
  claim agree(near_a + b + near_c, total)
}
