// Why the whole numbers that `spread` works with give everyone the same rate.
part of shares

proof fn gains_by_weight(fixed: Int, rest: Int, whole: Int, weight: Int, weight_whole: Int) {
  require fixed >= 0, rest >= 0, whole > 0, weight >= 0, weight_whole > 0

  spec gain = rational.ratio(weight, weight_whole).times(rational.ratio(rest * weight_whole, whole))
  claim rational.ratio(fixed, whole).plus(gain) == rational.ratio(fixed + rest * weight, whole)

  rational.ratios_multiply(weight, weight_whole, rest * weight_whole, whole)
  rational.ratios_equal(weight * (rest * weight_whole), weight_whole * whole, rest * weight, whole)
  rational.ratios_add(fixed, whole, rest * weight, whole)
  rational.ratios_equal(
    fixed * whole + rest * weight * whole,
    whole * whole,
    fixed + rest * weight,
    whole,
  )
}
