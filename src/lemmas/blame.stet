part of blame

proof fn zero_adds_nothing(costs: [Effect], gains: [Effect], total: Ratio, gain: Ratio) {
  require have_total(costs, gains, total)
  claim if gain.top == 0 { have_total(costs, gains, total.plus(gain)) }
}

proof fn effect_adds_gain(
  costs: [Effect],
  gains: [Effect],
  total: Ratio,
  effect: Effect,
  gain: Ratio,
) {
  require have_total(costs, gains, total), effect.gain.value().equals(gain)
  claim have_total(costs + [effect], gains, total.plus(gain))
  claim have_total(costs, gains + [effect], total.plus(gain))

  (lost, made_up, own) = (total_gain(costs), total_gain(gains), effect.gain.value())
  prove total_gain(costs + [effect]) == lost.plus(own)
  prove total_gain(gains + [effect]) == made_up.plus(own)
  equals_are_interchangeable(lost.plus(made_up), total, own, gain)
}

// Any one effect can be added last.
proof fn effect_moves_last(effects: [Effect], at: Size) {
  require at < effects.size
  claim total_gain(effects)
    == total_gain(effects[..at] + effects[at + 1..]).plus(effects[at].gain.value())
  decreases effects.size

  front = effects[..effects.size - 1]
  if at < front.size {
    effect_moves_last(front, at)
    sums_regroup(
      total_gain(front[..at] + front[at + 1..]),
      effects[at].gain.value(),
      effects[front.size].gain.value(),
    )
  }
}

proof fn order_keeps_total(a: [Effect], b: [Effect]) {
  require is_permutation(a, b)
  claim total_gain(a) == total_gain(b)
  decreases a.size

  if a.last() is some(last) {
    if b.find(last) is some(at) {
      order_keeps_total(a[..a.size - 1], b[..at] + b[at + 1..])
      effect_moves_last(b, at)
    }
  }
}

// From one situation to the other, income changes by the raise plus what the rules add.
pub proof fn gains_explain_change(
  before: Situation,
  after: Situation,
  rules: [Rule],
  count: Size,
  passage: Passage,
  curve: Curve,
) {
  require before.rules == rules, after.rules == rules, count <= rules.size <= Size.max_items()
  require every at in 0..rules.size {
    before.amounts[at] == passage.amount_before(curve, at)
      and after.amounts[at] == passage.amount_after(curve, at)
  }

  claim after.income(count)
    .minus(before.income(count))
    .equals(after.earnings.minus(before.earnings).plus(gain_from_all(rules, count, passage, curve)))
  decreases count

  if count > 0 {
    at = count - 1
    gains_explain_change(before, after, rules, at, passage, curve)
    raise = after.earnings.minus(before.earnings)
    change = after.income(at).minus(before.income(at))
    so_far = gain_from_all(rules, at, passage, curve)
    gain = gain_from(rules[at], at, passage, curve)
    differences_add(after.income(at), before.income(at), after.amounts[at], before.amounts[at])
    equals_are_interchangeable(change, raise.plus(so_far), gain, gain)
    sums_regroup(raise, so_far, gain)
  }
}
