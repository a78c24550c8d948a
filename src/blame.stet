// Which rules cost a household money across a drop or a raise, and which make some of it up.
import ./curve { Curve, Point }
import ./drops { Change, Drop }
import ./fraction { Fraction }
import ./meaning { Situation }
import ./ratio {
  Ratio, equality_chains, equals_are_interchangeable, equals_have_one_sign, differences_add,
  sums_regroup,
}
import ./rulebook { Rule, Rulebook }

part lemmas/blame

pub data Effect {
  rule: Text,
  amount: Change,
  gain: Fraction,       // What that adds to income.
  sources: List<Text>,  // The rules that it depends on, and that change there too.
}

// Where the rules' amounts are compared. For a raise, only its two ends count.
pub type Passage = drop(Drop) | raise(from: Point, to: Point)

spec fn Passage.is_in(self, curve: Curve) -> Bool {
  match self {
    :drop(drop) => drop.is_in(curve)
    :raise(from, to) => from.is_on(curve) and to.is_on(curve)
  }
}

spec fn Passage.amount_before(self, curve: Curve, rule: Size) -> Ratio {
  match self {
    :drop(drop) => drop.amount_before(curve, rule)
    :raise(from, _) => from.exact_amount(curve, rule)
  }
}

spec fn Passage.amount_after(self, curve: Curve, rule: Size) -> Ratio {
  match self {
    :drop(drop) => drop.amount_after(curve, rule)
    :raise(_, to) => to.exact_amount(curve, rule)
  }
}

fn Passage.amount(self, curve: Curve, rule: Size) -> Change {
  claim if @is_in(curve) { result.before.value().equals(@amount_before(curve, rule)) }
  claim if @is_in(curve) { result.after.value().equals(@amount_after(curve, rule)) }

  match self {
    :drop(drop) => drop.amount(curve, rule)
    :raise(from, to) => Change { before: from.amount(curve, rule), after: to.amount(curve, rule) }
  }
}

fn Passage.disturbs(self, curve: Curve, rule: Size) -> Bool {
  claim if not result {
    @amount_before(curve, rule).equals(@amount_after(curve, rule))
  }

  match self {
    :drop(drop) => drop.disturbs(curve, rule)
    :raise(from, to) => {
      (before, after) = (from.amount(curve, rule), to.amount(curve, rule))
      proof equals_are_interchangeable(
        before.value(),
        from.exact_amount(curve, rule),
        after.value(),
        to.exact_amount(curve, rule),
      )
      before.compare(after) != 0
    }
  }
}

// What a rule's change across the passage adds to income.
spec fn gain_from(rule: Rule, at: Size, passage: Passage, curve: Curve) -> Ratio {
  (before, after) = (passage.amount_before(curve, at), passage.amount_after(curve, at))
  match rule.kind {
    :benefit => after.minus(before)
    :tax => before.minus(after)
    :measure => Ratio.whole(0)
  }
}

spec fn Effect.describes(self, rule: Rule, at: Size, passage: Passage, curve: Curve) -> Bool {
  opaque
  @rule == rule.name
    and @amount.before.value().equals(passage.amount_before(curve, at))
    and @amount.after.value().equals(passage.amount_after(curve, at))
    and @gain.value().equals(gain_from(rule, at, passage, curve))
}

// Whether the effects are those of just the rules whose gain has that sign, each of them once.
pub spec fn lists_effects(
  effects: [Effect],
  sign: Int,
  passage: Passage,
  curve: Curve,
  rules: [Rule],
) -> Bool {
  effects.all_distinct(effect => effect.rule)
    and (every effect in effects {
      effect.gain.value().top.sign() == sign
        and any at, rule in rules { effect.describes(rule, at, passage, curve) }
    })
    and every at, rule in rules {
      if gain_from(rule, at, passage, curve).top.sign() == sign {
        any effect in effects { effect.describes(rule, at, passage, curve) }
      }
    }
}

// What the effects add to income, all together.
pub spec fn total_gain(effects: [Effect]) -> Ratio {
  last = effects.last() else return Ratio.whole(0)
  total_gain(effects[..effects.size - 1]).plus(last.gain.value())
}

pub spec fn have_total(costs: [Effect], gains: [Effect], total: Ratio) -> Bool {
  opaque
  total_gain(costs).plus(total_gain(gains)).equals(total)
}

// What the first `count` rules add to income across the passage.
pub spec fn gain_from_all(rules: [Rule], count: Int, passage: Passage, curve: Curve) -> Ratio {
  if not 0 < count <= rules.size { return Ratio.whole(0) }
  gain_from_all(rules, count - 1, passage, curve)
    .plus(gain_from(rules[count - 1], count - 1, passage, curve))
}

// Returns the rules that lower income across the passage, and those that raise it.
pub fn effects_of(
  passage: Passage,
  curve: Curve,
  rulebook: Rulebook,
) -> (List<Effect>, List<Effect>) {
  proved require passage.is_in(curve)
  claim lists_effects(result.0, -1, passage, curve, rulebook.rules)
  claim lists_effects(result.1, 1, passage, curve, rulebook.rules)
  claim have_total(
    result.0,
    result.1,
    gain_from_all(rulebook.rules, rulebook.rules.size, passage, curve),
  )

  var costs = List<Effect>(), gains = List<Effect>()
  for at in 0..rulebook.rules.size {
    invariant lists_effects(costs, -1, passage, curve, rulebook.rules[..at])
    invariant lists_effects(gains, 1, passage, curve, rulebook.rules[..at])
    invariant every later in at..rulebook.rules.size {
      (every it in costs { it.rule != rulebook.rules[later].name })
        and every it in gains { it.rule != rulebook.rules[later].name }
    }

    invariant have_total(costs, gains, gain_from_all(rulebook.rules, at, passage, curve))

    spec so_far = gain_from_all(rulebook.rules, at, passage, curve)
    spec gain = gain_from(rulebook.rules[at], at, passage, curve)
    proof zero_adds_nothing(costs, gains, so_far, gain)
    effect = effect_of(at, passage, curve, rulebook) else continue
    proof effect_adds_gain(costs, gains, so_far, effect, gain)
    if effect.gain.sign() < 0 { costs.push(effect) } else { gains.push(effect) }
  }

  (by_gain(costs), by_gain(gains))
}

// Returns none if the rule neither costs nor gives anything there.
fn effect_of(at: Size, passage: Passage, curve: Curve, rulebook: Rulebook) -> Effect? {
  proved require passage.is_in(curve) and at < rulebook.rules.size
  claim (result?.gain.sign() else 0) == gain_from(rulebook.rules[at], at, passage, curve).top.sign()
  claim if result is some(effect) {
    effect.rule == rulebook.rules[at].name
      and effect.gain.sign() != 0
      and effect.describes(rulebook.rules[at], at, passage, curve)
  }

  if not passage.disturbs(curve, at) { return none }
  rule = rulebook.rules[at]
  amount = passage.amount(curve, at)
  change = amount.gain()
  gain = change.times(Fraction.whole(rule.kind.weight))
  prove gain.value().equals(gain_from(rule, at, passage, curve)) by {
    (before, after) = (passage.amount_before(curve, at), passage.amount_after(curve, at))
    weight = Ratio.whole(rule.kind.weight)
    equals_are_interchangeable(amount.after.value(), after, amount.before.value(), before)
    equals_are_interchangeable(change.value(), after.minus(before), weight, weight)
    equality_chains(gain.value(), change.value().times(weight), after.minus(before).times(weight))
  }

  proof equals_have_one_sign(gain.value(), gain_from(rule, at, passage, curve))
  if gain.sign() == 0 { return none }
  sources = rulebook.sources(at, source => passage.disturbs(curve, source))
  Effect {
    rule: rule.name,
    amount,
    gain,
    sources: sources.map(source => rulebook.rules[source].name),
  }
}

fn by_gain(take effects: List<Effect>) -> List<Effect> {
  claim is_permutation(result, old effects)
  claim total_gain(result) == total_gain(old effects) by { order_keeps_total(result, old effects) }

  effects.sort_with((a, b) => a.gain.compare(b.gain) < 0)
  effects
}
