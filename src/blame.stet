// Which rules cost a household money across a drop, and which make some of it up.
import ./curve { Curve }
import ./drops { Change, Drop }
import ./fraction { Fraction }
import ./ratio { Ratio, equality_chains, equals_are_interchangeable, equals_have_one_sign }
import ./rulebook { Rule, Rulebook }

pub data Effect {
  rule: Text,
  amount: Change,
  gain: Fraction,       // What that adds to income.
  sources: List<Text>,  // The rules that it depends on, and that change there too.
}

// What a rule's change across the drop adds to income.
spec fn gain_from(rule: Rule, at: Size, drop: Drop, curve: Curve) -> Ratio {
  (before, after) = (drop.amount_before(curve, at), drop.amount_after(curve, at))
  match rule.kind {
    :benefit => after.minus(before)
    :tax => before.minus(after)
    :measure => Ratio.whole(0)
  }
}

spec fn Effect.describes(self, rule: Rule, at: Size, drop: Drop, curve: Curve) -> Bool {
  opaque
  @rule == rule.name
    and @amount.before.value().equals(drop.amount_before(curve, at))
    and @amount.after.value().equals(drop.amount_after(curve, at))
    and @gain.value().equals(gain_from(rule, at, drop, curve))
}

// Whether the effects are those of just the rules whose gain has that sign, each of them once.
pub spec fn lists_effects(
  effects: [Effect],
  sign: Int,
  drop: Drop,
  curve: Curve,
  rules: [Rule],
) -> Bool {
  effects.all_distinct(effect => effect.rule)
    and (every effect in effects {
      effect.gain.value().top.sign() == sign
        and any at, rule in rules { effect.describes(rule, at, drop, curve) }
    })
    and every at, rule in rules {
      if gain_from(rule, at, drop, curve).top.sign() == sign {
        any effect in effects { effect.describes(rule, at, drop, curve) }
      }
    }
}

// Returns the rules that lower income across the drop, and those that raise it.
pub fn effects_of(drop: Drop, curve: Curve, rulebook: Rulebook) -> (List<Effect>, List<Effect>) {
  proved require drop.is_in(curve)
  claim lists_effects(result.0, -1, drop, curve, rulebook.rules)
  claim lists_effects(result.1, 1, drop, curve, rulebook.rules)

  var costs = List<Effect>(), gains = List<Effect>()
  for at in 0..rulebook.rules.size {
    invariant lists_effects(costs, -1, drop, curve, rulebook.rules[..at])
    invariant lists_effects(gains, 1, drop, curve, rulebook.rules[..at])
    invariant every later in at..rulebook.rules.size {
      (every it in costs { it.rule != rulebook.rules[later].name })
        and every it in gains { it.rule != rulebook.rules[later].name }
    }

    effect = effect_of(at, drop, curve, rulebook) else continue
    if effect.gain.sign() < 0 { costs.push(effect) } else { gains.push(effect) }
  }

  (by_gain(costs), by_gain(gains))
}

// Returns none if the rule neither costs nor gives anything there.
fn effect_of(at: Size, drop: Drop, curve: Curve, rulebook: Rulebook) -> Effect? {
  proved require drop.is_in(curve) and at < rulebook.rules.size
  claim (result?.gain.sign() else 0) == gain_from(rulebook.rules[at], at, drop, curve).top.sign()
  claim if result is some(effect) {
    effect.rule == rulebook.rules[at].name
      and effect.gain.sign() != 0
      and effect.describes(rulebook.rules[at], at, drop, curve)
  }

  if not drop.disturbs(curve, at) { return none }
  rule = rulebook.rules[at]
  amount = drop.amount(curve, at)
  change = amount.gain()
  gain = change.times(Fraction.whole(rule.kind.weight))
  prove gain.value().equals(gain_from(rule, at, drop, curve)) by {
    (before, after) = (drop.amount_before(curve, at), drop.amount_after(curve, at))
    weight = Ratio.whole(rule.kind.weight)
    equals_are_interchangeable(amount.after.value(), after, amount.before.value(), before)
    equals_are_interchangeable(change.value(), after.minus(before), weight, weight)
    equality_chains(gain.value(), change.value().times(weight), after.minus(before).times(weight))
  }

  proof equals_have_one_sign(gain.value(), gain_from(rule, at, drop, curve))
  if gain.sign() == 0 { return none }
  sources = rulebook.sources(at, source => drop.disturbs(curve, source))
  Effect {
    rule: rule.name,
    amount,
    gain,
    sources: sources.map(source => rulebook.rules[source].name),
  }
}

fn by_gain(take effects: List<Effect>) -> List<Effect> {
  claim is_permutation(result, old effects)

  effects.sort_with((a, b) => a.gain.compare(b.gain) < 0)
  effects
}
