part of translation

// Some finished calculation, and a situation to run it in. The builder's claims are about every
// world that its work so far fits, so they stay true as it adds more.
spec data World { calculation: Calculation, situation: Situation }

spec fn World.node(self, at: Size) -> Ratio { @calculation.direct(at, @situation.earnings) }

spec fn World.value(self, value: Value) -> Ratio {
  match value {
    :fixed(number) => number.value()
    :varying(at) => @node(at)
  }
}

spec fn World.gives(self, value: Value, exact: Ratio) -> Bool {
  opaque
  @value(value).equals(exact)
}

// Whether the value is 1 for true, or 0 for false.
spec fn World.tells(self, value: Value, is_true: Bool) -> Bool {
  @gives(value, Ratio.whole(Int(is_true)))
}

spec fn World.meets(self, left: Value, comparison: Comparison, right: Value) -> Bool {
  is_met(@value(left), comparison, @value(right))
}

spec fn Builder.leads_to(self, world: World) -> Bool {
  @nodes.is_prefix_of(world.calculation.nodes)
}

// Whether the world has the builder's nodes, and each name has the value that it means there.
spec fn Builder.fits(self, world: World) -> Bool {
  opaque
  @leads_to(world)
    and every name, value in @names { world.gives(value, world.situation.value_of(name)) }
}

// Nodes are only ever added, so what was known of the earlier builder still holds.
spec fn Builder.extends(self, earlier: Builder) -> Bool {
  earlier.nodes.is_prefix_of(@nodes) and every world: World {
    if @fits(world) { earlier.fits(world) }
  }
}

spec fn Builder.is_ready_for(self, facts: Map<Text, Fraction>) -> Bool {
  every world: World {
    if @leads_to(world) and identical(world.situation.facts, facts) { @fits(world) }
  }
}

// Whether the situation has the calculation's amounts for those rules.
spec fn World.reads(self, done: [Size], amounts: [Size]) -> Bool {
  every at in done {
    at < amounts.size
      and at < @situation.amounts.size
      and @node(amounts[at]).equals(@situation.amounts[at])
  }
}

spec fn World.obeys(self, done: [Size]) -> Bool {
  every at in done {
    at < @situation.rules.size
      and @situation.amounts[at].equals(@situation.rule(@situation.rules[at]))
  }
}

spec fn Builder.has_defined(
  self,
  done: [Size],
  amounts: [Size],
  rules: [Rule],
  facts: Map<Text, Fraction>,
) -> Bool {
  every world: World {
    if @leads_to(world) and world.situation.is_under(rules, facts) and world.reads(done, amounts) {
      @fits(world) and world.obeys(done)
    }
  }
}

// The builder's operations are claimed of the values that it has. These lemmas carry each one over
// to the equal numbers that the rules mean.
proof fn World.adds(self, total: Value, a: Value, x: Ratio, b: Value, y: Ratio) {
  about @gives(total, @value(a).plus(@value(b))), @gives(a, x), @gives(b, y)

  require @gives(total, @value(a).plus(@value(b))), @gives(a, x), @gives(b, y)

  claim @gives(total, x.plus(y))
}

proof fn World.multiplies(self, total: Value, a: Value, x: Ratio, b: Value, y: Ratio) {
  about @gives(total, @value(a).times(@value(b))), @gives(a, x), @gives(b, y)

  require @gives(total, @value(a).times(@value(b))), @gives(a, x), @gives(b, y)

  claim @gives(total, x.times(y))
}

proof fn World.exceeds(self, over: Value, a: Value, x: Ratio, b: Value, y: Ratio) {
  about @gives(over, meaning.excess(@value(a), @value(b))), @gives(a, x), @gives(b, y)

  require @gives(over, meaning.excess(@value(a), @value(b))), @gives(a, x), @gives(b, y)

  claim @gives(over, meaning.excess(x, y))
}

proof fn World.inverts(self, number: Fraction, x: Ratio) {
  about @gives(:fixed(number), x), x.reciprocal()

  require @gives(:fixed(number), x)

  claim number.value().reciprocal().equals(x.reciprocal())
}

proof fn World.compares(self, a: Value, x: Ratio, comparison: Comparison, b: Value, y: Ratio) {
  about @meets(a, comparison, b), @gives(a, x), @gives(b, y)

  require @gives(a, x), @gives(b, y)

  claim @meets(a, comparison, b) == is_met(x, comparison, y)
}

proof fn World.withdraws(self, left: Value, x: Ratio, y: Ratio) {
  about @gives(left, meaning.smaller(x, meaning.excess(x, y)))

  require @gives(left, meaning.smaller(x, meaning.excess(x, y)))

  claim @gives(left, meaning.withdrawn(x, y))

  prove meaning.smaller(x, meaning.excess(x, y)).equals(meaning.withdrawn(x, y))
}

proof fn World.deducts(self, total: Value, x: Ratio, y: Ratio) {
  about @gives(total, x.plus(y.times(Ratio.whole(-1))))

  require @gives(total, x.plus(y.times(Ratio.whole(-1))))

  claim @gives(total, x.minus(y))
}
