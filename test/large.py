#!/usr/bin/env python3
"""Runs the built program, $PROGRAM, on large inputs, and checks its JSON by applying the rules here."""
import json
import os
import random
import re
import subprocess
from fractions import Fraction
from pathlib import Path
from typing import NamedTuple

LAST = 100_000
CENT = Fraction(1, 100)
NUDGE = Fraction(1, 10**200)


class Benefit(NamedTuple):
    name: str
    source: str
    base: int
    rate: Fraction
    start: int
    limit: int
    is_inclusive: bool

    def text(self):
        means = f"(earnings + {self.source})"
        return f"""benefit {self.name}
            add {self.base} + 317 * children
            withdraw ({self.rate}) of {means} above {self.start}
            cap 2500
            only if {means} {"<=" if self.is_inclusive else "<"} {self.limit}
        """

    def amount(self, means, children):
        if means > self.limit or (means == self.limit and not self.is_inclusive):
            return 0
        return min(2500, max(0, self.base + 317 * children - self.rate * max(0, means - self.start)))


def make_benefits(count):
    rng = random.Random(1)
    return [
        Benefit(
            name=f"b{at}",
            source=f"b{rng.randrange(at)}" if at else "0",
            base=rng.randrange(500, 3000),
            rate=Fraction(rng.randrange(1, 60), 97),
            start=rng.randrange(LAST),
            limit=rng.randrange(LAST),
            is_inclusive=rng.random() < 0.5,
        )
        for at in range(count)
    ]


def income(benefits, children, earnings):
    amounts = {"0": 0}
    for benefit in benefits:
        amounts[benefit.name] = benefit.amount(earnings + amounts[benefit.source], children)
    return earnings + sum(amounts.values())


def output(option):
    command = [os.environ["PROGRAM"], "rules", "homes", "--to", str(LAST), option]
    command += ["--current", "now", "--offer", "new"]
    return subprocess.run(command, check=True, stdout=subprocess.PIPE, text=True).stdout


def run(rules, household_count):
    Path("rules").write_text(rules)
    rows = "".join(f"h{n},{n},{6 + 20_000 * n},{1000 + 40_000 * n}\n" for n in range(household_count))
    Path("homes").write_text("household,children,now,new\n" + rows)
    households = json.loads(output("--json"))["households"]
    assert len(households) == household_count
    return households


def just_inside(bound, direction):
    return Fraction(bound["earnings"]) + (0 if bound["inclusive"] else direction * NUDGE)


def check(household, direct):
    segments = household["segments"]
    assert segments[0]["from"] == {"earnings": "0", "inclusive": True}
    assert segments[-1]["to"] == {"earnings": str(LAST), "inclusive": True}
    for before, after in zip(segments, segments[1:]):
        assert before["to"]["earnings"] == after["from"]["earnings"]
        assert before["to"]["inclusive"] != after["from"]["inclusive"]

    for segment in segments:
        low, high = just_inside(segment["from"], 1), just_inside(segment["to"], -1)
        line = segment["income"]
        for earnings in low, (low + high) / 2, high:
            assert Fraction(line["intercept"]) + Fraction(line["slope"]) * earnings == direct(earnings)

    assert household["drops"]
    for drop in household["drops"]:
        level = Fraction(drop["income_before"])
        assert direct(just_inside(drop["from"], 1)) < level
        if drop["recovery"]:
            recovery = just_inside(drop["recovery"], 1)
            assert direct(recovery - NUDGE) < level <= direct(recovery)

    check_raise(household, direct)


def check_raise(household, direct):
    current, offer = household["current"], household["offer"]
    now, offered = Fraction(current["earnings"]), Fraction(offer["earnings"])
    level = direct(now)
    assert Fraction(current["income"]) == level and Fraction(offer["income"]) == direct(offered)
    gains = sum(Fraction(effect["gain"]) for effect in offer["responsible"] + offer["offsetting"])
    assert Fraction(offer["gain"]) == direct(offered) - level == offered - now + gains

    worse = [(just_inside(span["from"], 1), just_inside(span["to"], -1)) for span in current["worse_off"]]
    best = Fraction((offer["best"] or offer)["income"])
    spans = household["segments"] + current["worse_off"]
    marks = {Fraction(span[end]["earnings"]) for span in spans for end in ("from", "to")}
    for earnings in (mark + step for mark in marks for step in (-NUDGE, 0, NUDGE)):
        if now <= earnings <= LAST:
            total = direct(earnings)
            assert any(low <= earnings <= high for low, high in worse) == (total < level)
            assert earnings > offered or total <= best


def check_cents(report, household, direct):
    offer = household["offer"]
    falls = [(household["current"]["income"], offer["recovery"])]
    falls += [(drop["income_before"], drop["recovery"]) for drop in household["drops"]]
    falls = [(Fraction(level), Fraction(bound["earnings"])) for level, bound in falls if bound]
    shown = re.findall(r"recovers when earnings (reach|go above) ([\d,]+(?:\.\d\d)?)\.\n", report)
    assert len(shown) == len(falls) > 0
    for (words, figure), (level, exact) in zip(shown, falls):
        earnings = Fraction(figure.replace(",", ""))
        first = earnings if words == "reach" else earnings + CENT
        assert abs(earnings - exact) < CENT and direct(first - CENT) < level <= direct(first)


benefits = make_benefits(100)
households = run("".join(benefit.text() for benefit in benefits), 3)
reports = re.split(r"\n(?=h\d+: )", output("--cents"))
for children, household in enumerate(households):
    check(household, lambda earnings: income(benefits, children, earnings))
    check_cents(reports[children], household, lambda earnings: income(benefits, children, earnings))

# A long chain of rules, whose first has the deepest formula that's allowed.
chain = "measure m0\nadd " + "(1 + " * 999 + "earnings" + ")" * 999 + " if earnings < 7\n"
chain += "".join(f"measure m{at + 1}\nadd m{at} + 1\n" for at in range(5000)) + "benefit last\nadd m5000\n"
check(run(chain, 1)[0], lambda earnings: earnings + 5000 + (earnings + 999 if earnings < 7 else 0))
