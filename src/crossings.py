"""The Python side of crossings.stet.

Each node's value is worked out as a list of straight pieces, from left to right. What happens at the
very point where two pieces meet moves no crossing, so it's left to the Stet side.
"""
from fractions import Fraction
from typing import NamedTuple

import stet
from stet import Comparison, Node


class Line(NamedTuple):
    slope: Fraction
    intercept: Fraction

    def at(self, earnings):
        return self.slope * earnings + self.intercept


class Piece(NamedTuple):
    """It starts where the piece before it ends."""

    end: Fraction
    line: Line


def from_stet(number):
    return Fraction(number.numerator, number.denominator)


def to_stet(number):
    return stet.Fraction(number.numerator, number.denominator)


def crossing(a, b):
    """The earnings at which two lines cross, or None if they're parallel."""
    if a.slope == b.slope:
        return None
    return (b.intercept - a.intercept) / (a.slope - b.slope)


def aligned(*curves):
    """Yields the end of each stretch on which all the curves are straight, and their lines there."""
    positions = [0] * len(curves)
    while positions[0] < len(curves[0]):
        pieces = [curve[at] for curve, at in zip(curves, positions)]
        end = min(piece.end for piece in pieces)
        yield end, [piece.line for piece in pieces]
        positions = [at + (piece.end == end) for at, piece in zip(positions, pieces)]


def extend(curve, end, line):
    if curve and curve[-1].line == line:
        curve.pop()
    curve.append(Piece(end, line))


def holds(comparison, left, right):
    """The two sides are only equal here if they are all along a piece."""
    if left == right:
        return comparison in (Comparison.at_most, Comparison.exactly, Comparison.at_least)
    if left < right:
        return comparison in (Comparison.at_most, Comparison.below)
    return comparison in (Comparison.at_least, Comparison.above)


def added(a, b):
    curve = []
    for end, (first, second) in aligned(a, b):
        extend(curve, end, Line(first.slope + second.slope, first.intercept + second.intercept))
    return curve


def scaled(curve, rate):
    return [Piece(end, Line(line.slope * rate, line.intercept * rate)) for end, line in curve]


def chosen(choice, curves, start, found):
    """Returns the choice's curve, and adds the places where its two sides cross to `found`."""
    curve = []
    inputs = (curves[at] for at in (choice.left, choice.right, choice.if_true, choice.if_false))
    for end, (left, right, if_true, if_false) in aligned(*inputs):
        stops = [end]
        point = crossing(left, right)
        if point is not None and start < point < end:
            found.add(point)
            stops = [point, end]
        for stop in stops:
            middle = (start + stop) / 2
            is_true = holds(choice.comparison, left.at(middle), right.at(middle))
            extend(curve, stop, if_true if is_true else if_false)
            start = stop
    return curve


def of_choices(nodes, low, high):
    low, high = from_stet(low), from_stet(high)
    curves, found = [], set()
    for node in nodes:
        match node:
            case Node.number(number):
                curve = [Piece(high, Line(Fraction(0), from_stet(number)))]
            case Node.earnings:
                curve = [Piece(high, Line(Fraction(1), Fraction(0)))]
            case Node.sum(a, b):
                curve = added(curves[a], curves[b])
            case Node.scaled(a, rate):
                curve = scaled(curves[a], from_stet(rate))
            case Node.choice(choice):
                curve = chosen(choice, curves, low, found)
            case _:
                raise ValueError(f"unknown node {node!r}")
        curves.append(curve)
    return [to_stet(point) for point in sorted(found)]


def of_level(slope, intercept, level):
    line = Line(from_stet(slope), from_stet(intercept))
    return to_stet(crossing(line, Line(Fraction(0), from_stet(level))))
