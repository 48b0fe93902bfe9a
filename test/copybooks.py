#!/usr/bin/env python3
"""Runs model.py's check with made-up layouts that are written as COBOL copybooks.

The parts keep their places, but are hidden among groups, filler and redefinitions that aren't read.
Records are still made from the parts alone, so a field that's read from elsewhere shows up wrong.
"""
import itertools
import random
import sys
from dataclasses import dataclass, field

sys.dont_write_bytecode = True
from layouts import Code, Filler, Group, Layout, Layouts, Number, Text, role_of, size_of
from model import LETTER_FOR_DIGIT, check_many

SPELLINGS = {
    "": ["DISPLAY"],
    "PACKED": ["COMP-3", "COMPUTATIONAL-3", "PACKED-DECIMAL"],
    "BINARY": ["COMP", "COMPUTATIONAL", "COMP-4", "COMPUTATIONAL-4", "BINARY"],
}


@dataclass
class Item:
    name: str
    clauses: list  # each a list of words
    items: list = field(default_factory=list)


@dataclass
class CopiedLayout(Layout):
    seed: int
    written: dict = field(default_factory=dict)  # by the typed commands, which say the same

    def commands(self):
        typed = tuple(super().commands())
        if typed not in self.written:
            self.written[typed] = self.write()
        return self.written[typed]

    def write(self):
        writer = Writer(self.seed)
        parts = list(self.parts)
        if isinstance(parts[-1], Filler) and writer.rng.random() < 0.5:
            writer.commands.append(f"SKIP {parts.pop().size}")

        # Nothing with a name may follow a table that varies, not even a redefinition.
        end = next((at + 1 for at, part in enumerate(parts) if varies(part)), len(parts))
        items = writer.items(parts[:end], 3) + [writer.item(part) for part in parts[end:]]
        lines = writer.lines(Item(f"{self.name}-Rec", [], items), 1)
        writer.rng.shuffle(writer.commands)
        first = f"LAYOUT {self.name} {self.kind} FROM {self.name}-REC"
        return ["COPYBOOK", *lines, "END-COPYBOOK", first, *writer.commands, "END"]


class MixedLayouts(Layouts):
    """Most of the layouts come from copybooks, and the rest are typed."""

    def layout(self, kind):
        rng = self.rng
        layout = super().layout(kind)
        if rng.random() < 0.2:
            return layout

        # Only a record's last table may vary.
        for group in groups_in(layout.parts):
            group.counter = None
            if len(group.parts) == 1 and isinstance(group.parts[0], Text | Number):
                group.name = group.parts[0].name
            if any(not isinstance(part, Filler) for part in group.parts) and rng.random() < 0.3:
                group.name = "FILLER"
        last = layout.parts[-1]
        if isinstance(last, Group):
            last.counter, last.least = self.number(2, 0), rng.randint(0, last.times)
            after_code = 1 + (self.code_at > 0)
            layout.parts.insert(rng.randint(after_code, len(layout.parts) - 1), last.counter)
        return CopiedLayout(layout.name, kind, layout.parts, rng.getrandbits(32))


def groups_in(parts):
    for part in parts:
        if isinstance(part, Group):
            yield part
            yield from groups_in(part.parts)


def varies(part):
    return isinstance(part, Group) and part.counter is not None


class Writer:
    """Makes one record's entries, and gathers the commands that its layout needs."""

    def __init__(self, seed):
        self.rng, self.commands = random.Random(seed), []
        self.names = (f"Other-{i}" for i in itertools.count())

    def maybe(self, *words):
        return list(words) * self.rng.randint(0, 1)

    def any_case(self, word):
        return self.rng.choice([word, word.upper(), word.lower()])

    def no_name(self):
        return self.rng.choice(["", "FILLER", "filler"])

    def usage(self, usage):
        return self.rng.choice([[], ["USAGE"], ["USAGE", "IS"]]) + [self.rng.choice(SPELLINGS[usage])]

    def picture(self, picture):
        return [self.rng.choice(["PIC", "PICTURE"]), *self.maybe("IS"), picture]

    def item(self, part, group_usage=""):
        if role_of(part):
            self.commands.append(f"MARK {self.any_case(part.name)} {part.role}")
        if isinstance(part, Group):
            return self.table(part)
        if isinstance(part, Number):
            is_implied = part.usage == group_usage and self.rng.random() < 0.8
            usage = [] if is_implied else self.usage(part.usage)
            return Item(part.name, [self.picture(part.picture), usage, self.maybe("VALUE", "-1.5")])

        name = part.name if isinstance(part, Text) else self.no_name()
        if isinstance(part, Code):
            name = next(self.names)
            self.commands.append(f"{part.commands()[0]} IN {self.any_case(name)}")
        return Item(name, [self.picture(f"X({part.size})"), self.maybe("VALUE", "'A. ''B'")])

    def table(self, group):
        occurs = [str(group.times), *self.maybe("TIMES")]
        if group.counter:
            occurs = [str(group.least), "TO", *occurs, "DEPENDING", *self.maybe("ON")]
            occurs.append(group.counter.name)
        occurs = ["OCCURS", *occurs, *self.maybe("INDEXED", "BY", next(self.names))]
        if group.name == "FILLER":
            return Item(self.no_name(), [occurs], self.items(group.parts, 2))
        if getattr(group.parts[0], "name", "") == group.name:
            item = self.item(group.parts[0])
            return Item(item.name, item.clauses + [occurs])
        return Item(group.name, [occurs], self.items(group.parts, 2))

    def items(self, parts, depth):
        """Cuts the parts into runs, and puts some in groups, up to `depth` deep."""
        items = []
        while parts:
            count = self.rng.randint(1, len(parts))
            run, parts = parts[:count], parts[count:]
            ways = [self.plain] + [self.grouped, self.redefined, self.redefining] * (depth > 0)
            items += self.rng.choice(ways)(run, depth - 1)
        return items

    def plain(self, run, depth):
        return [self.item(part) for part in run]

    def grouped(self, run, depth):
        name = self.rng.choice(["", "FILLER", next(self.names)])
        if all(isinstance(part, Number) and part.usage == run[0].usage for part in run):
            items = [self.item(part, run[0].usage) for part in run]
            return [Item(name, [self.usage(run[0].usage)], items)]
        return [Item(name, [], self.items(run, depth))]

    def redefined(self, run, depth):
        original = Item(next(self.names), [], self.items(run, depth))
        return [original, *self.unread_redefinitions(original, size_of(run))]

    def redefining(self, run, depth):
        size = size_of(run)
        original = self.unread(size, [])
        if len(run) > 1 and isinstance(run[-1], Filler):
            run = run[:-1]  # Its room is left over.
        name = next(self.names)
        inner = [part.name for part in run if getattr(part, "name", "FILLER") != "FILLER"]
        self.commands.append(f"USE {self.any_case(self.rng.choice([name] + inner))}")
        chosen = Item(name, [["REDEFINES", original.name]], self.items(run, depth))
        others = self.unread_redefinitions(original, size)
        others.insert(self.rng.randint(0, len(others)), chosen)
        return [original, *others]

    def unread_redefinitions(self, original, size):
        return [
            self.unread(self.rng.randint(1, size), ["REDEFINES", original.name])
            for _ in range(self.rng.randint(0, 2))
        ]

    def unread(self, size, clause):
        """Returns a group of just this size, with numbers of every usage and tables in it."""
        rng, items = self.rng, []
        for _ in range(3):
            number = Number(next(self.names), rng.randint(1, 18), 0, rng.choice([*SPELLINGS]), True)
            part = rng.choice([number, Group(number.name, rng.randint(1, 3), None, [number])])
            if part.size <= size:
                items.append(self.item(part))
                size -= part.size
        return Item(next(self.names), [clause], items + [self.item(Filler(size))] * (size > 0))

    def lines(self, item, level):
        rng = self.rng
        clauses = rng.sample(item.clauses, len(item.clauses))
        words = [f"{level:02}", item.name, *(self.any_case(word) for word in sum(clauses, []))]
        lines = self.entry(words) + self.maybe(*self.entry(["88", "ON-1", "VALUES", "1", "'. '"]))
        inner = level + rng.randint(1, 3)
        return lines + [line for each in item.items for line in self.lines(each, inner)]

    def entry(self, words):
        rng, texts = self.rng, [""]
        for word in filter(None, words[:-1] + [words[-1] + "."]):
            if len(texts[-1]) + len(word) >= 65 or rng.random() < 0.1:
                texts.append("")
            texts[-1] += " " + word
        lines = self.maybe(rng.choice(["", "000100", "      * 05 X PIC X.", "000100/ DON'T"]))
        for text in texts:
            code = rng.choice([text, text.ljust(65) + "LABEL. '", text.rjust(65) + "LABEL"])
            lines.append(rng.choice(["      ", "000100", "#é'. *"]) + " " + code)
        return lines


check_many(1000, MixedLayouts, [
    "EXTRACT CONFIRMED", "FILE CONFIRMED", "too many digits", "covers no AMOUNT", r"=\[\]",
    r"(n\d+)=\[\{\1=", r"BAD .*\]\..*\]\.", r" (0 isn't from 1|1 isn't from 2|2 isn't from 3)",
    LETTER_FOR_DIGIT, r"\] FILLER=\[", r"FILLER=\[\{FILLER=", r"BAD .*FILLER\[",
])
