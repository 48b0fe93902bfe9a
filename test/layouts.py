"""Makes up layouts, and records to go with them, for model.py.

Nothing here decodes. Each record is encoded from values, and comes with what those should show as.
"""
import itertools
from dataclasses import dataclass, field
from fractions import Fraction

from converter import text

PRINTABLE = [c for c in bytes(range(256)).decode("cp037") if c.isprintable() and c not in '"\\']
KINDS = ["HEADER", "DETAIL", "TRAILER", "OTHER"]
CATEGORIES = ["", "FEES", "LOAN", "Café", "TAX", "A B", "1", "2"]


def shown(value, places):
    units = value * 10**places
    assert units.denominator == 1
    whole, fraction = divmod(abs(int(units)), 10**places)
    return "-" * (value < 0) + str(whole) + (f".{fraction:0{places}}" if places else "")


@dataclass
class Filler:
    size: int

    def commands(self):
        return [f"SKIP {self.size}"]


@dataclass
class Code:
    raw: bytes

    @property
    def size(self):
        return len(self.raw)

    def commands(self):
        letters = self.raw.decode("cp037")
        return [f"CODE {letters}" if letters.isalnum() else f"CODE X'{self.raw.hex()}'"]


@dataclass
class Text:
    name: str
    size: int
    role: str = ""

    def commands(self):
        return [f"FIELD {self.name} X({self.size}) {self.role}"]


@dataclass
class Number:
    name: str
    whole: int
    places: int
    usage: str  # PACKED, BINARY, or empty for zoned
    is_signed: bool
    role: str = ""

    @property
    def digits(self):
        return self.whole + self.places

    @property
    def is_packed(self):
        return self.usage == "PACKED"

    @property
    def has_only_digits(self):
        return not self.usage and not self.is_signed

    @property
    def size(self):
        if self.usage == "BINARY":
            return next(size for most, size in [(4, 2), (9, 4), (18, 8)] if self.digits <= most)
        return self.digits // 2 + 1 if self.is_packed else self.digits

    @property
    def picture(self):
        picture = "S" * self.is_signed + (f"9({self.whole})" if self.whole else "")
        return picture + ("V" + "9" * self.places if self.places else "")

    def commands(self):
        return [f"FIELD {self.name} {self.picture} {self.usage} {self.role}"]

    def nearest(self, value):
        """Returns the value without whatever this field has no room for."""
        units = int(abs(value) * 10**self.places) % 10**self.digits
        return Fraction(-units if value < 0 and self.is_signed else units, 10**self.places)

    def encode(self, rng, value):
        if self.usage == "BINARY":
            return int(value * 10**self.places).to_bytes(self.size, "big", signed=self.is_signed)
        digits = "%0*d" % (self.digits, abs(value) * 10**self.places)
        is_negative = value < 0 or (value == 0 and self.is_signed and rng.random() < 0.2)
        sign = rng.choice("BD" if is_negative else "F" if self.has_only_digits else "ACEF")
        if self.is_packed:
            return bytes.fromhex(digits.zfill(self.digits | 1) + sign)
        return bytes.fromhex("".join("F" + d for d in digits[:-1]) + sign + digits[-1])

    def damaged(self, rng, raw):
        """Spoils one half byte or a whole binary number, and returns the bytes and the problem."""
        if self.usage == "BINARY":
            least, values = 10**self.digits, 256**self.size
            most = values - (least if self.is_signed else 1)
            raw = rng.choice([least, most, rng.randint(least, most)]).to_bytes(self.size, "big")
            return raw, f"too many digits in X'{raw.hex().upper()}'"
        if self.has_only_digits and rng.random() < 0.5:
            raw = raw[:-1] + bytes([rng.choice([0xA0, 0xC0, 0xE0]) | raw[-1] & 0xF])
            return raw, f"bad sign in X'{raw.hex().upper()}'"
        halves = list(raw.hex().upper())
        at = rng.randrange(len(halves))
        if at == len(halves) - (1 if self.is_packed else 2):
            bad, what = "0123456789" + "BD" * (not self.is_signed), "bad sign"
        elif self.is_packed and at == 0 and self.digits % 2 == 0:
            bad, what = "123456789ABCDEF", "bad digit"
        elif not self.is_packed and at % 2 == 0:
            bad, what = "0123456789ABCDE", "bad digit"
        else:
            bad, what = "ABCDEF", "bad digit"
        halves[at] = rng.choice(bad)
        return bytes.fromhex("".join(halves)), f"{what} in X'{''.join(halves)}'"


@dataclass
class Group:
    name: str
    times: int
    counter: Number | None
    parts: list
    least: int = 0  # that the counter may be

    @property
    def size(self):
        return self.times * size_of(self.parts)

    def commands(self):
        using = f"USING {self.counter.name}" if self.counter else ""
        return [f"GROUP {self.name} {self.times} {using}", *commands_of(self.parts), "END"]


@dataclass
class Layout:
    name: str
    kind: str
    parts: list

    def commands(self):
        return [f"LAYOUT {self.name} {self.kind}", *commands_of(self.parts), "END"]

    def unused_categories(self):
        fields = list(fields_of(self.parts))
        used = [category for part, category in fields if role_of(part) == "AMOUNT"]
        return [part for part, _ in fields if role_of(part) == "CATEGORY" and part not in used]

    def field_for(self, role):
        return next((part for part in self.parts if role_of(part) == role), None)


def size_of(parts):
    return sum(part.size for part in parts)


def commands_of(parts):
    return [command for part in parts for command in part.commands()]


def fields_of(parts, category=None):
    """Yields every part that isn't a group, in order, with the CATEGORY field nearest to it."""
    category = next((part for part in parts if role_of(part) == "CATEGORY"), category)
    for part in parts:
        if isinstance(part, Group):
            yield from fields_of(part.parts, category)
        else:
            yield part, category


def role_of(part):
    return getattr(part, "role", "")


class Layouts:
    """One or two layouts for each kind of record, in any order. Only some have a file trailer."""

    def __init__(self, rng, has_file_trailer):
        self.rng, self.names = rng, (f"n{i}" for i in itertools.count())
        self.most_places = rng.choice([0, 2, 3, 6, 20])
        self.places = 0  # the most that any amount or sum has
        self.code_at, self.code_size = rng.choice([0, 0, 1, 5]), rng.choice([1, 1, 2, 4])

        self.has_file_trailer = has_file_trailer
        kinds = KINDS + ["FILE-TRAILER"] * has_file_trailer
        kinds = [kind for kind in kinds for _ in range(rng.randint(1, 2))]
        rng.shuffle(kinds)
        self.codes = []
        self.all = [self.layout(kind) for kind in kinds]
        self.length = max(size_of(layout.parts) for layout in self.all)
        for layout in self.all:
            if spare := self.length - size_of(layout.parts):
                layout.parts.append(Filler(spare))

    def commands(self):
        return "\n".join([f"LENGTH {self.length}", *commands_of(self.all)])

    def pick(self, kind):
        return self.rng.choice([layout for layout in self.all if layout.kind == kind])

    def unused_code(self):
        while (code := self.rng.randbytes(self.code_size)) in self.codes:
            pass
        return code

    def layout(self, kind):
        rng = self.rng
        self.codes.append(self.unused_code())
        lead = rng.choice([Filler(self.code_at), Text(next(self.names), self.code_at)])
        parts = self.block(kind, rng.choice([0, 1, 2, 3]))
        roles = ["COUNT", "SUM"] * (kind == "TRAILER")
        if kind == "FILE-TRAILER":
            roles = rng.sample(["BATCHES", "COUNT", "SUM"], rng.randint(1, 3))
        for role in roles:
            part = self.money(role) if role == "SUM" else self.number(4, 0, role)
            parts.insert(rng.randint(0, len(parts)), part)
        parts = [lead] * (self.code_at > 0) + [Code(self.codes[-1])] + parts
        return Layout(next(self.names), kind, parts)

    def block(self, kind, depth):
        rng = self.rng
        digits = rng.choice([1, 2, 5, 9, 10, 18, 31])
        places = rng.randint(0, digits)
        others = [
            Filler(rng.randint(1, 3)),
            Text(next(self.names), rng.choice([1, 8, 61])),
            self.number(digits - places, places),
        ]
        parts = rng.sample(others, rng.randint(0, 2))
        if kind == "DETAIL":
            parts += [self.money("AMOUNT") for _ in range(rng.randint(0, 2))]
            by_text = Text(next(self.names), rng.randint(4, 5), "CATEGORY")
            parts += rng.choice([[], [], [by_text], [by_text], [self.number(1, 0, "CATEGORY")]])
        rng.shuffle(parts)

        for _ in range(rng.randint(1, 2) if depth else 0):
            counter = rng.choice([None, self.number(rng.randint(1, 2), 0)])
            item = self.block(kind, rng.randrange(depth)) or [Filler(1)]
            at = rng.randint(0, len(parts))
            parts.insert(at, Group(next(self.names), rng.randint(1, 3), counter, item))
            if counter:
                parts.insert(rng.randint(0, at), counter)
        return parts

    def number(self, whole, places, role=""):
        usage = self.rng.choice(["", "PACKED"] + ["BINARY"] * (whole + places <= 18))
        is_signed = role == "SUM" or self.rng.random() < 0.7
        return Number(next(self.names), whole, places, usage, is_signed, role)

    def money(self, role):
        places = self.rng.choice([self.most_places, self.rng.randint(0, self.most_places)])
        self.places = max(self.places, places)
        if role == "SUM" and places <= 6 and self.rng.random() < 0.2:
            return self.number(12, places, role)  # few enough digits to be binary
        if role == "SUM":
            return self.number(min(31 - places, 34 - self.most_places), places, role)
        return self.number(self.rng.choice([1, 5, 7, 28 - self.most_places]), places, role)


@dataclass
class Record:
    kind: str
    raw: bytearray = field(default_factory=bytearray)
    line: str = ""
    is_bad: bool = False
    amounts: list = field(default_factory=list)  # each with its category as shown
    stated: dict = field(default_factory=dict)  # a trailer's figures, by role
    numbers: list = field(default_factory=list)  # each one in use, with its path and offset
    counters: list = field(default_factory=list)  # each group in use that has one, with its path


def make_record(rng, layout, places, stated=None):
    """No amount has more than `places` decimal places. `stated` is for a trailer."""
    record = Record(layout.kind, stated=stated or {})

    def choose(part):
        if part.role in record.stated:
            return record.stated[part.role]
        if isinstance(part, Text) and part.role:
            return rng.choice(CATEGORIES)
        if isinstance(part, Text):
            return "".join(rng.choices(PRINTABLE, k=rng.randint(0, part.size))).rstrip(" ")
        if part.role == "CATEGORY":
            return Fraction(rng.randint(1, 2))
        kept = min(places, part.places) if part.role else part.places
        most = 10 ** (part.whole + kept) - 1
        anything = Fraction(rng.choice([most, rng.randint(-most, most)]), 10**kept)
        return part.nearest(rng.choice([anything, anything, 500 * rng.randint(-5, 5)]))

    def show(part, value):
        return f'"{value}"' if isinstance(part, Text) else shown(value, part.places)

    def add_block(parts, path, category):
        values = {part.name: choose(part) for part in parts if isinstance(part, Text | Number)}
        for part in parts:
            if role_of(part) == "CATEGORY":
                category = show(part, values[part.name])
            if isinstance(part, Group) and part.counter:
                values[part.counter.name] = Fraction(rng.randint(part.least, part.times))

        words = []
        for part in parts:
            if isinstance(part, Filler):
                record.raw += rng.randbytes(part.size)
            elif isinstance(part, Code):
                record.raw += part.raw
            elif isinstance(part, Group):
                record.counters += [(part, path)] * bool(part.counter)
                used = int(values[part.counter.name]) if part.counter else part.times
                items = [
                    "{%s}" % add_block(part.parts, f"{path}{part.name}[{i + 1}].", category)
                    for i in range(used)
                ]
                record.raw += rng.randbytes((part.times - used) * size_of(part.parts))
                words.append(f"{part.name}=[{' '.join(items)}]")
            else:
                value = values[part.name]
                words.append(f"{part.name}={show(part, value)}")
                if isinstance(part, Text):
                    record.raw += text(value, part.size)
                    continue
                record.numbers.append((part, path + part.name, len(record.raw)))
                record.raw += part.encode(rng, value)
                if part.role == "AMOUNT":
                    record.amounts.append((category, value))
        return " ".join(words)

    record.line = " ".join(filter(None, [layout.name, add_block(layout.parts, "", '""')]))
    return record


def damage(rng, record):
    """Spoils one of the record's numbers or counters, if it has any."""
    if record.is_bad or not record.numbers:
        return
    has_least = any(group.least for group, _ in record.counters)  # which few records have
    if has_least or (record.counters and rng.random() < 0.3):
        group, prefix = rng.choice(record.counters)
        part, path, at = next(n for n in record.numbers if n[1] == prefix + group.counter.name)
        used = rng.choice([group.times + 1] + [group.least - 1] * (part.is_signed or group.least > 0))
        raw, problem = part.encode(rng, used), f"{used} isn't from {group.least} to {group.times}"
    else:
        part, path, at = rng.choice(record.numbers)
        raw, problem = part.damaged(rng, record.raw[at : at + part.size])
    record.raw[at : at + part.size] = raw
    record.is_bad, record.line = True, f"{record.line.split()[0]} {path}: {problem}"


def unknown_record(rng, layouts):
    raw, code = bytearray(rng.randbytes(layouts.length)), layouts.unused_code()
    raw[layouts.code_at : layouts.code_at + len(code)] = code
    return Record("UNKNOWN", raw, f"unknown type code X'{code.hex().upper()}'", is_bad=True)


def cut_short(rng, record):
    length = len(record.raw)
    size = rng.choice([1, length - 1, rng.randrange(1, length)])
    line = f"cut short at {size} of {length} bytes"
    return Record("UNKNOWN", record.raw[:size], line, is_bad=True)
