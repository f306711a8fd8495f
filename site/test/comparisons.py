#!/usr/bin/env python3
"""Refuses the ways of writing a comparison that Stet 56 gets wrong in JavaScript.

The fault needs a variant that has both bare cases and cases that hold values, such as Piece. An
optional one is compared wrongly with a `some` that's made from a bare case in the same function,
whether that's written in place, or kept in a local or a record's field. The proofs and the native
tests can't see this. So the page's code never writes `some(…)` as a value, keeps no such optional
in a typed local or a field, and assigns no such bare case to a local.
"""
import re
import sys
from pathlib import Path

ADVICE = "Match it with `is`, or leave out the `some`, which Stet adds by itself."


def without_comments_or_text(source):
    def keep_holes(found):
        is_text = found[0].startswith('"')
        return " ".join(re.findall(r"\{.*?\}", found[0])) if is_text else ""

    return re.sub(r'"(?:\\.|[^"\\\n])*"|//.*', keep_holes, source)


def mixed_variants(source):
    """Yields the name of each variant that has both kinds of case, with its bare cases."""
    for name, body in re.findall(r"^(?:pub )?type (\w+) =(.*(?:\n +\|.*)*)", source, re.M):
        cases = [case.strip() for case in body.split("|") if case.strip()]
        bare = [case for case in cases if "(" not in case]
        if 0 < len(bare) < len(cases):
            yield name, bare


def is_risky(line, variants):
    for name, bare in variants.items():
        local = rf"(^ +|\bvar |, )\w+: {name}\? = "
        field = rf"^(pub )?(type|data) .*: {name}\?|^  (pub )?(readonly )?\w+: {name}\?,"
        assignment = rf"(^ +|[{{>] )[a-z][\w.]* = (:|{name}\.)({'|'.join(bare)})\b"
        if any(re.search(form, line) for form in [local, field, assignment]):
            return True

    # What's left is code, once an arm's pattern and each pattern after an `is` have been taken out.
    pattern = r"some\((?:[^()]|\((?:[^()]|\([^()]*\))*\))*\)"
    choices = rf"{pattern}(?: \| {pattern})*"
    code = re.sub(rf"^ *{choices}(?= if .*=>| *=>)|\bis (?:not )?{choices}", "", line)
    return re.search(r"\bsome\(", code) is not None


def check_the_check():
    found = mixed_variants("type A = a | b\npub type B =\n  | a(Int)\n  | b\n")
    assert dict(found) == {"B": ["b"]}
    variants = {"Piece": ["crossing"]}
    for line in [
        "  if piece == some(:crossing) { go() }",
        "  some(Piece.crossing) != piece",
        "    == some(:undecided)",
        "  some(x) if (x, y) == (1, some(:crossing)) => 1",
        "  piece is some(_) and piece == some(wanted)",
        '  "{piece == some(:crossing)}"',
        "  wanted: Piece? = :crossing",
        "  var count = 0, wanted: Piece? = none",
        "  wanted = :crossing",
        "  if is_level { wanted = Piece.crossing }",
        "data Holder { piece: Piece? }",
        "  pub readonly piece: Piece?,",
    ]:
        assert is_risky(without_comments_or_text(line), variants), line

    for line in [
        "  if piece is not some(:chute(_, exit)) { go() }  // It isn't some(:crossing).",
        "  some(:crossing) if heading == exit => :crossing",
        "fn letter_for(content: Piece?) -> u8 {",
        '  "some(thing)"',
    ]:
        assert not is_risky(without_comments_or_text(line), variants), line


def main():
    check_the_check()
    paths = sorted((Path(__file__).parent.parent / "src").rglob("*.stet"))
    sources = {path: without_comments_or_text(path.read_text(encoding="utf-8")) for path in paths}
    variants = dict(found for source in sources.values() for found in mixed_variants(source))
    assert "Piece" in variants and "Verdict" in variants, variants

    risks = [
        f"{path}:{number}: {line.strip()}"
        for path, source in sources.items()
        for number, line in enumerate(source.splitlines(), 1)
        if is_risky(line, variants)
    ]
    if risks:
        sys.exit("\n".join(["JavaScript may compare these wrongly. " + ADVICE] + risks))


main()
