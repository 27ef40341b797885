#!/usr/bin/env python3
"""Checks that no call divides or uses floating point, by reading its x86-64 machine code."""

import re
import subprocess
import sys
import tempfile
from pathlib import Path

CALLS = Path("test/board/calls.stet")
PLANTED = Path("test/board/planted.stet")

# Anything else is refused. Add an instruction here only if it neither divides nor works on floats.
ALLOWED = re.compile(
    r"""add|adc|sub|sbb|inc|dec|neg|i?mulx?|lea|cmp|test|cdqe?|cqo
    |and|x?or|not|s[ah][lr][dx]?|ro[lr]|bt|bs[fr]|lzcnt
    |mov(abs|[sz]x|sxd)?|cmov\w+|set\w+|xchg|push|pop
    |j\w+|call|ret|nop|int3|ud2|endbr64
    |mov[au]ps|movdq[au]|xorps|pxor  # These only copy and clear records.
    """,
    re.VERBOSE,
)

# Code outside the object can't be read, so the only call to it may be the one that reports a panic.
ALLOWED_OUTSIDE = re.compile(r"\.(ro)?data.*|\w+_stet_stop")

INSTRUCTION = re.compile(r"^ *([0-9a-f]+):\t(?:(?:data16|cs|rep|notrack) )*(\S+)(.*)", re.M)
PUBLIC_FUNCTION = re.compile(r"^(?:pub|export) (?:inline )?fn ([\w.]+)", re.M)


def run(*command, cwd=None):
    done = subprocess.run(command, cwd=cwd, capture_output=True, text=True)
    if done.returncode != 0:
        sys.exit(f"{command[0]} failed:\n{done.stdout}{done.stderr}")
    return done.stdout


def disassemble(source):
    """Builds a library as firmware would, and lists its code, apart from the start-up routines."""
    with tempfile.TemporaryDirectory() as folder:
        run("stet", "build", "--lib", "c", "--freestanding", "--target", "x86_64-linux-gnu",
            source, "-o", folder)
        run("ar", "x", f"lib{source.stem}.a", "code.o", cwd=folder)
        return run("objdump", "-dr", "-Mintel", "--no-show-raw-insn", "code.o", cwd=folder)


def refused_in(name, body):
    """Yields the instructions and outside calls that one function mustn't have."""
    for symbol in re.findall(r"R_X86_64_\w+\s+([^\s+-]+)", body):
        if not ALLOWED_OUTSIDE.fullmatch(symbol):
            yield f"a call of {symbol}"

    furthest = 0
    for address, instruction, operands in INSTRUCTION.findall(body):
        if not ALLOWED.fullmatch(instruction):
            yield instruction
        if instruction.startswith("j"):
            if f"<{name}+" in operands:
                furthest = max(furthest, int(operands.split()[0], 16))
            elif "<" not in operands:
                furthest = sys.maxsize  # It could jump anywhere.

        # A function's constants follow its code, and would read as random instructions.
        if instruction in ("ret", "jmp", "ud2") and int(address, 16) >= furthest:
            return


def refusals(source):
    """Maps each function in the built code to what's refused in it."""
    _, *parts = re.split(r"^[0-9a-f]+ <(.+)>:$", disassemble(source), flags=re.M)
    return {name: set(refused_in(name, body)) for name, body in zip(parts[::2], parts[1::2])}


def public_calls():
    """The package's public functions, named as calls.stet exports them."""
    for source in Path(".").glob("*.stet"):
        for name in PUBLIC_FUNCTION.findall(source.read_text()):
            yield name.lower().replace(".", "_")


def main():
    planted = set().union(*refusals(PLANTED).values())
    problems = [f"the planted {name} was missed" for name in {"idiv", "mulsd"} - planted]

    found = refusals(CALLS)
    for name in public_calls():
        if not any(function.endswith(f"_{name}") for function in found):
            problems.append(f"{CALLS} has to export {name}")
    for function, refused in found.items():
        if refused:
            problems.append(f"{function} has {', '.join(sorted(refused))}")

    if problems:
        sys.exit("\n".join(problems))


main()
