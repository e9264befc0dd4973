#!/usr/bin/env python3
"""Builds the examples in README.md, which callers will copy, and checks what they print."""

import pathlib
import re
import shlex

from helpers import build_code, lines_from, readme_block, run, temporary_folder


def follow_first_steps(folder):
    """Does just what a newcomer is told to, and returns the program that they've built."""
    def shell(commands, cwd):
        commands = commands.replace("PATH_TO_THIS_FOLDER", shlex.quote(str(pathlib.Path.cwd())))
        return lines_from("sh", "-ec", "exec 2>&1\n" + commands, cwd=cwd)

    app = folder / "app"
    shell(readme_block("1. Make a program that has the package", "sh"), folder)
    (app / "parts.csv").write_text(readme_block("2. Save this as parts.csv", "csv"))
    (app / "src/main.stet").write_text(readme_block("3. Save this as src/main.stet"))
    *building, running = readme_block("4. Run it", "sh").splitlines()
    shell("\n".join(building), app)
    printed = shell(running, app)
    assert printed == readme_block("4. Run it", "text").splitlines(), printed
    return app / running


def add_up(program, folder, text):
    """Returns the example's exit code, and the last line that it printed."""
    (folder / "parts.csv").write_text(text)
    done = run(program, cwd=folder)
    return done.code, (done.err if done.code else done.out).rstrip().split("\n")[-1]


def parts(*prices):
    return "id,item,price\n" + "".join(f"{k},bolt,{price}\n" for k, price in enumerate(prices))


# The file decides the columns and their kinds, so each has to give the true total or an error.
CASES = [
    (parts(""), 0, "empty prices, which add up to 0"),
    (parts(3, 4), 0, "int8 prices, which add up to 7"),
    (parts(30_000, "", 30_000), 0, "int16 prices, which add up to 60000"),
    (parts(2**30, 2**30), 0, f"int32 prices, which add up to {2**31}"),
    (parts(2**40, 1), 0, f"int64 prices, which add up to {2**40 + 1}"),
    (parts(*[1] * 100_000, 0.5), 0, "float prices, which add up to 100000.5"),
    ("price\n3\n", 0, "int8 prices, which add up to 3"),
    (parts("true"), 1, "error: prices_are_not_numbers"),
    (parts(3.5, "n/a"), 1, "error: prices_are_not_numbers"),
    ("id,cost\n1,3\n", 1, "error: no_price_column"),
]

with temporary_folder() as folder:
    program = follow_first_steps(folder)
    wrong = [(text[:60], found) for text, *wanted in CASES if (found := add_up(program, folder, text)) != tuple(wanted)]
    assert not wrong, wrong

    # This example's comments are what it prints.
    example = readme_block("Missing markers, stated kinds and chosen columns")
    printed = lines_from(build_code(example, folder))
    assert printed == re.findall(r"// (.*)", example), printed
