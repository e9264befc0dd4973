"""What the scripts here and in slow/ share. They all run from the project's top.

This file has no #! line, so `stet test --scripts` doesn't run it.
"""

import collections
import contextlib
import os
import pathlib
import re
import subprocess
import tempfile

# `peak` is the most memory that the program held, in bytes.
Run = collections.namedtuple("Run", "code out err peak")


@contextlib.contextmanager
def temporary_folder(parent=None):
    with tempfile.TemporaryDirectory(dir=parent) as name:
        yield pathlib.Path(name).resolve()


def build(source, folder, *flags):
    """Returns the program's path, which is in `folder`."""
    program = folder / "-".join([*pathlib.Path(source).with_suffix("").parts[-2:], *flags])
    subprocess.run(["stet", "build", source, *flags, "-o", program], check=True)
    return program


def build_code(code, folder):
    """Builds a program from its text, which has to be inside the project to import the package."""
    os.makedirs("tmp", exist_ok=True)
    with temporary_folder("tmp") as inside:
        (inside / "main.stet").write_text(code.replace("local/quoted_table", "quoted_table"))
        return build(inside / "main.stet", folder)


def run(*command, cores=4, stdin="", cwd=None):
    """Runs a program to its end. Its standard input is a pipe."""
    env = dict(os.environ, STET_CORES=str(cores))
    with tempfile.TemporaryFile() as out, tempfile.TemporaryFile() as err:
        child = subprocess.Popen(list(map(str, command)), env=env, cwd=cwd, stdin=subprocess.PIPE, stdout=out, stderr=err)
        with contextlib.suppress(BrokenPipeError), child.stdin:
            child.stdin.write(stdin.encode())
        _, status, usage = os.wait4(child.pid, 0)
        child.returncode = os.waitstatus_to_exitcode(status)
        out.seek(0)
        err.seek(0)
        return Run(child.returncode, out.read().decode(), err.read().decode(), usage.ru_maxrss * 1024)


def measure(*command, **options):
    """Runs a program that has to succeed. Returns the lines that it printed, and its peak memory."""
    done = run(*command, **options)
    assert done.code == 0, (done.code, done.err or done.out[-2000:])
    return done.out.splitlines(), done.peak


def lines_from(*command, **options):
    return measure(*command, **options)[0]


def as_importer(command, sources, folder, env=None):
    """Makes a program of its own that imports the package, and runs `stet COMMAND` there.

    `sources` has the code of each file in its src/, by name. Returns the program's folder.
    """
    app = folder / "app"

    def stet(*words, cwd=app):
        subprocess.run(["stet", *words], cwd=cwd, env=env, check=True)

    stet("new", "app", "tool", "empty", cwd=folder)
    stet("add", pathlib.Path.cwd(), "local/quoted_table")
    for name, code in sources.items():
        (app / "src" / name).write_text(code.replace("import quoted_table", "import local/quoted_table"))
    stet("needs", "src/main.stet", "--fix")
    stet(command)
    return app


def readme_block(heading, language="stet"):
    """Returns the one block of that language that README.md has under this heading."""
    readme = pathlib.Path("README.md").read_text()
    [section] = re.findall(rf"^#+ {re.escape(heading)}\n(.*?)(?=^#+ |\Z)", readme, re.DOTALL | re.MULTILINE)
    [block] = re.findall(rf"```{language}\n(.*?)```", section, re.DOTALL)
    return block
