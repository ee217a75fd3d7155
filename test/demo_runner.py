"""Runs the demo for its tests. test/demo.sh passes the demo's path to each of them."""

import subprocess
import sys
from pathlib import Path

demo = sys.argv[1]
manual_path = Path(demo).with_name("manual.txt")


def run(*arguments):
    """Returns the demo's exit code, its output and its errors."""
    done = subprocess.run([demo, *arguments], capture_output=True)
    return done.returncode, done.stdout.decode(errors="surrogateescape"), done.stderr.decode()


def search(manual, query, aircraft="K200", reach=None, page_size=None):
    """Searches a manual that's given as text or bytes. With a reach, it asks for excerpts."""
    manual_path.write_bytes(manual.encode() if isinstance(manual, str) else manual)
    before = [] if reach is None else ["--excerpts", str(reach)]
    after = [] if page_size is None else [str(page_size)]
    return run(*before, manual_path, aircraft, query, *after)


def expect(actual, expected, *case):
    if actual != expected:
        raise AssertionError(f"for {case!a}\n  expected {expected!a}\n  but got  {actual!a}")


def run_tests(definitions):
    for name, test in list(definitions.items()):
        if name.startswith("test_"):
            test()
