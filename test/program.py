"""Runs the built program, $PROGRAM, for the Python scripts beside this file."""
import os
import subprocess

PAGE_SIZE = 4096


def start(store, *arguments, **options):
    return subprocess.Popen([os.environ["PROGRAM"], store, *arguments], text=True, **options)


def attempt(store, *arguments, stderr=subprocess.DEVNULL):
    """Runs a command that may fail, and returns its exit code and what it printed."""
    process = start(store, *arguments, stdout=subprocess.PIPE, stderr=stderr)
    printed = process.communicate()[0]
    return process.returncode, printed


def models(store, *arguments):
    """Runs a command that has to succeed, and returns what it printed."""
    code, printed = attempt(store, *arguments, stderr=None)
    assert code == 0, (code, store, arguments[:4])
    return printed
