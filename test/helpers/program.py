# Runs the built program, $PROGRAM. Any other options are those of Python's subprocess.
import os, subprocess

PIPES = {"stdout": subprocess.PIPE, "stderr": subprocess.PIPE}


def clink(*arguments, code=0, **options):
    """Runs it to its end, and checks its exit code unless `code` is None."""
    done = subprocess.run([os.environ["PROGRAM"], *arguments], **{**PIPES, **options})
    assert code in (None, done.returncode), (arguments[:8], done.returncode, done.stderr[:500])
    return done


def start_clink(*arguments, **options):
    return subprocess.Popen([os.environ["PROGRAM"], *arguments], **options)
