"""Runs the built worker against the demo's phone system."""
import contextlib
import os
import pathlib
import subprocess
import sys
import time

DEMO = pathlib.Path(__file__).resolve().parent.parent / "demo"
sys.path.insert(0, str(DEMO))
from phone_system import PhoneSystem


def command(*arguments):
    return subprocess.run([os.environ["PROGRAM"], *arguments], check=True, capture_output=True, text=True).stdout


@contextlib.contextmanager
def worker(phones, roster):
    """Runs the worker, and then checks that SIGTERM stops it cleanly."""
    port = int(os.environ["PORT"])
    phones.serve(port)
    settings = {**os.environ, "PHONES_URL": f"http://127.0.0.1:{port}", "PHONES_TOKEN": "demo"}
    with open("worker.log", "w") as log:
        process = subprocess.Popen([os.environ["PROGRAM"], "run", roster, "state"], env=settings, stderr=log)
    try:
        yield
        process.terminate()
        assert process.wait(15) == 0
    except BaseException:
        print(pathlib.Path("worker.log").read_text()[-3000:])
        raise
    finally:
        process.kill()


def wait_until(what, condition, seconds=60):
    start = time.monotonic()
    while not condition():
        assert time.monotonic() - start < seconds, f"timed out: {what}"
        time.sleep(0.1)
    print(f"{what}: {time.monotonic() - start:.1f} s")
