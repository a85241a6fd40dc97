"""What the scripts that run the built program's watch have in common."""
import contextlib, os, signal, subprocess, time

EDGE = "1 edge 1\n"


def wait_until(is_done, what, limit=90, interval=0.02):
    deadline = time.monotonic() + limit
    while not is_done():
        assert time.monotonic() < deadline, f"gave up waiting for {what}"
        time.sleep(interval)


def read(path):
    with open(path, errors="replace") as file:
        return file.read()


def write(path, text):
    with open(path, "w") as file:
        file.write(text)


@contextlib.contextmanager
def watching(folder):
    """Keeps the reports in FOLDER.out, and the log in FOLDER.log."""
    os.makedirs(folder, exist_ok=True)
    with open(f"{folder}.out", "w") as out, open(f"{folder}.log", "w") as log:
        auditor = subprocess.Popen([os.environ["PROGRAM"], "watch", folder], stdout=out, stderr=log)
    try:
        wait_until(lambda: "watching" in read(f"{folder}.log"), "the watch to begin")
        yield auditor
    finally:
        auditor.kill()
        auditor.wait()


@contextlib.contextmanager
def stopped(auditor):
    """Keeps the auditor from reading changes, as a long replay does."""
    auditor.send_signal(signal.SIGSTOP)
    try:
        # This leaves the exit code to be collected, if the auditor has just ended.
        if auditor.returncode is None:
            os.waitid(os.P_PID, auditor.pid, os.WSTOPPED | os.WEXITED | os.WNOWAIT)
        yield
    finally:
        auditor.send_signal(signal.SIGCONT)
