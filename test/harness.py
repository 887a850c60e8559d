"""What the scripts in test/ and slow/ share: stand-in processors, input files and the command.

A script runs in an empty folder, with the built program's path in PROGRAM.
"""
import os
import shutil
import ssl
import subprocess
import sys
import threading
import time
from collections import namedtuple
from pathlib import Path

sys.path.insert(0, str(Path(__file__).resolve().parent.parent / "demo"))
from processor import Handler, Processor

Call = namedtuple("Call", "item key at")


class StandIn(Processor):
    """The demo's processor, already serving on a free port. `settings` lead the program to it."""

    scheme = "http"

    def __init__(self, handler=Handler):
        super().__init__(0)
        self.RequestHandlerClass = handler
        url = f"{self.scheme}://127.0.0.1:{self.server_port}"
        self.settings = {"PROCESSOR_URL": url, "PROCESSOR_TOKEN": "secret"}
        self.start()


class Approver(StandIn):
    """It approves every call, and lists them in `calls`. Clear `may_answer` to hold its answers."""

    def __init__(self, answer_seconds=0, handler=Handler):
        self.answer_seconds = answer_seconds
        self.calls = []
        self.may_answer = threading.Event()
        self.may_answer.set()
        super().__init__(handler)

    def retry(self, item, key):
        with self.lock:
            self.calls.append(Call(item, key, time.monotonic()))
        self.may_answer.wait(20)
        time.sleep(self.answer_seconds)
        return "approved"


class HttpsApprover(Approver):
    """It speaks https, and is slow to set up a connection."""

    scheme = "https"

    def __init__(self, connect_seconds, answer_seconds, handler=Handler):
        self.connect_seconds = connect_seconds
        if not shutil.which("openssl"):
            Path(os.environ["SKIP_FILE"]).write_text("it needs openssl to make a certificate")
            sys.exit(0)
        subprocess.run(
            "openssl req -x509 -newkey rsa:2048 -nodes -keyout key.pem -out cert.pem -subj /CN=test"
            " -addext subjectAltName=IP:127.0.0.1 -addext basicConstraints=CA:FALSE".split(),
            check=True,
            capture_output=True,
        )
        self.tls = ssl.SSLContext(ssl.PROTOCOL_TLS_SERVER)
        self.tls.load_cert_chain("cert.pem", "key.pem")
        super().__init__(answer_seconds, handler)
        self.settings["SSL_CERT_FILE"] = os.path.abspath("cert.pem")

    def finish_request(self, connection, address):
        time.sleep(self.connect_seconds)
        with self.tls.wrap_socket(connection, server_side=True) as secure:
            super().finish_request(secure, address)


def write_inputs(ids, attempts=1, cap=2):
    """Writes items.csv, and a blackouts.csv that has no windows."""
    quoted = ('"' + str(id).replace('"', '""') + '"' for id in ids)
    rows = "".join(f"{id},{attempts},{cap}\n" for id in quoted)
    Path("items.csv").write_text("id,attempts,cap\n" + rows)
    Path("blackouts.csv").write_text("start,end\n")


def start(options, processor=None, state="state", **popen_arguments):
    """Starts the program on those two files. Unless the caller says so, its outputs are pipes."""
    top = Path.cwd()
    files = [top / "items.csv", "--blackouts", top / "blackouts.csv", "--state", state]
    return subprocess.Popen(
        [os.environ["PROGRAM"], *files, *options.split()],
        env={**os.environ, **(processor.settings if processor else {})},
        text=True,
        **{"stdout": subprocess.PIPE, "stderr": subprocess.PIPE, **popen_arguments},
    )


def finish(process, exit_code=0, timeout=None):
    """Waits for the program to end, checks its exit code, and returns its report and its log."""
    try:
        report, log = process.communicate(timeout=timeout)
    finally:
        process.kill()
    assert process.returncode == exit_code, (process.returncode, log and log[-2000:])
    return report, log


def run(options, processor=None, state="state", exit_code=0, timeout=None):
    return finish(start(options, processor, state), exit_code, timeout)


def wait_until(is_done, seconds, complaint):
    deadline = time.monotonic() + seconds
    while not is_done():
        assert time.monotonic() < deadline, complaint
        time.sleep(0.01)
