"""A stand-in processor for the scripts, which speaks https and is slow to set up a connection."""
import os
import shutil
import ssl
import subprocess
import sys
import time
from pathlib import Path

sys.dont_write_bytecode = True
sys.path.insert(0, str(Path(__file__).resolve().parent.parent / "demo"))
from processor import Processor


class HttpsApprover(Processor):
    """It approves every call, and `arrivals` has the time that it read each one."""

    def __init__(self, connect_seconds, answer_seconds):
        super().__init__(0)
        self.connect_seconds, self.answer_seconds = connect_seconds, answer_seconds
        self.arrivals = []
        if not shutil.which("openssl"):
            Path(os.environ["SKIP_FILE"]).write_text("it needs openssl to make a certificate")
            sys.exit(0)
        subprocess.run(
            "openssl req -x509 -newkey rsa:2048 -nodes -keyout key.pem -out cert.pem -subj /CN=test"
            " -addext subjectAltName=IP:127.0.0.1 -addext basicConstraints=CA:FALSE".split(),
            check=True,
            capture_output=True,
        )
        self.tls = ssl.SSLContext(ssl.PROTOCOL_TLS_SERVER)
        self.tls.load_cert_chain("cert.pem", "key.pem")
        self.settings = {
            **os.environ,
            "PROCESSOR_URL": f"https://127.0.0.1:{self.server_port}",
            "PROCESSOR_TOKEN": "secret",
            "SSL_CERT_FILE": os.path.abspath("cert.pem"),
        }

    def finish_request(self, connection, address):
        time.sleep(self.connect_seconds)
        with self.tls.wrap_socket(connection, server_side=True) as secure:
            super().finish_request(secure, address)

    def retry(self, item, key):
        with self.lock:
            self.arrivals.append(time.monotonic())
        time.sleep(self.answer_seconds)
        return "approved"
