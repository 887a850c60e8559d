"""A stand-in card processor on the loopback address, for trying payment-retry.

usage: python3 demo/processor.py PORT [SECONDS]

An id that begins with "stolen" gets a hard decline, and one that begins with "broke" only ever
gets soft declines. One that begins with "unknown" is an unknown charge. Any other is declined
once, and then approved. It stops after SECONDS, or 60.
"""
import json
import sys
import threading
import time
from http.server import BaseHTTPRequestHandler, ThreadingHTTPServer


class Handler(BaseHTTPRequestHandler):
    protocol_version = "HTTP/1.1"
    disable_nagle_algorithm = True

    def do_POST(self):
        item = json.loads(self.rfile.read(int(self.headers["content-length"])))["id"]
        result = self.server.retry(item, self.headers["idempotency-key"])
        body = json.dumps({"result": result})
        self.send_response(404 if result == "unknown_charge" else 200)
        self.send_header("content-length", str(len(body)))
        self.end_headers()
        self.wfile.write(body.encode())

    def log_message(self, *_):
        pass


class Processor(ThreadingHTTPServer):
    request_queue_size = 1024

    def __init__(self, port):
        super().__init__(("127.0.0.1", port), Handler)
        self.lock = threading.Lock()
        self.results = {}  # by item, and then by idempotency key

    def retry(self, item, key):
        with self.lock:
            earlier = self.results.setdefault(item, {})
            if item.startswith("stolen"):
                result = "hard_decline"
            elif item.startswith("unknown"):
                result = "unknown_charge"
            elif item.startswith("broke") or not earlier:
                result = "soft_decline"
            else:
                result = "approved"
            return earlier.setdefault(key, result)

    def start(self):
        threading.Thread(target=self.serve_forever, daemon=True).start()


if __name__ == "__main__":
    Processor(int(sys.argv[1])).start()
    time.sleep(float(sys.argv[2]) if len(sys.argv) > 2 else 60)
