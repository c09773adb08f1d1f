"""What the scripts share: a real server, and a way to run the built program. Each script has its
own site and its own audit."""
import os
import subprocess
import threading
from http.server import BaseHTTPRequestHandler, ThreadingHTTPServer
from pathlib import Path

ABSENT = "not-in-this-pack.html"
CONDITIONS = {"ETag": "If-None-Match", "Last-Modified": "If-Modified-Since"}


class Request(BaseHTTPRequestHandler):
    protocol_version = "HTTP/1.1"
    disable_nagle_algorithm = True

    def do_GET(self):
        self.server.respond(self)

    def has_version(self, header, version):
        """Whether the program already has the file with this ETag or Last-Modified."""
        return self.headers[CONDITIONS[header]] == version

    def reply(self, status, headers=(), body=None):
        """States the body's length, unless `headers` give one or close the connection."""
        headers = dict(headers)
        if body is not None and headers.get("Connection") != "close":
            headers.setdefault("Content-Length", len(body))
        self.send_response(status)
        for name, value in headers.items():
            self.send_header(name, value)
        self.end_headers()
        if body:
            self.wfile.write(body)

    def log_message(self, *_):
        pass


class Server(ThreadingHTTPServer):
    """Starts at once, and passes each Request to `respond`."""

    request_queue_size = 64

    def __init__(self, respond, port=int(os.environ["PORT"])):
        super().__init__(("127.0.0.1", port), Request)
        self.respond = respond
        self.origin = f"http://127.0.0.1:{self.server_port}"
        threading.Thread(target=self.serve_forever, daemon=True).start()


def tunnel(names, indexes, allowance, *options):
    """Runs the program on the folder docs. The result has its returncode and its stdout."""
    command = [os.environ["PROGRAM"], "-", "--allowance", str(allowance), "--out", "docs", *options]
    command += [f"--index={address}" for address in indexes]
    return subprocess.run(command, input=names, stdout=subprocess.PIPE, text=True, timeout=120)


def folder():
    return {path.name: path.read_bytes() for path in Path("docs").iterdir()}


def folder_size():
    return sum(path.stat().st_size for path in Path("docs").iterdir())
