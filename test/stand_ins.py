# One small server on this machine that stands in for both suppliers, as API.md describes them.
# run.py builds on it, and README.md's example runs it as a command.
import http.server
import json
import os
import threading
import time
import urllib.parse

PAGE_SIZE = 1000
LIFETIME_SECONDS = 3600


class Suppliers:
    """Both accept every line and pay at once, and the first refuses any core that it's asked about.

    A call's method returns the reply. If it returns None, the reply is lost.
    """

    def __init__(self):
        self.answers = {}
        self.memos = {"first": [], "second": []}

    def decide_claim(self, supplier, key, sent):
        if key not in self.answers:
            lines = [self.decide_line(supplier, key, line) for line in sent["lines"]]
            self.answers[key] = {"state": "decided", "rma": f"R-{sent['number']}", "lines": lines}
        return self.answers[key]

    def decide_line(self, supplier, key, line):
        core = line["core"]
        self.memos[supplier].append({"id": f"M-{key}-{core}", "claim_key": key, "core": core, "cents": line["cents"]})
        return {"core": core, "verdict": "accepted"}

    def withdraw(self, key):
        return self.answers.setdefault(key, {"state": "withdrawn"})

    def cancel(self, key, core):
        return {"cancelled": core}

    def answer_inquiry(self, tags):
        return {"refused": tags}

    def list_credits(self, supplier, start):
        listed, end = self.memos[supplier], start + PAGE_SIZE
        return {"credits": listed[start:end], "next": str(end) if end < len(listed) else None}


class Handler(http.server.BaseHTTPRequestHandler):
    def do_PUT(self):
        _, supplier, _, key = self.path.split("/")
        self.reply(self.server.suppliers.decide_claim(supplier, key, self.read_body()))

    def do_POST(self):
        suppliers = self.server.suppliers
        if self.path == "/first/inquiries":
            return self.reply(suppliers.answer_inquiry([asked["core"] for asked in self.read_body()["cores"]]))

        _, _, _, key, action = self.path.split("/")
        if action == "cancellation":
            self.reply(suppliers.cancel(key, self.read_body()["core"]))
        else:
            self.reply(suppliers.withdraw(key))

    def do_GET(self):
        url = urllib.parse.urlparse(self.path)
        start = int(dict(urllib.parse.parse_qsl(url.query)).get("after", 0))
        self.reply(self.server.suppliers.list_credits(url.path.split("/")[1], start))

    def read_body(self):
        return json.loads(self.rfile.read(int(self.headers["Content-Length"])))

    def reply(self, value):
        if value is None:
            return

        body = json.dumps(value).encode()
        self.send_response(200)
        self.send_header("Content-Length", str(len(body)))
        self.end_headers()
        self.wfile.write(body)

    def log_message(self, *_):
        pass


class Server(http.server.ThreadingHTTPServer):
    def __init__(self, suppliers, port):
        super().__init__(("127.0.0.1", port), Handler)
        self.suppliers = suppliers

    def start(self):
        threading.Thread(target=self.serve_forever, daemon=True).start()

    def settings(self):
        """Returns the variables that point the program at this server."""
        variables = {}
        for name in ["first", "second"]:
            variables[f"{name.upper()}_SUPPLIER_URL"] = f"http://127.0.0.1:{self.server_port}/{name}"
            variables[f"{name.upper()}_SUPPLIER_TOKEN"] = f"placeholder-{name}"
        return variables


def serve_in_background():
    """Leaves a server running on a free port, and prints the shell commands that select it."""
    server = Server(Suppliers(), port=0)
    pid = os.fork()
    if pid == 0:
        os.close(1)  # The shell reads this output until every process has closed it.
        server.start()
        time.sleep(LIFETIME_SECONDS)
        return

    for name, value in server.settings().items():
        print(f"export {name}={value}")
    print(f"stand_ins_pid={pid}")


if __name__ == "__main__":
    serve_in_background()
