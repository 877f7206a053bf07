#!/usr/bin/env python3
"""Plays recorded.txt in a real Chromium, and checks that it sends the recorded Cookie headers.

With --record, it writes what Chromium sent into that file instead. The cases' hosts are pointed at
a server on the loopback address, and no other resolves. It needs chromium and openssl.
"""
import difflib
import http.server
import json
import pathlib
import queue
import ssl
import subprocess
import sys
import tempfile
import threading

RECORDED = pathlib.Path(__file__).parent.parent / "site/src/rules/recorded.txt"
HOSTS = ["*example.*", "*.test", "*github.io", "*.amazonaws.com", "*localhost", "*localhost."]
HOSTS += ["127.0.0.1", "10.0.0.1"]
SCRIPTS = {
    "link": "location.href = URL",
    "form_post": "Object.assign(document.body.appendChild(document.createElement('form')),"
    " {method: 'post', action: URL}).submit()",
    "embedded": "fetch(URL, {mode: 'no-cors', credentials: 'include'})",
}


class Site(http.server.BaseHTTPRequestHandler):
    lines_to_set = []
    date = None
    cookie_headers = queue.Queue()

    def do_GET(self):
        Site.cookie_headers.put(self.headers.get("Cookie", ""))
        self.send_response(200)
        self.send_header("Content-Type", "text/html")
        self.send_header("Cache-Control", "no-store")
        for line in Site.lines_to_set:
            self.send_header("Set-Cookie", line)
        body = b'<link rel="icon" href="data:,"><body>'
        self.send_header("Content-Length", str(len(body)))
        self.end_headers()
        self.wfile.write(body)

    do_POST = do_GET

    def date_time_string(self):
        return Site.date or super().date_time_string()

    def log_message(self, *_):
        pass


def serve(tls=None):
    server = http.server.ThreadingHTTPServer(("127.0.0.1", 0), Site)
    server.handle_error = lambda *_: None  # Chromium opens spare connections and drops them.
    if tls:
        server.socket = tls.wrap_socket(server.socket, True, do_handshake_on_connect=False)
    threading.Thread(target=server.serve_forever, daemon=True).start()
    return server.server_port


def self_signed(folder):
    key, certificate = f"{folder}/key.pem", f"{folder}/certificate.pem"
    command = "openssl req -x509 -newkey rsa:2048 -nodes -subj /CN=test".split()
    subprocess.run([*command, "-keyout", key, "-out", certificate], check=True, capture_output=True)
    context = ssl.SSLContext(ssl.PROTOCOL_TLS_SERVER)
    context.load_cert_chain(certificate, key)
    return context


class Browser:
    def __init__(self, folder):
        secure, plain = serve(self_signed(folder)), serve()
        rules = [f"MAP {host}:443 127.0.0.1:{secure}" for host in HOSTS]
        rules += [f"MAP {host} 127.0.0.1:{plain}" for host in HOSTS] + ["MAP * ~NOTFOUND"]
        flags = [
            "--headless", "--no-sandbox", "--no-proxy-server", "--remote-debugging-pipe",
            "--ignore-certificate-errors", "--no-first-run", "--disable-background-networking",
            "--disable-features=HttpsUpgrades,HttpsFirstBalancedModeAutoEnable",
            f"--user-data-dir={folder}/profile", f"--host-resolver-rules={','.join(rules)}",
        ]
        # Some builds block third-party cookies in a new profile, which Chrome doesn't.
        preferences = pathlib.Path(folder, "profile/Default/Preferences")
        preferences.parent.mkdir(parents=True)
        preferences.write_text(json.dumps({"profile": {"cookie_controls_mode": 0}}))
        # Chromium reads commands from descriptor 3, and answers on 4.
        command = ["sh", "-c", 'exec chromium "$@" 3<&0 4>&1 >/dev/null 2>&1', "sh", *flags]
        self.process = subprocess.Popen(
            ["timeout", "300", *command], stdin=subprocess.PIPE, stdout=subprocess.PIPE
        )
        self.session = {}
        tab = self.call("Target.createTarget", url="about:blank")
        self.session = self.call("Target.attachToTarget", flatten=True, **tab)
        self.call("Page.enable")

    def receive(self):
        message = json.loads(b"".join(iter(lambda: self.process.stdout.read(1) or b"\0", b"\0")))
        self.has_loaded |= message.get("method") == "Page.loadEventFired"
        return message

    def call(self, method, **params):
        self.has_loaded = False
        command = {"id": 1, "method": method, "params": params, **self.session}
        self.process.stdin.write(json.dumps(command).encode() + b"\0")
        self.process.stdin.flush()
        while "id" not in (message := self.receive()):
            pass
        return message["result"]

    def request(self, origin, url, lines_to_set=()):
        """Makes a request, answers it with these lines, and returns its Cookie header."""
        if origin == "same_site":
            Site.lines_to_set = lines_to_set
            self.call("Page.navigate", url=url)
        else:
            self.request("same_site", "https://elsewhere.test/")
            Site.lines_to_set = lines_to_set
            script = SCRIPTS[origin].replace("URL", json.dumps(url))
            self.call("Runtime.evaluate", expression=script, awaitPromise=True)
        while origin != "embedded" and not self.has_loaded:
            self.receive()
        header = Site.cookie_headers.get(timeout=10)
        assert Site.cookie_headers.empty(), f"there was a stray request beside {url}"
        return header


def play(browser, line, sender):
    """Takes one line's step, and returns the line as it should read."""
    word, _, rest = line.partition(" ")
    if word == "#":
        browser.call("Network.clearBrowserCookies")
        Site.date = None
    elif word == "date":
        Site.date = rest
    elif word == "from":
        sender[:] = rest.split()
    elif word == "set":
        browser.request(*sender, [rest])
    elif word == "ask":
        origin, url = rest.split()[:2]
        return f"ask {origin} {url} => {browser.request(origin, url)}".strip()
    return line


def main():
    recorded, sender = RECORDED.read_text().splitlines(), []
    with tempfile.TemporaryDirectory(ignore_cleanup_errors=True) as folder:
        browser = Browser(folder)
        try:
            observed = [play(browser, line, sender) for line in recorded]
        finally:
            browser.process.terminate()
            browser.process.wait()

    if "--record" in sys.argv:
        RECORDED.write_text("\n".join(observed) + "\n")
    elif observed != recorded:
        sys.exit("\n".join(difflib.unified_diff(recorded, observed, lineterm="")))
    else:
        print("Chromium sends what was recorded.")


if __name__ == "__main__":
    main()
