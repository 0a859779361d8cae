#!/usr/bin/env python3
# Reloads a kept board in Chromium while a gateway answers for the built server. A scene can't, since
# it doesn't run the page's service worker. src/gateway.tests has the rest.
import json, os, select, shutil, socket, subprocess, tempfile, threading, time, urllib.request, uuid
from datetime import datetime, timedelta, timezone

url, port = os.environ["URL"], int(os.environ["PORT"])
account = {"email": "ann@example.com", "password": "a-long-password"}
client = urllib.request.build_opener(urllib.request.HTTPCookieProcessor())


def reply(head, body=""):
    return f"HTTP/1.1 {head}\r\nContent-Length: {len(body)}\r\nConnection: close\r\n\r\n{body}".encode()


answers = [
    reply("200 OK"),
    reply("204 No Content"),
    reply("200 OK\r\nContent-Type: text/html", "<h1>Sign in to this wifi</h1>"),
    reply(f"302 Found\r\nLocation: http://localhost:{port + 2}/sign-in"),
    reply("401 Unauthorized"),
    reply("403 Forbidden"),
    reply("511 Network Authentication Required"),
    b"",  # It never answers.
]


class Gateway:
    def __init__(self):
        self.answer = None  # With none, it passes requests on.
        self.listener = socket.create_server(("127.0.0.1", 0))
        self.url = f"http://127.0.0.1:{self.listener.getsockname()[1]}"
        threading.Thread(target=self.serve, daemon=True).start()

    def serve(self):
        while True:
            threading.Thread(target=self.carry, args=[self.listener.accept()[0]], daemon=True).start()

    def carry(self, phone):
        answer = self.answer
        try:
            with phone, socket.create_connection(("127.0.0.1", port)) as server:
                while answer == self.answer:
                    for sender in select.select([phone, server], [], [], 0.05)[0]:
                        sent = sender.recv(65536)
                        if not sent or answer != self.answer:
                            return
                        if answer is None:
                            (server if sender is phone else phone).sendall(sent)
                        else:
                            phone.sendall(answer)
        except OSError:
            pass


class Tab:
    def __init__(self, chromium):
        self.chromium, self.unread, self.count, self.session = chromium, b"", 0, {}
        target = self.command("Target.createTarget", url="about:blank")
        self.session = self.command("Target.attachToTarget", **target, flatten=True)

    def command(self, method, **params):
        self.count += 1
        message = {"id": self.count, "method": method, "params": params, **self.session}
        self.chromium.stdin.write(json.dumps(message).encode() + b"\0")
        while True:
            while b"\0" not in self.unread:
                assert select.select([self.chromium.stdout], [], [], 60)[0], f"{method} got no answer."
                self.unread += self.chromium.stdout.read(65536) or exit("Chromium has ended.")
            line, self.unread = self.unread.split(b"\0", 1)
            if json.loads(line).get("id") == self.count:
                return json.loads(line).get("result", {})

    def run(self, script):
        answer = self.command("Runtime.evaluate", expression=script, awaitPromise=True, returnByValue=True)
        return answer.get("result", {}).get("value")

    def shows(self, text):
        return text in (self.run("window.isOld ? '' : document.body.innerText") or "")

    def wait_for(self, text):
        wait_until(lambda: self.shows(text), f"“{text}”, with the gateway's answer {gateway.answer}")

    def load(self, path):
        self.run("window.isOld = true")
        self.command("Page.navigate", url=gateway.url + path)

    def press(self, label):
        self.wait_for(label)
        self.run(f"[...document.querySelectorAll('button')].find(it => it.innerText.trim() == '{label}').click()")


def wait_until(condition, what):
    deadline = time.monotonic() + 60
    while not condition():
        assert time.monotonic() < deadline, f"Gave up waiting for {what}."
        time.sleep(0.1)


def is_listening():
    with socket.socket() as probe:
        return probe.connect_ex(("127.0.0.1", port)) == 0


def call(export, **arguments):
    headers = {"Content-Type": "application/json", "Idempotency-Key": str(uuid.uuid4()), "Origin": url}
    request = urllib.request.Request(f"{url}/_calls/{export}", json.dumps(arguments).encode(), headers)
    return json.load(client.open(request, timeout=30))


def start_relay():
    call("account/sign_in", **account)
    start = datetime.now(timezone.utc) - timedelta(minutes=48)
    details = {"name": "Coast", "start_date": f"{start:%F}", "start_time": f"{start:%R}", "zone": "UTC"}
    relay = call("relays/create", details=details)
    call("course/paste_legs", id=relay, lines="Mill, 6, Ann\nFarm, 5, Bo")
    call("reports/report", id=relay, spot="start", time=start.isoformat())
    return relay


def check_reloads(tab, relay):
    tab.load("/healthz")
    wait_until(lambda: tab.run("!window.isOld"), "a first page")
    request = {"method": "POST", "headers": {"Content-Type": "application/json"}, "body": json.dumps(account)}
    assert tab.run(f"fetch('/_calls/account/sign_in', {json.dumps(request)}).then(it => it.ok)")
    tab.load(f"/relays/{relay}")
    tab.run("navigator.serviceWorker.ready.then(() => true)")
    tab.press("Record: Ann to Bo")

    gateway.answer = answers[0]
    tab.press("Send time")
    tab.wait_for("Kept on this phone")
    screens = {f"/relays/{relay}": "Waiting for a signal", f"/relays/{relay}/me": "Not yet sent", "/": "Coast"}
    for gateway.answer in answers:
        for path, text in screens.items():
            tab.load(path)
            tab.wait_for(text)

    gateway.answer = None
    wait_until(lambda: len(call("boards/copy_of", id=relay)["race"]["handoffs"]["recorded"]) == 2, "the report")


chromium_path = os.environ.get("CHROME_PATH") or shutil.which("chromium")
if not chromium_path:
    with open(os.environ["SKIP_FILE"], "w") as reason:
        reason.write("Chromium isn't on the PATH.")
    exit()

gateway = Gateway()
settings = {**os.environ, "ADMIN_EMAIL": account["email"], "ADMIN_PASSWORD": account["password"]}
with tempfile.TemporaryDirectory(ignore_cleanup_errors=True) as profile:
    # Chromium reads its commands from descriptor 3, and answers on 4.
    flags = ["--headless", "--no-sandbox", "--no-proxy-server", "--remote-debugging-pipe", f"--user-data-dir={profile}"]
    browser = ["sh", "-c", 'exec "$@" 3<&0 4>&1 </dev/null >/dev/null 2>&1', "sh", chromium_path, *flags]
    with (
        subprocess.Popen([os.environ["PROGRAM"]], env=settings) as server,
        subprocess.Popen(browser, stdin=subprocess.PIPE, stdout=subprocess.PIPE, bufsize=0) as chromium,
    ):
        try:
            wait_until(is_listening, "the server")
            check_reloads(Tab(chromium), start_relay())
        finally:
            chromium.terminate()
            server.terminate()
