"""What the scripts share: the built server, a client for its calls, and a tab in Chromium."""
import contextlib, datetime, http.cookiejar, json, os, queue, re, select, shutil, subprocess, sys, tempfile
import threading, time, urllib.error, urllib.request, uuid
from subprocess import PIPE

URL = os.environ["URL"]
CLERK = {"email": "clerk@example.com", "password": "a-long-password"}
mailed_codes = queue.Queue()


def day(offset):
    return str(datetime.date.today() + datetime.timedelta(days=offset))


class Client:
    """One person's calls to the server."""

    def __init__(self):
        self.cookies = http.cookiejar.CookieJar()
        self.opener = urllib.request.build_opener(
            urllib.request.ProxyHandler({}), urllib.request.HTTPCookieProcessor(self.cookies)
        )

    def call(self, export, **arguments):
        headers = {"content-type": "application/json", "origin": URL, "idempotency-key": str(uuid.uuid4())}
        request = urllib.request.Request(f"{URL}/_calls/{export}", json.dumps(arguments).encode(), headers)
        try:
            return json.loads(self.opener.open(request, timeout=30).read() or "null")
        except urllib.error.HTTPError as refusal:
            raise SystemExit(f"{export}: {refusal.code} {refusal.read().decode()}")

    def publish(self, text, body="Full Council"):
        occasion = {"body": body, "place": "The Corn Hall", "held_on": day(-9)}
        timetable = {"closes_on": day(2), "vote_on": day(2)}
        meeting = self.call("drafting/add", manuscript={"occasion": occasion, "timetable": timetable, "text": text})
        self.call("drafting/publish", seen=self.call("drafting/one", id=meeting))
        return meeting

    def issue(self, meeting):
        self.call("sheets/issue", meeting_id=meeting, seen=self.call("sheets/preview", meeting_id=meeting)["sheet"])

    def tally(self, meeting):
        return self.call("voting/tally", meeting_id=meeting)

    def vote_today(self, meeting):
        record = self.call("minutes/record", id=meeting)
        today = {"closes_on": record["published_on"], "vote_on": record["published_on"]}
        self.call("drafting/reschedule", id=meeting, typed={"was": record["timetable"], "now": today})


def joined(name, email):
    resident, form = Client(), {"name": name, "email": email, "password": "a-long-password"}
    resident.call("account/join", **form, code=None)
    resident.call("account/join", **form, code=mailed_codes.get(timeout=30))
    return resident


@contextlib.contextmanager
def served():
    """Runs the built server, and gives a client for its clerk."""
    settings = {**os.environ, "SMTP": "log", "ADMIN_EMAIL": CLERK["email"], "ADMIN_PASSWORD": CLERK["password"]}
    server = subprocess.Popen([os.environ["PROGRAM"]], env=settings, stderr=PIPE, text=True)
    threading.Thread(target=read_log, args=[server.stderr], daemon=True).start()
    try:
        clerk = Client()
        wait_for_server(clerk)
        clerk.call("account/sign_in", **CLERK)
        yield clerk
    finally:
        server.terminate()
        server.wait()


def read_log(log):
    for line in log:
        if code := re.search(r"mail: +(\w{4}-\w{4}-\w{4})$", line):
            mailed_codes.put(code[1])
        elif not re.search("(audit|mail|render|http|session):", line):
            sys.stderr.write(line)


def wait_for_server(client):
    for _ in range(300):
        try:
            return client.opener.open(f"{URL}/healthz", timeout=5)
        except OSError:
            time.sleep(0.1)
    raise SystemExit("The server didn't start.")


@contextlib.contextmanager
def chromium():
    """Runs Chromium, and gives its tab."""
    program = os.environ.get("CHROME_PATH") or shutil.which("chromium") or "google-chrome"
    flags = ["--headless", "--remote-debugging-pipe", "--no-proxy-server", "--disable-dev-shm-usage"]
    if os.environ.get("STET_NO_BROWSER_SANDBOX"):
        flags.append("--no-sandbox")

    # Chromium takes commands on descriptor 3, and answers on 4.
    command = ["sh", "-c", 'exec "$@" 3<&0 4>&1 >/dev/null 2>&1', "sh", program, *flags]
    with tempfile.TemporaryDirectory(ignore_cleanup_errors=True) as profile:
        browser = subprocess.Popen([*command, f"--user-data-dir={profile}"], stdin=PIPE, stdout=PIPE, bufsize=0)
        try:
            yield Tab(browser)
        finally:
            browser.terminate()
            browser.wait()


class Tab:
    """A target is a CSS selector, and if it matches several elements, the last is meant."""

    def __init__(self, browser):
        self.browser, self.unread, self.last_id, self.session = browser, b"", 0, {}
        self.target = None

    def send(self, method, **params):
        self.last_id += 1
        message = {"id": self.last_id, "method": method, "params": params, **self.session}
        self.browser.stdin.write(json.dumps(message).encode() + b"\0")
        while (reply := self.receive()).get("id") != self.last_id:
            pass
        assert "error" not in reply and "exceptionDetails" not in reply["result"], (method, params, reply)
        return reply["result"]

    def receive(self):
        while b"\0" not in self.unread:
            is_ready = select.select([self.browser.stdout], [], [], 120)[0]
            more = is_ready and self.browser.stdout.read(1 << 20)
            assert more, "Chromium has stopped answering."
            self.unread += more
        message, _, self.unread = self.unread.partition(b"\0")
        return json.loads(message)

    def run(self, function, *arguments):
        """Calls a JavaScript function in the page."""
        call = f"({function})(...{json.dumps(arguments)})"
        reply = self.send("Runtime.evaluate", expression=call, awaitPromise=True, returnByValue=True)
        return reply["result"].get("value")

    def open(self, client, path, target, width=1280):
        """Loads a page afresh as this client, and waits for the target."""
        self.session, last_target = {}, self.target
        self.target = self.send("Target.createTarget", url="about:blank")
        if last_target:
            self.send("Target.closeTarget", **last_target)
        self.session = self.send("Target.attachToTarget", **self.target, flatten=True)
        self.send("Emulation.setDeviceMetricsOverride", width=width, height=800, deviceScaleFactor=1, mobile=False)
        for cookie in client.cookies:
            self.send("Network.setCookie", url=URL, name=cookie.name, value=cookie.value, secure=cookie.secure)
        self.send("Page.navigate", url=URL + path)
        self.wait_for(target)

    def wait_for(self, target, text=""):
        """Returns once a frame has been drawn in which the target has this text."""
        deadline = time.monotonic() + 60
        has_text = """(target, text) => {
            const element = [...document.querySelectorAll(target)].at(-1)
            return (element?.value || element?.textContent)?.includes(text)
        }"""
        while not self.run(has_text, target, text):
            assert time.monotonic() < deadline, f"{target} never showed “{text}”."
            time.sleep(0.005)
        self.run("() => new Promise(done => requestAnimationFrame(() => setTimeout(done)))")

    def find(self, target, text):
        """Scrolls to the last place where a target has this text, and gives that text's middle."""
        return self.run(
            """async (target, text) => {
                const element = [...document.querySelectorAll(target)].findLast(it => it.textContent.includes(text))
                await Promise.all(document.getAnimations().map(it => it.finished.catch(() => {})))
                const place = () => {
                    const range = new Range(), texts = document.createTreeWalker(element, NodeFilter.SHOW_TEXT)
                    while (texts.nextNode()) {
                        const at = texts.currentNode.data.lastIndexOf(text)
                        if (at < 0) continue
                        range.setStart(texts.currentNode, at)
                        range.setEnd(texts.currentNode, at + text.length)
                    }
                    return range
                }
                place().startContainer.parentElement.scrollIntoView({ block: "center", behavior: "instant" })
                await new Promise(done => requestAnimationFrame(() => setTimeout(done)))
                const box = place().getClientRects()[0]
                return { x: box.x + box.width / 2, y: box.y + box.height / 2 }
            }""",
            target,
            text,
        )

    def use_mouse(self, *steps):
        for kind, point in steps:
            self.send("Input.dispatchMouseEvent", type=f"mouse{kind}", button="left", clickCount=1, **point)

    def click_at(self, point):
        self.use_mouse(("Pressed", point), ("Released", point))

    def drag(self, start, end):
        self.use_mouse(("Pressed", start), ("Moved", start), ("Moved", end), ("Released", end))

    def click(self, target, text):
        self.click_at(self.find(target, text))

    def type(self, target, text):
        self.run("target => document.querySelector(target).select()", target)
        self.send("Input.insertText", text=text)

    def press(self, key, shift=False):
        text = {"text": key} if len(key) == 1 else {}
        self.send("Input.dispatchKeyEvent", type="keyDown", key=key, modifiers=8 if shift else 0, **text)
        self.send("Input.dispatchKeyEvent", type="keyUp", key=key)
