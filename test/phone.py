"""Drives Chromium as a phone that can be put to sleep. With no #! line, this isn't run as a script itself."""
import fcntl
import json
import os
import shutil
import subprocess

from built_server import URL, eventually

CHROMIUM = os.environ.get("CHROME_PATH") or shutil.which("chromium") or shutil.which("google-chrome")

# While a phone sleeps, its timers and its steady clock stand still, and only its date goes on. So
# moving the date stands for a sleep, and takes no time. Replies can be held up on their way in.
PHONE = """
  Object.assign(window, { ahead: Number(sessionStorage.ahead ?? 0), signal: Promise.resolve() });
  const RealDate = Date, realFetch = fetch;
  window.Date = class extends RealDate {
    constructor(...given) { given.length ? super(...given) : super(RealDate.now() + ahead) }
    static now() { return RealDate.now() + ahead }
  };
  window.fetch = async (...request) => { const reply = await realFetch(...request); await signal; return reply };
  window.holdReplies = () => { signal = new Promise(resolve => { window.releaseReplies = resolve }) };
  window.control = label => [...document.querySelectorAll("button, input")]
    .find(it => (it.ariaLabel ?? it.innerText.trim()) == label && it.checkVisibility());
"""


class Phone:
    """Has that client's sign-in, and closes at the end of a `with`."""

    def __init__(self, client):
        # Chromium takes commands on descriptor 3, and answers on 4.
        (commands, self.commands), (self.answers, answers) = os.pipe(), os.pipe()
        commands, answers = (fcntl.fcntl(end, fcntl.F_DUPFD, 5) for end in (commands, answers))
        flags = ["--headless", "--no-proxy-server", "--remote-debugging-pipe", f"--user-data-dir={os.getcwd()}/phone"]
        self.process = subprocess.Popen(
            [CHROMIUM, *flags, *(["--no-sandbox"] if os.geteuid() == 0 else [])],
            preexec_fn=lambda: (os.dup2(commands, 3), os.dup2(answers, 4)),
            close_fds=False,
            stderr=subprocess.DEVNULL,
        )
        self.unread, self.session = b"", {}
        target = self.send("Target.createTarget", url="about:blank")
        self.session = self.send("Target.attachToTarget", flatten=True, **target)
        self.send("Page.enable")
        self.send("Page.addScriptToEvaluateOnNewDocument", source=f"{{ {PHONE} }}")
        self.send("Emulation.setDeviceMetricsOverride", width=390, height=844, deviceScaleFactor=1, mobile=True)
        for cookie in client.cookies:
            self.send("Network.setCookie", name=cookie.name, value=cookie.value, secure=cookie.secure, url=URL)

    def __enter__(self):
        return self

    def __exit__(self, *_):
        self.process.terminate()
        self.process.wait()

    def send(self, method, **params):
        os.write(self.commands, json.dumps({"id": 1, "method": method, "params": params, **self.session}).encode() + b"\0")
        while True:
            while b"\0" not in self.unread:
                self.unread += os.read(self.answers, 1 << 16)
            message, _, self.unread = self.unread.partition(b"\0")
            if "id" in (answer := json.loads(message)):
                return answer["result"]

    def run(self, script):
        return self.send("Runtime.evaluate", expression=script, returnByValue=True)["result"].get("value")

    def open(self, path, hours_fast=0):
        self.run(f"window.isOld = true; sessionStorage.ahead = {hours_fast * 3_600_000}")
        self.send("Page.navigate", url=URL + path)
        is_open = "!window.isOld && document.readyState == 'complete' && !!document.querySelector('main button')"
        eventually(lambda: self.run(is_open), f"{path} opens")

    def press(self, label):
        control = f"control({json.dumps(label)})"
        eventually(lambda: self.run(f"!!{control}"), f"{label} shows")
        self.run(f"{control}.click()")

    def sleep(self, seconds):
        self.run(f"ahead += {seconds * 1000}; releaseReplies()")

    def hold_replies(self):
        """No reply reaches the page until the phone has slept."""
        self.run("holdReplies()")

    def says(self, words):
        return words in self.run("document.body.innerText")
