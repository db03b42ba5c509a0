#!/usr/bin/env python3
"""Looks at the built page in a high-contrast theme, which a page test has no way to turn on."""
import base64, contextlib, functools, http.server, json, os, shutil, subprocess
import sys, tempfile, threading, time


class Site(http.server.SimpleHTTPRequestHandler):
    def log_message(self, *_):
        pass


class Page:
    """One tab of Chromium, driven through its debugging pipe."""

    def __init__(self, chromium):
        self.chromium, self.unread, self.calls, self.session = chromium, b"", 0, {}
        target = self.call("Target.createTarget", url="about:blank")
        self.session = self.call("Target.attachToTarget", flatten=True, **target)
        self.call("Emulation.setDeviceMetricsOverride",
                  width=1280, height=800, deviceScaleFactor=1, mobile=False)

    def call(self, method, **params):
        self.calls += 1
        request = {"id": self.calls, "method": method, "params": params, **self.session}
        self.chromium.stdin.write(json.dumps(request).encode() + b"\0")
        self.chromium.stdin.flush()
        while True:
            while b"\0" not in self.unread:
                self.unread += self.chromium.stdout.read1(1 << 20) or sys.exit("Chromium stopped")
            message, self.unread = self.unread.split(b"\0", 1)
            reply = json.loads(message)
            if reply.get("id") == self.calls:
                return reply["result"] if "result" in reply else sys.exit(str(reply))

    def run(self, function, *arguments):
        reply = self.call("Runtime.evaluate", awaitPromise=True, returnByValue=True,
                          expression=f"({function})(...{json.dumps(arguments)})")
        assert "exceptionDetails" not in reply, reply
        return reply["result"].get("value")

    def wait_for(self, function):
        while not self.run(function):
            time.sleep(0.02)

    def click(self, name):
        self.run("""name => [...document.querySelectorAll("button")]
          .find(it => (it.ariaLabel ?? it.textContent) == name).click()""", name)

    def pause_for_bar(self, gauge):
        """Lets the toy run until this gauge's bar is long enough to look at."""
        self.run("""async gauge => {
          const bar = document.querySelector(`#${gauge} .bar`);
          while (parseFloat(bar.style.width) < 5) await new Promise(requestAnimationFrame);
          document.querySelector("[aria-label=Pause]").click();
        }""", gauge)

    def set_theme(self, scheme, is_forced):
        features = {"prefers-color-scheme": scheme, "prefers-reduced-motion": "reduce",
                    "forced-colors": "active" if is_forced else "none"}
        self.call("Emulation.setEmulatedMedia",
                  features=[{"name": name, "value": value} for name, value in features.items()])

    def pixels(self, selector):
        """The colors in and just around an element, as they are on the screen."""
        clip = self.run("""selector => {
          const element = document.querySelector(selector);
          element.scrollIntoView({ block: "nearest" });
          const { x, y, width, height } = element.getBoundingClientRect();
          return { x: x - 2, y: y - 2, width: width + 4, height: height + 4, scale: 1 };
        }""", selector)
        values = base64.b64decode(self.run("""async png => {
          const file = new Blob([Uint8Array.from(atob(png), it => it.charCodeAt(0))]);
          const image = await createImageBitmap(file);
          const pen = new OffscreenCanvas(image.width, image.height).getContext("2d");
          pen.drawImage(image, 0, 0);
          const bytes = pen.getImageData(0, 0, image.width, image.height).data;
          return btoa(Array.from(bytes, it => String.fromCharCode(it)).join(""));
        }""", self.call("Page.captureScreenshot", clip=clip)["data"]))
        return [values[at:at + 3] for at in range(0, len(values), 4)]

    def shows(self, selector):
        """Whether hiding a part would change a few pixels, by the 3 to 1 that WCAG asks for."""
        element = selector.split("::")[0]
        shown = self.pixels(element)
        self.run("""selector => {
          const sheet = new CSSStyleSheet();
          sheet.replaceSync(`${selector} { visibility: hidden }
            ${selector} * { visibility: visible }`);
          document.adoptedStyleSheets = [sheet];
        }""", selector)
        hidden = self.pixels(element)
        self.run("() => { document.adoptedStyleSheets = [] }")
        return sum(contrast(one, other) >= 3 for one, other in zip(shown, hidden)) >= 16


@functools.cache
def contrast(one, other):
    def luminance(color):
        red, green, blue = ((value / 255) ** 2.2 for value in color)
        return 0.2126 * red + 0.7152 * green + 0.0722 * blue

    dark, light = sorted([luminance(one), luminance(other)])
    return (light + 0.05) / (dark + 0.05)


@contextlib.contextmanager
def served_page():
    site = functools.partial(Site, directory=os.environ["SITE"])
    server = http.server.ThreadingHTTPServer(("127.0.0.1", 0), site)
    threading.Thread(target=server.serve_forever, daemon=True).start()
    program = os.environ.get("CHROME") or os.environ.get("CHROME_PATH") or shutil.which("chromium")
    with tempfile.TemporaryDirectory(ignore_cleanup_errors=True) as profile:
        flags = ["--headless", "--remote-debugging-pipe", f"--user-data-dir={profile}"]
        if os.environ.get("STET_NO_BROWSER_SANDBOX"):
            flags.append("--no-sandbox")

        # Chromium reads its orders from descriptor 3, and answers on 4.
        chromium = subprocess.Popen(
            ["sh", "-c", 'exec "$@" 3<&0 4>&1 >/dev/null 2>&1', "sh", program, *flags],
            stdin=subprocess.PIPE, stdout=subprocess.PIPE)
        deadline = threading.Timer(240, chromium.kill)
        deadline.start()
        try:
            yield Page(chromium), f"http://127.0.0.1:{server.server_port}/"
        finally:
            chromium.terminate()
            chromium.wait()
            deadline.cancel()


def faults_in(page, address, scheme):
    page.set_theme(scheme, is_forced=True)
    page.call("Page.navigate", url=address + "?" + scheme)
    page.wait_for(f"() => location.search == '?{scheme}' && !!document.querySelector('#stage')")

    for button in ["3 baffles", "Ghost", "Poke left"]:
        page.click(button)
    for gauge in ["swivel", "sway", "thrust", "calm"]:
        page.pause_for_bar(gauge)
        for part in ["track", "bar"] if gauge == "calm" else ["track", "bar", "mark"]:
            if not page.shows(f"#{gauge} .{part}"):
                yield f"the {part} of {gauge} doesn't show"
        page.click("Pause")

    page.click("Pause")
    yield from faults_in_key(page)
    yield from faults_in_shapes(page, scheme, "main", at_least=16)

    page.click("How it works")
    page.wait_for("() => !!document.querySelector('.times')")
    yield from faults_in_shapes(page, scheme, "dialog", at_least=4)


def faults_in_shapes(page, scheme, within, at_least):
    """Whatever the usual look draws with no words, as a patch of color or a line, still shows."""
    page.set_theme(scheme, is_forced=False)
    shapes = page.run("""within => {
      const place = it => [...it.parentElement.children].indexOf(it) + 1;
      const path = it =>
        it == document.body ? "body" : `${path(it.parentElement)} > :nth-child(${place(it)})`;
      const is_filled = style => style.backgroundColor != "rgba(0, 0, 0, 0)";
      return [...document.querySelectorAll(`${within} *`)].flatMap(it => {
        // A bar whose reading is nearly zero has nothing to show.
        if (!it.checkVisibility() || parseFloat(it.style.width) < 5) return [];
        const name = `${it.localName}.${it.classList[0] ?? ""}`;
        const is_shape =
          it.matches("line, polyline") || !it.textContent && is_filled(getComputedStyle(it));
        const extras = ["::before", "::after"].filter(part => {
          const style = getComputedStyle(it, part);
          return style.content == '""' && is_filled(style);
        });
        return [...is_shape ? [""] : [], ...extras].map(part => [name + part, path(it) + part]);
      });
    }""", within)
    page.set_theme(scheme, is_forced=True)
    assert len(shapes) >= at_least, shapes
    yield from (f"{name} in {within} doesn't show" for name, path in shapes if not page.shows(path))


def faults_in_key(page):
    """Each line has the color and the pattern of its sample in the key, and of no other."""
    looks = page.run("""() => [...document.querySelectorAll("polyline")].map(line => {
      const name = [...line.classList].find(it => document.querySelector(`figcaption .${it}`));
      const sample = getComputedStyle(document.querySelector(`figcaption .${name}`), "::before");
      const { stroke, strokeDasharray } = getComputedStyle(line);
      const dash = parseFloat(strokeDasharray);
      const pattern = strokeDasharray == "none" ? "solid" : dash > 2 ? "dashed" : "dotted";
      return [name, `${stroke} ${pattern}`, `${sample.borderTopColor} ${sample.borderTopStyle}`];
    })""")
    yield from (f"the line of {name} is {line}, and its sample is {sample}"
                for name, line, sample in looks if line != sample)

    # A theme may give two of its colors the same value, so the patterns have to differ.
    if len({line.split()[-1] for _, line, _ in looks}) != 3:
        yield "the chart hasn't three patterns"


with served_page() as (page, address):
    faults = [f"{scheme}: {fault}"
              for scheme in ["dark", "light"] for fault in faults_in(page, address, scheme)]
sys.exit("\n".join(faults) or None)
