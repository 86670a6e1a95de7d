#!/usr/bin/env python3
"""In a window of one size no control moves, whatever the heading says, and all the news is whole.

A page test can't wait for day 100 or a toll of 1,000, so this writes them into the built page.
"""
import functools
import http.server
import json
import os
import re
import subprocess
import sys
import tempfile
import threading

with open("site/src/page_tests/windows.json") as listing:
    WINDOWS = [(w, h) for one in json.load(listing) for w in one["widths"] for h in one["heights"]]

CLOCKS = [f"Day {day}, 20:00" for day in [1, 10, 100, 1000]]

# These make Chromium's media queries describe each device.
DEVICES = {
    "mouse": "primaryPointerType=4,availablePointerTypes=4,primaryHoverType=2,availableHoverTypes=2",
    "touch": "primaryPointerType=2,availablePointerTypes=2,primaryHoverType=1,availableHoverTypes=1",
}

PROBE = """<!doctype html>
<iframe src="/" style="border: 0"></iframe><pre></pre>
<script>
const [windows, clocks, lines] = %s, frame = document.querySelector("iframe");
const find = selector => frame.contentDocument.querySelector(selector);
const box = selector => find(selector).getBoundingClientRect();
const places = () => JSON.stringify(
  [find(".heading"), ...find(".controls").querySelectorAll("button, input")]
    .map(one => one.getBoundingClientRect()));

function faultIn(width, height) {
  [frame.width, frame.height] = [width, height];
  const first = places();
  for (const clock of clocks) for (const line of lines) {
    [find(".clock").textContent, find(".news").textContent] = [clock, line];
    const [news, heading, controls] = [box(".news"), box(".heading"), box(".controls")];
    const isWhole = news.left >= box(".clock").right && news.right <= width
      && news.bottom <= heading.bottom + 0.1 && find(".news").scrollWidth <= news.width + 1
      && (news.right <= controls.left || news.bottom <= controls.top);
    if (places() != first) return [`${width} by ${height}: the heading or a control moved for ${clock} ${line}`];
    if (!isWhole) return [`${width} by ${height}: the news isn't whole for ${clock} ${line}`];
  }
  return [];
}

const waiting = setInterval(() => {
  if (!find(".controls")) return;
  clearInterval(waiting);
  const device = matchMedia("(pointer: coarse)").matches ? "touch" : "mouse";
  const faults = windows.flatMap(size => faultIn(...size));
  document.querySelector("pre").textContent = JSON.stringify({ device, faults });
}, 50);
</script>"""


def lines_of_news():
    """Every sentence in the heading's source, so that a new one is tried too."""
    with open("site/src/panels/heading.stet") as source:
        sentences = re.findall(r'"([A-Z][^"\n]*\.)"', source.read())
    assert len(sentences) >= 9, sentences
    return sorted({re.sub(r"\{.*\}", toll, one) for one in sentences for toll in ["0", "1,000"]})


class Handler(http.server.SimpleHTTPRequestHandler):
    def do_GET(self):
        if self.path != "/probe":
            return super().do_GET()
        self.send_response(200)
        self.send_header("Content-Type", "text/html; charset=utf-8")
        self.end_headers()
        self.wfile.write((PROBE % json.dumps([WINDOWS, CLOCKS, lines_of_news()])).encode())

    def log_message(self, *_):
        pass


def faults_with(device, port):
    chromium = os.environ.get("CHROME_PATH") or os.environ.get("CHROME") or "chromium"
    with tempfile.TemporaryDirectory(ignore_cleanup_errors=True) as profile:
        # With no GPU the stream stands still, so the page doesn't write over the heading.
        page = subprocess.run(
            [chromium, "--headless", "--no-sandbox", "--disable-gpu", f"--user-data-dir={profile}",
             f"--blink-settings={DEVICES[device]}", "--virtual-time-budget=20000", "--dump-dom",
             f"http://127.0.0.1:{port}/probe"],
            capture_output=True, text=True, timeout=240, check=True).stdout
    report = json.loads(re.search(r"<pre>(.*?)</pre>", page).group(1))
    assert report["device"] == device
    return [f"{device}, {fault}" for fault in report["faults"]]


handler = functools.partial(Handler, directory=os.environ["SITE"])
server = http.server.ThreadingHTTPServer(("127.0.0.1", 0), handler)
threading.Thread(target=server.serve_forever, daemon=True).start()
faults = [fault for device in DEVICES for fault in faults_with(device, server.server_port)]
if faults:
    sys.exit("\n".join(faults + [f"{len(faults)} of {len(WINDOWS) * len(DEVICES)} windows failed."]))
