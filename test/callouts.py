#!/usr/bin/env python3
# Fills every kind of box with generated names, and asks Chromium how each callout is drawn. It has
# to be inside the frame, and show all of its text, or its start and then "…". A scene can't check
# that, since it can't see where the browser cuts a line off.
import contextlib, json, os, random, shutil, subprocess, sys, time
from built_server import served

KINDS = {"tray_24": 24, "tray_12": 12, "cryo_4": 4}
ALPHABETS = ["W", "il.", "MOUSE LIVER-14", "mouse liver", "腎臓", "כבד ", "﷽", "🐭🧫", "e\u0301\n\u2028"]

# Returns what's wrong with a slot's callout, given its specimen's name.
FAULTS = """(slot, name) => {
  const part = document.querySelector(`[data-slot="${slot}"]`).parentNode
  const frame = document.querySelector(".drawing").getBoundingClientRect()
  const holds = (outer, inner) => outer.left - 1 <= inner.left && inner.right <= outer.right + 1
  const faults = []
  const shown = part.querySelector(".specimen").textContent
  if (shown != name && !(shown.endsWith("…") && name.startsWith(shown.slice(0, -1)))) {
    faults.push("isn't the name")
  }

  for (const line of part.querySelectorAll(".specimen, .particulars")) {
    const [box, style, text] = [line.getBoundingClientRect(), getComputedStyle(line), new Range()]
    text.selectNodeContents(line)
    const whole = text.getBoundingClientRect()
    const hasEllipsis = style.textOverflow == "ellipsis" && style.overflowX == "hidden"
    if (!holds(frame, box)) faults.push("leaves the frame")
    if (whole.height > 1.5 * box.height) faults.push("has a second line")
    if (!holds(box, whole) && !hasEllipsis) faults.push("is cut off silently")

    const start = document.createNodeIterator(line, NodeFilter.SHOW_TEXT).nextNode()
    text.setStart(start, 0)
    text.setEnd(start, [...start.data][0].length)
    if (!holds(box, text.getBoundingClientRect())) faults.push("has lost its start")
    if (line.textContent == "Liver" && !holds(box, whole)) faults.push("is cut short")
  }

  return faults
}"""


# A tab, driven by Chromium's DevTools protocol.
class Tab:
    def __init__(self, chromium):
        self.chromium, self.count, self.session = chromium, 0, {}
        target = self.ask("Target.createTarget", url="about:blank")
        self.session = self.ask("Target.attachToTarget", **target, flatten=True)

    def ask(self, method, **params):
        self.count += 1
        request = dict(self.session, id=self.count, method=method, params=params)
        self.chromium.stdin.write(json.dumps(request).encode() + b"\0")
        self.chromium.stdin.flush()
        while True:
            text = b""
            while (byte := self.chromium.stdout.read(1)) != b"\0":
                assert byte, "Chromium has stopped"
                text += byte
            if (reply := json.loads(text)).get("id") == self.count:
                return reply.get("result", {})

    def evaluate(self, expression):
        answer = self.ask("Runtime.evaluate", expression=expression, returnByValue=True)
        return answer.get("result", {}).get("value")

    def show_box(self, code):
        self.ask("Page.navigate", url=f"{os.environ['URL']}/?box={code}")
        is_drawn = f"""document.readyState == "complete"
          && !!document.querySelector('[aria-label="Diagram of box {code}"]')"""
        deadline = time.monotonic() + 60
        while not self.evaluate(is_drawn):
            assert time.monotonic() < deadline, f"box {code} wasn't drawn"
            time.sleep(0.05)


@contextlib.contextmanager
def signed_in_tab(program, cookie):
    flags = ["--headless", "--remote-debugging-pipe", f"--user-data-dir={os.getcwd()}/profile"]
    flags += ["--no-sandbox"] if os.geteuid() == 0 else []
    command = ["sh", "-c", 'exec "$@" 3<&0 4>&1 >chromium.log 2>&1', "sh", program, *flags]

    # Chromium quits when its pipe is closed.
    with subprocess.Popen(command, stdin=subprocess.PIPE, stdout=subprocess.PIPE) as chromium:
        tab = Tab(chromium)
        name, value = cookie.split("=", 1)
        tab.ask("Network.setCookie", name=name, value=value, url=os.environ["URL"])
        yield tab


# Returns each box's names, by slot. Half of the grids are then out, and many are marked.
def fill(holder):
    rng, boxes = random.Random(1), {}
    for code, kind in zip("ABCDEF", 2 * list(KINDS)):
        holder.call("boxes/add", code=code, kind=kind, lid={"name": "Box", "location": ""})
        boxes[code] = {}
        for number in range(1, KINDS[kind] + 1):
            letters = rng.choice(ALPHABETS)
            name = letters[0] + "".join(rng.choices(letters, k=rng.choice([8, 20, 31, 79])))
            boxes[code][number] = name = "Liver" if number == 2 else name
            label = {"specimen": name, "preparation": ""}
            holder.call("moves/register", slot={"box": code, "number": number}, label=label)

    for card in holder.call("grids/list"):
        if rng.random() < 0.5:
            holder.call("moves/take_out", seen=card["sighting"])
        if rng.random() < 0.1:
            holder.call("doubts/raise", grid=card["number"], reason="Odd.")
    return boxes


program = os.environ.get("CHROME_PATH") or shutil.which("chromium")
if not program:
    with open(os.environ["SKIP_FILE"], "w") as reason:
        reason.write("Chromium isn't installed")
    sys.exit()

with served("plates", name="﷽" * 100, email="holder@example.com") as holder:
    boxes = fill(holder)

faults = []
with served("plates") as maren, signed_in_tab(program, maren.cookie) as tab:
    for width in [1_280, 1_920]:
        size = dict(width=width, height=1_000, deviceScaleFactor=1, mobile=False)
        tab.ask("Emulation.setDeviceMetricsOverride", **size)
        for code, names in boxes.items():
            tab.show_box(code)
            for number, name in names.items():
                found = tab.evaluate(f"({FAULTS})({number}, {json.dumps(name)})")
                faults += [f"at {width} pixels, {code}{number} {fault}" for fault in found]

assert not faults, f"{len(faults)} faults: {faults[:10]}"
