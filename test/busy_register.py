#!/usr/bin/env python3
# Gives the built server years of history, and checks that it still answers quickly.
import http.client, json, os, subprocess, time, uuid

# Each answer should take a few hundredths of a second, so this leaves room for a slow machine.
MOST_SECONDS = 2
OUTINGS = 3_000
EMAIL, PASSWORD = "maren@example.com", "a-long-password"


class Manager:
    def __init__(self):
        self.connection = http.client.HTTPConnection("127.0.0.1", int(os.environ["PORT"]))
        self.cookie = ""
        for _ in range(300):
            try:
                self.connection.connect()
                break
            except ConnectionRefusedError:
                time.sleep(0.1)
        self.call("account/sign_in", email=EMAIL, password=PASSWORD)

    def call(self, path, **arguments):
        headers = {
            "content-type": "application/json",
            "cookie": self.cookie,
            "idempotency-key": str(uuid.uuid4()),
            "origin": os.environ["URL"],
        }
        began = time.monotonic()
        self.connection.request("POST", f"/_calls/{path}", json.dumps(arguments), headers)
        reply = self.connection.getresponse()
        body = reply.read()
        self.seconds = time.monotonic() - began
        assert reply.status < 300, f"{path} got {reply.status}: {body}"
        self.cookie = reply.getheader("set-cookie", self.cookie).split(";")[0]
        return json.loads(body) if body else None

    def quickly(self, path, **arguments):
        answer = self.call(path, **arguments)
        assert self.seconds < MOST_SECONDS, f"{path} {arguments} took {self.seconds:.1f} s"
        return answer

    def register(self, slot):
        return self.call("moves/register", slot=slot, label={"specimen": "Liver", "preparation": ""})


# One grid stays in the microscope while the calibration grid goes out and back thousands of times.
def check(maren):
    slot = {"box": "A", "number": 1}
    maren.call("boxes/add", code="A", kind="cryo_4", lid={"name": "Standards", "location": ""})
    resident, standard = maren.register(None), maren.register(slot)
    for _ in range(OUTINGS):
        card = maren.call("boxes/open", code="A")["contents"][0]
        maren.call("moves/take_out", seen=card["sighting"])
        card = maren.call("moves/grids_out")[-1]
        maren.call("moves/put_back", seen=card["sighting"], slot=slot)

    doubt = maren.quickly("doubts/raise", grid=resident, reason="Odd.")
    [companion] = maren.quickly("evidence/of_doubt", number=doubt, back=0)["companions"]
    assert companion["card"]["number"] == standard and len(companion["spells"]) == OUTINGS + 1


settings = dict(os.environ, ADMIN_EMAIL=EMAIL, ADMIN_PASSWORD=PASSWORD)
with open("server.log", "w") as log:
    server = subprocess.Popen([os.environ["PROGRAM"]], env=settings, stderr=log)
    try:
        check(Manager())
    finally:
        server.terminate()
        server.wait()
