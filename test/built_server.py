# For the scripts in this folder: starts the built server, and calls it as a manager.
import contextlib, http.client, json, os, subprocess, time, uuid

# Each answer should take a few hundredths of a second, so this leaves room for a slow machine.
MOST_SECONDS = 2
PASSWORD = "a-long-password"


class Manager:
    def __init__(self, email):
        self.connection = http.client.HTTPConnection("127.0.0.1", int(os.environ["PORT"]))
        self.cookie = ""
        for _ in range(300):
            try:
                self.connection.connect()
                break
            except ConnectionRefusedError:
                time.sleep(0.1)
        self.call("account/sign_in", email=email, password=PASSWORD)

    def call(self, path, **arguments):
        headers = {
            "content-type": "application/json",
            "cookie": self.cookie,
            "idempotency-key": str(uuid.uuid4()),
            "origin": os.environ["URL"],
        }
        began = time.monotonic()
        self.connection.request("POST", f"/_calls/{path}", json.dumps(arguments), headers)
        reply = self.connection.getresponse()
        body = reply.read()
        self.seconds, self.bytes = time.monotonic() - began, len(body)
        assert reply.status < 300, f"{path} got {reply.status}: {body}"
        self.cookie = reply.getheader("set-cookie", self.cookie).split(";")[0]
        return json.loads(body) if body else None

    def quickly(self, path, **arguments):
        answer = self.call(path, **arguments)
        assert self.seconds < MOST_SECONDS, f"{path} {arguments} took {self.seconds:.1f} s"
        return answer

    def register(self, slot):
        return self.call("moves/register", slot=slot, label={"specimen": "Liver", "preparation": ""})


# A new address adds another manager to the register that's in the folder.
@contextlib.contextmanager
def served(folder, name="W" * 100, email="maren@example.com"):
    settings = dict(os.environ, DATA=folder, ADMIN_EMAIL=email, ADMIN_PASSWORD=PASSWORD)
    settings["ADMIN_NAME"] = name
    with open(f"{folder}.log", "w") as log:
        server = subprocess.Popen([os.environ["PROGRAM"]], env=settings, stderr=log)
        try:
            yield Manager(email)
        finally:
            server.terminate()
            server.wait()
