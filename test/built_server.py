# What the scripts share to start the built server and call it.
import contextlib, http.client, json, os, pathlib, re, socket, subprocess, time, uuid
from fractions import Fraction

PASSWORD = "a long password"
MARKERS = ["bm1824", "bm2113", "eth10", "eth225", "inra23", "tgla227"]


class Refusal(Exception):
    pass


class Client:
    def __init__(self, cookie=""):
        self.connection = http.client.HTTPConnection("127.0.0.1", os.environ["PORT"], timeout=60)
        self.cookie = cookie

    def call(self, export, **arguments):
        body = json.dumps(arguments, ensure_ascii=False).encode()
        self.connection.request("POST", f"/_calls/{export}", body, {
            "content-type": "application/json",
            "cookie": self.cookie,
            "idempotency-key": str(uuid.uuid4()),
        })
        reply = self.connection.getresponse()
        text = reply.read().decode()
        if reply.status >= 300:
            raise Refusal(f"{export} got {reply.status}: {text}")
        if cookies := reply.headers.get_all("set-cookie"):
            self.cookie = "; ".join(cookie.split(";")[0] for cookie in cookies)
        return json.loads(text or "null")


def wait_for(pattern, log):
    for _ in range(3000):
        with open(log) as lines:
            if found := re.search(pattern, lines.read()):
                return found
        time.sleep(0.01)
    raise TimeoutError(f"the server never logged {pattern}")


def signed_up(name, log):
    breeder, email = Client(), f"{name}@example.com"
    breeder.call("account/join", name=name, email=email, password=PASSWORD)
    # The log may be read when only part of the code's line has been written.
    code = wait_for(rf'to "{email}"[\s\S]*?mail: +(\S+)\n', log)[1]
    breeder.call("account/join", name=name, email=email, password=PASSWORD, code=code)
    return breeder


def invited(name, inviter, log, role="breeder"):
    email = f"{name}@example.com"
    inviter.call("people/invite", pending=[], name=name, email=email, role=role)
    code = wait_for(rf'to "{email}"[\s\S]*?/reset#(\w+)"\n', log)[1]
    Client().call("reset/set_password", code=code, password=PASSWORD)
    return signed_in(name)


# This goes by the setting, so that a server which wrongly refuses to let someone join is noticed.
def joined(name, registrar, log):
    setting = pathlib.Path(__file__).resolve().parent.parent / "share/joining.stet"
    anyone_may_join = re.search(r"anyone_may_join *= *(true|false)", setting.read_text())[1]
    return signed_up(name, log) if anyone_may_join == "true" else invited(name, registrar, log)


def animal(tag, sex, born):
    text = "𝐖" * 60  # Each of these letters takes four bytes.
    profile = {marker: dict(first=1, second=2) for marker in MARKERS}
    return dict(
        name=text, tag=tag, sex=sex, born=born, estancia=text, lab_report=text, profile=profile
    )


def signed_in(name):
    client = Client()
    client.call("account/sign_in", email=f"{name}@example.com", password=PASSWORD)
    return client


def admin():
    return signed_in("admin")


def enter(registrar, particulars, share):
    founder = dict(particulars=particulars, share=str(share))
    return registrar.call("founders/enter", founder=founder)


def apply(breeder, particulars, sire, dam, note=""):
    calf = dict(particulars=particulars, sire=sire, dam=dam, note=note)
    return breeder.call("applications/apply", calf=calf)


def admit(registrar, id):
    evidence = registrar.call("case_files/get", id=id)["evidence"]
    return registrar.call("decisions/admit", seen=evidence, reason="The report is in order.")


def fraction(share):
    return Fraction(int(share["numerator"]), int(share["denominator"]))


# stet gives the scripts in test/ a program and a port. Those in slow/ call this instead.
def use(program):
    with socket.create_server(("127.0.0.1", 0)) as free:
        os.environ.update(PROGRAM=str(program), PORT=str(free.getsockname()[1]))


# Gives the server's process, and the path of a new log that has its mail too.
@contextlib.contextmanager
def running(folder):
    settings = dict(
        DATA=f"{folder}/data", SMTP="log", ADMIN_EMAIL="admin@example.com", ADMIN_PASSWORD=PASSWORD
    )
    with open(f"{folder}/log", "w") as output:
        server = subprocess.Popen(
            os.environ["PROGRAM"], env=os.environ | settings, stdout=output, stderr=output
        )
        try:
            wait_for("listening", output.name)
            yield server, output.name
        finally:
            server.terminate()
            server.wait()
