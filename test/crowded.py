#!/usr/bin/env python3
# Has breeders fill the built server with the largest applications that it accepts, and checks that
# a registrar can still work. Only the built server is fast enough to reach a request's memory limit.
import http.client, json, os, re, subprocess, tempfile, time, uuid
from concurrent.futures import ThreadPoolExecutor

PASSWORD = "a long password"
MARKERS = ["bm1824", "bm2113", "eth10", "eth225", "inra23", "tgla227"]


class Client:
    def __init__(self):
        self.connection = http.client.HTTPConnection("127.0.0.1", os.environ["PORT"], timeout=60)
        self.cookie = ""

    def call(self, export, **arguments):
        body = json.dumps(arguments, ensure_ascii=False).encode()
        self.connection.request("POST", f"/_calls/{export}", body, {
            "content-type": "application/json",
            "cookie": self.cookie,
            "idempotency-key": str(uuid.uuid4()),
        })
        reply = self.connection.getresponse()
        text = reply.read().decode()
        assert reply.status < 300, f"{export} got {reply.status}: {text}"
        if cookies := reply.headers.get_all("set-cookie"):
            self.cookie = "; ".join(cookie.split(";")[0] for cookie in cookies)
        return json.loads(text or "null")


def wait_for(pattern, log):
    for _ in range(3000):
        with open(log) as lines:
            if found := re.search(pattern, lines.read()):
                return found
        time.sleep(0.01)
    raise TimeoutError(f"the server never logged {pattern}")


def joined(name, log):
    breeder, email = Client(), f"{name}@example.com"
    breeder.call("account/join", name=name, email=email, password=PASSWORD)
    code = wait_for(rf'to "{email}"[\s\S]*?mail: +(\S+)', log)[1]
    breeder.call("account/join", name=name, email=email, password=PASSWORD, code=code)
    return breeder


def animal(tag, sex, born):
    text = "𝐖" * 60  # Each of these letters takes four bytes.
    profile = {marker: dict(first=1, second=2) for marker in MARKERS}
    return dict(
        name=text, tag=tag, sex=sex, born=born, estancia=text, lab_report=text, profile=profile
    )


def apply_often(breeder):
    for serial in range(200):
        calf = dict(particulars=animal(f"{serial}", "cow", "2020-01-01"), sire=1, dam=2)
        breeder.call("applications/apply", calf=dict(calf, note="🐄" * 1000))


def desk(registrar, tray, search="", sort=""):
    query = dict(search=search, filter="", sort=sort, page=1, page_size=25)
    return registrar.call("desk/list", chosen=tray, query=query)["page"]


def check(log):
    wait_for("listening", log)
    registrar = Client()
    registrar.call("account/sign_in", email="admin@example.com", password=PASSWORD)
    for sex in ["bull", "cow"]:
        founder = dict(particulars=animal(sex, sex, "2015-01-01"), share="1")
        registrar.call("founders/enter", founder=founder)

    breeders = [joined(f"breeder{serial:03}", log) for serial in range(160)]
    with ThreadPoolExecutor(8) as pool:
        list(pool.map(apply_often, breeders))

    totals = dict(everything=32_000, waiting=32_000, refused=0, admitted=0, withdrawn=0)
    for tray, total in totals.items():
        for sort in ["", "name", "-breeder", "passes", "-updated"]:
            assert desk(registrar, tray, sort=sort)["total"] == total
            assert desk(registrar, tray, "breeder007", sort)["total"] == min(total, 200)

    oldest = registrar.call("case_files/get", id=registrar.call("desk/next_to_decide"))
    assert registrar.call("decisions/admit", seen=oldest["evidence"], reason="In order.") == 3


with tempfile.TemporaryDirectory() as folder, open(f"{folder}/log", "w") as output:
    settings = dict(
        DATA=f"{folder}/data", SMTP="log", ADMIN_EMAIL="admin@example.com", ADMIN_PASSWORD=PASSWORD
    )
    server = subprocess.Popen(
        os.environ["PROGRAM"], env=os.environ | settings, stdout=output, stderr=output
    )
    try:
        check(output.name)
    finally:
        server.terminate()
        server.wait()
