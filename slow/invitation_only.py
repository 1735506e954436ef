#!/usr/bin/env python3
# Follows README.md's steps for a book that's by invitation only, in a copy of the project. It runs
# every proof and test there, and then starts the release on a book that a breeder had joined.
import os, pathlib, shutil, subprocess, sys, tempfile, urllib.request

PROJECT = pathlib.Path(__file__).resolve().parent.parent
sys.path.insert(0, f"{PROJECT}/test")

from built_server import (
    Client, Refusal, admin, animal, apply, enter, invited, running, signed_in, signed_up, use,
)


def copy_project(copy):
    for name in subprocess.check_output(["git", "ls-files"], cwd=PROJECT, text=True).splitlines():
        (copy / name).parent.mkdir(parents=True, exist_ok=True)
        shutil.copy(PROJECT / name, copy / name)


def set_joining(copy, was, now):
    setting = copy / "share/joining.stet"
    setting.write_text(setting.read_text().replace(f"_join = {was}", f"_join = {now}"))


def offers_to_join():
    page = urllib.request.urlopen(f"http://127.0.0.1:{os.environ['PORT']}/").read().decode()
    assert "Forgot your password?" in page
    return "Create an account" in page


def check_closed(log):
    assert not offers_to_join()
    for code in [None, "123456"]:
        try:
            Client().call(
                "account/join", name="eve", email="eve@example.com", password="a password", code=code
            )
            raise AssertionError("a stranger could ask to join")
        except Refusal as refusal:
            assert "got 403" in str(refusal) and "You need an invitation" in str(refusal)

    assert signed_in("ana").call("account/me")["role"] == "breeder"
    registrar = invited("rita", admin(), log, "registrar")
    for sex in ["bull", "cow"]:
        enter(registrar, animal(sex, sex, "2015-01-01"), share=1)

    bo = invited("bo", registrar, log)
    id = apply(bo, animal("LM 251", "bull", "2023-09-20"), sire=1, dam=2)
    assert registrar.call("case_files/get", id=id)["breeder"] == "bo"
    assert len(registrar.call("people/list")) == 4


with tempfile.TemporaryDirectory() as folder:
    copy = pathlib.Path(folder, "project")
    copy_project(copy)

    def stet(*arguments):
        subprocess.run(["stet", *arguments], cwd=copy, check=True)

    set_joining(copy, "false", "true")
    stet("build")
    use(copy / "tmp/main")
    with running(folder) as (_, log):
        assert offers_to_join()
        signed_up("ana", log)

    set_joining(copy, "true", "false")
    stet("release", "--verify", "--target", "x86_64-linux-gnu")
    use(copy / "out/main")
    with running(folder) as (_, log):
        check_closed(log)

    stet("prove", "--thorough")
    stet("test", "--thorough", "--scripts")
