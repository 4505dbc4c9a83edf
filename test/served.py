"""Runs the built server for the scripts beside this file, and calls it as its admin."""
import contextlib
import http.cookiejar
import json
import os
import pathlib
import re
import subprocess
import time
import urllib.error
import urllib.request
import uuid

URL = os.environ["URL"]
ADMIN = {"email": "admin@example.com", "password": "a-long-test-password"}
SOURCE = pathlib.Path(__file__).resolve().parent.parent / "src"

browser = urllib.request.build_opener(
    urllib.request.ProxyHandler({}), urllib.request.HTTPCookieProcessor(http.cookiejar.CookieJar())
)


def exports(kind):
    """Names each "query" or "mutation" in the source, as `call` takes it."""
    return {
        f"{file.stem}/{name}"
        for file in SOURCE.glob("*.stet")
        for name in re.findall(rf"^export {kind} (\w+)", file.read_text(), re.MULTILINE)
    }


def call(export, **arguments):
    headers = {"Content-Type": "application/json", "Idempotency-Key": str(uuid.uuid4()), "Origin": URL}
    body = json.dumps(arguments, ensure_ascii=False).encode()
    request = urllib.request.Request(f"{URL}/_calls/{export}", body, headers)
    try:
        return json.loads(browser.open(request, timeout=30).read() or "null")
    except urllib.error.HTTPError as refusal:
        raise SystemExit(f"{export} got {refusal.code}: {refusal.read().decode()}")


def named(line):
    return {"ingredient_id": line["ingredient_id"], "name": line["label"]["name"]}


def confirm_sheet(rows, amount):
    """Says that she has this much of every row's ingredient."""
    seen = [named(row) | {"recent_need": row["recent_need"]} for row in rows]
    call("sheet/confirm", seen=seen, amounts={row["ingredient_id"]: amount for row in rows})


def wait_for_server():
    for _ in range(200):
        try:
            return browser.open(f"{URL}/healthz", timeout=5)
        except OSError:
            time.sleep(0.1)
    raise SystemExit("the server didn't start")


@contextlib.contextmanager
def signed_in_server():
    settings = {"ADMIN_EMAIL": ADMIN["email"], "ADMIN_PASSWORD": ADMIN["password"]}
    server = subprocess.Popen([os.environ["PROGRAM"]], env=os.environ | settings)
    try:
        wait_for_server()
        call("account/sign_in", **ADMIN)
        yield
    finally:
        server.terminate()
        server.wait()
