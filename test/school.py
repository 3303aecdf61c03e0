"""What the scripts share: the built server, and calls to it."""
import concurrent.futures
import contextlib
import datetime
import http.client
import json
import os
import subprocess
import threading
import time

REGISTRAR = "a token for the scripts"
PORT = int(os.environ["PORT"])
TITLE = "\U0001f4da" * 200
EVERY_DAY = ["monday", "tuesday", "wednesday", "thursday", "friday", "saturday", "sunday"]


def connect():
    return http.client.HTTPConnection("127.0.0.1", PORT, timeout=150)


connection = connect()


def call(token, method, path, body=None, status=None, connection=connection):
    headers = {"authorization": f"Bearer {token}", "content-type": "application/json"}
    connection.request(method, path, None if body is None else json.dumps(body), headers)
    response = connection.getresponse()
    text = response.read()
    assert response.status == status if status else response.status < 300, (path, response.status, text[:300])
    return json.loads(text) if text else None


def timed(what, *request):
    start = time.monotonic()
    reply = call(*request)
    print(f"{what}: {time.monotonic() - start:.2f} s", flush=True)
    return reply


def wait_until_up():
    for _ in range(600):
        try:
            return call(REGISTRAR, "GET", "/terms")
        except ConnectionError:
            connection.close()
            time.sleep(0.1)
    raise TimeoutError("the server didn't start")


def add_term(start):
    days = [str(start + datetime.timedelta(n)) for n in range(731)]
    term = call(REGISTRAR, "POST", "/terms", {"name": TITLE, "starts_on": days[0], "ends_on": days[-1]})
    return term["id"], days


def add_teacher(name):
    account = call(REGISTRAR, "POST", "/accounts", {"name": name, "role": "teacher"})["id"]
    return call(REGISTRAR, "POST", f"/accounts/{account}/token")["token"]


@contextlib.contextmanager
def colleague_at_work(term, days):
    """Meanwhile another teacher keeps moving a deadline of their own, and is never refused."""
    bo = add_teacher("Bo")
    course = call(bo, "POST", "/courses", {"title": "Art", "term_id": term, "meets_on": EVERY_DAY})["id"]
    essay = call(bo, "POST", f"/courses/{course}/assignments", {"title": "Essay"})["id"]
    done = threading.Event()

    def work():
        own, edits = connect(), 0
        while not done.wait(0.1):
            edits += 1
            call(bo, "PATCH", f"/courses/{course}/assignments/{essay}", {"due_on": days[edits % len(days)]}, connection=own)

    with concurrent.futures.ThreadPoolExecutor() as pool:
        working = pool.submit(work)
        try:
            yield
        finally:
            done.set()
        working.result()


@contextlib.contextmanager
def running_server():
    with open("server.log", "w") as log:
        server = subprocess.Popen([os.environ["PROGRAM"]], env={**os.environ, "REGISTRAR_TOKEN": REGISTRAR}, stderr=log)
        try:
            wait_until_up()
            yield
        finally:
            server.terminate()
            server.wait()
