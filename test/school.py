"""What the scripts share: the built server, and calls to it."""
import concurrent.futures
import contextlib
import datetime
import http.client
import json
import os
import shutil
import subprocess
import sys
import threading
import time

REGISTRAR = "a token for the scripts"
PORT = int(os.environ["PORT"])
TITLE = "\U0001f4da" * 200
EVERY_DAY = ["monday", "tuesday", "wednesday", "thursday", "friday", "saturday", "sunday"]


def connect():
    return http.client.HTTPConnection("127.0.0.1", PORT, timeout=150)


connection = connect()


def call(token, method, path, body=None, status=None, connection=connection):
    headers = {"authorization": f"Bearer {token}", "content-type": "application/json"}
    connection.request(method, path, None if body is None else json.dumps(body), headers)
    response = connection.getresponse()
    text = response.read()
    assert response.status == status if status else response.status < 300, (path, response.status, text[:300])
    return json.loads(text) if text else None


def call_and_time(*request, **options):
    """Returns the reply, and the seconds that it took."""
    start = time.monotonic()
    reply = call(*request, **options)
    return reply, time.monotonic() - start


def timed(what, *request):
    reply, seconds = call_and_time(*request)
    print(f"{what}: {seconds:.2f} s", flush=True)
    return reply


def wait_until_up():
    for _ in range(600):
        try:
            return call(REGISTRAR, "GET", "/terms")
        except ConnectionError:
            connection.close()
            time.sleep(0.1)
    raise TimeoutError("the server didn't start")


def add_term(start):
    days = [str(start + datetime.timedelta(n)) for n in range(731)]
    term = call(REGISTRAR, "POST", "/terms", {"name": TITLE, "starts_on": days[0], "ends_on": days[-1]})
    return term["id"], days


def add_person(name, role):
    account = call(REGISTRAR, "POST", "/accounts", {"name": name, "role": role})["id"]
    return account, call(REGISTRAR, "POST", f"/accounts/{account}/token")["token"]


def add_teacher(name):
    return add_person(name, "teacher")[1]


def add_course(teacher, term, title, meets_on=EVERY_DAY):
    """Returns its path."""
    return "/courses/" + call(teacher, "POST", "/courses", {"title": title, "term_id": term, "meets_on": meets_on})["id"]


def skip_without_psql():
    if not shutil.which("psql"):
        with open(os.environ["SKIP_FILE"], "w") as reason:
            reason.write("it needs psql")
        sys.exit()


def sql(statements):
    """Runs these on the server's database, and returns the lines that they print."""
    psql = ["psql", "-XqAt", "-v", "ON_ERROR_STOP=1", os.environ["DATABASE_URL"]]
    return subprocess.run(psql, input=statements, text=True, stdout=subprocess.PIPE, check=True).stdout.splitlines()


def fill_terms(starts, days, courses, deadlines, meets_on=("monday,wednesday,friday",), due_days="1, 3, 5", holidays=0):
    """Adds a term for each of `starts` by SQL, updates the statistics, and returns the first term's id.

    Each starts on a Monday, and its holidays are its first Tuesdays. Its courses take the lists in
    `meets_on` in turn. Their deadlines are on the first of its `due_days`, where Monday is 1. The
    rules are off meanwhile, since they'd take minutes."""
    return int(sql(f"""
        begin;
        alter table term disable trigger user;
        alter table course disable trigger user;
        alter table assignment disable trigger user;
        alter table holiday disable trigger user;
        with terms as (
            insert into term (name, starts_on, ends_on)
            select 'Term', day, day + {days - 1} from unnest(array{[str(day) for day in starts]}::date[]) day returning *),
          holidays as (
            insert into holiday (term_id, day, name)
            select id, starts_on + n, 'Tuesday' from terms, generate_series(1, {min(7 * holidays, days - 1)}, 7) n),
          courses as (
            insert into course (teacher_id, term_id, title, meets_on)
            select 1, id, 'Course', string_to_array((array{list(meets_on)})[1 + n % {len(meets_on)}], ',')
            from terms, generate_series(1, {courses}) n order by id returning *),
          assignments as (
            insert into assignment (course_id, title, body, due_on)
            select courses.id, 'Due ' || starts_on + n, '', starts_on + n
            from courses join terms on terms.id = term_id, unnest(array(
              select n from generate_series(0, {days - 1}) n where n % 7 + 1 in ({due_days}) limit {deadlines})) n)
        select min(id) from terms;
        alter table term enable trigger user;
        alter table course enable trigger user;
        alter table assignment enable trigger user;
        alter table holiday enable trigger user;
        commit;
        analyze term, holiday, course, assignment
        """)[0])


@contextlib.contextmanager
def colleague_at_work(term, days):
    """Meanwhile another teacher keeps moving a deadline of their own, and is never refused."""
    bo = add_teacher("Bo")
    course = add_course(bo, term, "Art")
    essay = call(bo, "POST", f"{course}/assignments", {"title": "Essay"})["id"]
    done = threading.Event()

    def work():
        own, edits = connect(), 0
        while not done.wait(0.1):
            edits += 1
            call(bo, "PATCH", f"{course}/assignments/{essay}", {"due_on": days[edits % len(days)]}, connection=own)

    with concurrent.futures.ThreadPoolExecutor() as pool:
        working = pool.submit(work)
        try:
            yield
        finally:
            done.set()
        working.result()


@contextlib.contextmanager
def running_server():
    with open("server.log", "w") as log:
        server = subprocess.Popen([os.environ["PROGRAM"]], env={**os.environ, "REGISTRAR_TOKEN": REGISTRAR}, stderr=log)
        try:
            wait_until_up()
            yield
        finally:
            connection.close()
            server.terminate()
            server.wait()
