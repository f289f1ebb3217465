"""What the scripts share: starting the built server, and calling it."""
import json
import os
import re
import subprocess
import time
import uuid
from datetime import datetime, timedelta, timezone
from http.client import HTTPConnection

PASSWORD = "a-password"


class Client:
    cookie = ""

    def post(self, export, **arguments):
        connection = HTTPConnection("127.0.0.1", int(os.environ["PORT"]), timeout=60)
        headers = {
            "content-type": "application/json",
            "cookie": self.cookie,
            "origin": f"http://127.0.0.1:{os.environ['PORT']}",
            "idempotency-key": str(uuid.uuid4()),
        }
        body = json.dumps(arguments, ensure_ascii=False).encode()
        connection.request("POST", f"/_calls/{export}", body, headers)
        reply = connection.getresponse()
        if cookies := reply.headers.get_all("set-cookie"):
            self.cookie = "; ".join(cookie.split(";")[0] for cookie in cookies)
        result = json.load(reply)
        connection.close()
        return reply.status, result

    def call(self, export, **arguments):
        status, result = self.post(export, **arguments)
        assert status == 200, (export, status, result)
        return result


def wait_for_log(pattern, count):
    for _ in range(1200):
        with open("server.log") as log:
            found = re.findall(pattern, log.read())
        if len(found) >= count:
            return found
        time.sleep(0.1)
    raise TimeoutError(pattern)


def in_days(days):
    return (datetime.now(timezone.utc) + timedelta(days=days)).strftime("%Y-%m-%dT%H:%M:00.000Z")


def enroll_students(names, join_code):
    def join(email, code):
        student, name = Client(), email.split("@")[0].title()
        student.call("account/join", name=name, email=email, password=PASSWORD, code=code)
        return student

    for name in names:
        join(f"{name}@example.com", None)
    mailed = wait_for_log(r'not sent, to "(\S+)".*\n(?:.*\n)*?.*mail:   (\S+)', len(names))
    students = [join(email, code) for email, code in mailed]
    for student in students:
        student.call("my_courses/join", code=join_code)
    return students


def signed_in(name):
    client = Client()
    client.call("account/sign_in", email=f"{name}@example.com", password=PASSWORD)
    return client


def serve(scene):
    environment = {
        **os.environ,
        "SMTP": "log",
        "ADMIN_EMAIL": "admin@example.com",
        "ADMIN_PASSWORD": PASSWORD,
    }
    with open("server.log", "w") as log:
        server = subprocess.Popen([os.environ["PROGRAM"]], env=environment, stdout=log, stderr=log)
    try:
        wait_for_log(r"(?m)^ready ", 1)
        scene()
    finally:
        server.terminate()
        server.wait()
