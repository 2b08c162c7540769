"""What the scripts share: starting the built server, and filling and calling it."""
import contextlib
import http.client
import json
import os
import subprocess
import time
import uuid

PASSWORD = "a-long-password"
DAY = "2020-01-01"


def longest_names(prefix=""):
    """As many names as a list can have, each as long as can be."""
    return [f"{prefix}{n:03}".ljust(80, "蛾") for n in range(500)]


class Client:
    def __init__(self):
        self.connection = http.client.HTTPConnection("127.0.0.1", os.environ["PORT"], timeout=60)
        self.headers = {"content-type": "application/json", "origin": os.environ["URL"]}
        for _ in range(300):
            try:
                return self.connection.connect()
            except ConnectionRefusedError:
                time.sleep(0.1)

    def call(self, export, **arguments):
        headers = {**self.headers, "idempotency-key": str(uuid.uuid4())}
        self.connection.request("POST", f"/_calls/{export}", json.dumps(arguments), headers)
        reply = self.connection.getresponse()
        body = reply.read()
        assert reply.status == 200, (export, reply.status, body)
        if cookie := reply.getheader("set-cookie"):
            self.headers["cookie"] = cookie.split(";")[0]
        return json.loads(body)

    def timed(self, export, **arguments):
        """Makes a call, and prints how long it took."""
        start = time.monotonic()
        reply = self.call(export, **arguments)
        print(f"{export}: {time.monotonic() - start:.3f} s")
        return reply

    def download(self):
        """Returns the reply that has the spreadsheet, with its body still to be read."""
        headers = {**self.headers, "accept-encoding": "gzip"}
        self.connection.request("GET", "/records.csv", headers=headers)
        reply = self.connection.getresponse()
        assert reply.status == 200, (reply.status, reply.read())
        return reply

    def add_habitat(self, name="Pond"):
        """Returns its id."""
        details = {"name": name, "directions": "", "is_closed": False}
        return self.call("habitats/add", details=details)

    def send_list(self, habitat, names, day=DAY, notes="", alongside=None):
        """Returns its id. It joins the outing that has the list `alongside`, or else is separate."""
        sent = {"habitat_id": habitat, "day": day, "names": names, "notes": notes}
        if alongside is None:
            return self.call("outings/send", sent=sent)
        return self.call("sharing/send", sent={**sent, "choice": {"alongside": [alongside]}})["id"]

    def delete_list(self, list_id):
        self.call("outings/delete", id=list_id, seen=self.call("outings/details", id=list_id))


def signed_in(email):
    client = Client()
    client.call("account/sign_in", email=email, password=PASSWORD)
    return client


@contextlib.contextmanager
def leader_of_new_server(email="leader@example.com"):
    """A second start with another address adds another leader to the same data."""
    settings = {"ADMIN_EMAIL": email, "ADMIN_PASSWORD": PASSWORD}
    with subprocess.Popen([os.environ["PROGRAM"]], env={**os.environ, **settings}) as server:
        try:
            yield signed_in(email)
        finally:
            server.terminate()


@contextlib.contextmanager
def leader_and_volunteers(*names):
    """No mail can be sent, so each volunteer is added as a leader, and then demoted."""
    emails = [f"{name.lower()}@example.com" for name in names]
    for name, email in zip(names, emails):
        with leader_of_new_server(email) as client:
            client.call("account/rename", name={"was": "Survey leader", "now": name})

    with leader_of_new_server() as leader:
        for person in leader.call("people/list"):
            if person["email"] in emails:
                leader.call("people/set_role", id=person["id"], role="volunteer")
        yield leader, *map(signed_in, emails)
