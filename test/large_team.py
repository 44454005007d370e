#!/usr/bin/env python3
"""Gives the built server a team of 25 with a year of accepted weeks and a year of plans each, and
checks that their lead gets every balance and planned day right, and quickly."""
import datetime
import http.client
import json
import os
import re
import subprocess
import time

TEAM_SIZE = 25
WEEKS = 51
SCHEDULE = ["8:00"] * 5 + ["0:00"] * 2
PASSWORD = "a-long-password"

today = datetime.datetime.now(datetime.timezone.utc).date()
this_week = today - datetime.timedelta(days=today.weekday())
mondays = [str(this_week - datetime.timedelta(weeks=n)) for n in range(WEEKS, 0, -1)]
mondays_ahead = [this_week + datetime.timedelta(weeks=n) for n in range(1, 53)]


def from_blank(days, note=""):
    def keyed(entries, note):
        return {"days": [{"index": i, "entry": it} for i, it in enumerate(entries)], "note": note}

    return {"was": keyed([{}] * 7, ""), "now": keyed(days, note)}


class Client:
    def __init__(self):
        self.headers = {"content-type": "application/json", "origin": os.environ["URL"]}

    def call(self, export, **arguments):
        connection = http.client.HTTPConnection("127.0.0.1", int(os.environ["PORT"]), timeout=30)
        connection.request("POST", f"/_calls/{export}", json.dumps(arguments), self.headers)
        reply = connection.getresponse()
        body = reply.read()
        connection.close()
        assert reply.status == 200, f"{export}: {reply.status} {body}"
        if cookies := reply.headers.get_all("set-cookie"):
            self.headers["cookie"] = "; ".join(cookie.split(";")[0] for cookie in cookies)
        return json.loads(body)


def signed_in(email):
    client = Client()
    client.call("account/sign_in", email=email, password=PASSWORD)
    return client


def wait_for(attempt):
    for _ in range(600):
        try:
            return attempt()
        except (ConnectionError, IndexError):
            time.sleep(0.05)
    return attempt()


def mailed_codes():
    with open("server.log") as log:
        return re.findall(r"/reset#([\w.-]+)", log.read())


def hire(lead, number):
    email = f"employee{number}@example.com"
    lead.call("people/invite", name=str(number), email=email, role="employee")
    code = wait_for(lambda: mailed_codes()[number])
    Client().call("reset/set_password", code=code, password=PASSWORD)
    employee = signed_in(email)
    employee_id = employee.call("navigation/show")["user_id"]
    terms = {
        "lead_id": lead.call("navigation/show")["user_id"],
        "week_limit": 52,
        "first_week": mondays[0],
        "opening_balance": "0",
    }
    agreed = {"terms": terms, "schedule": SCHEDULE}
    lead.call("agreements/set_up", employee_id=employee_id, agreed=agreed)
    return employee, employee_id


def check_team():
    lead = wait_for(lambda: signed_in("admin@example.com"))
    for number in range(TEAM_SIZE):
        # Each employee works as many extra minutes a day as their number.
        employee, employee_id = hire(lead, number)
        change = from_blank([{"worked": f"8:{number:02}"}] * 5 + [{}] * 2, "é" * 500)
        for monday in mondays:
            employee.call("weeks/save", date=monday, change=change, intent="hand_in")
            seen = dict(employee_id=employee_id, monday=monday, revision=1, schedule=SCHEDULE)
            lead.call("reviews/accept", seen=seen)

        change = from_blank([{"planned": "5:43"}] * 7)
        for monday in mondays_ahead:
            employee.call("weeks/save", date=str(monday), change=change, intent="keep")

    started = time.monotonic()
    team = lead.call("team/show")
    seconds = time.monotonic() - started
    print(f"The team's screen took {seconds * 1000:.0f} ms.")
    balances = {int(member["name"]): member["balance"] for member in team["members"]}
    assert balances == {number: number * 5 * WEEKS for number in range(TEAM_SIZE)}, balances
    assert seconds < 2, "An open screen asks again every two seconds."

    # The server says which day it is, in case midnight has passed.
    shown = employee.call("balances/mine")
    assert len(shown["accepted"]["plans"]) == 7 * len(mondays_ahead)
    days_listed = 28 - (mondays_ahead[0] - datetime.date.fromisoformat(shown["today"])).days
    dates = [str(mondays_ahead[0] + datetime.timedelta(days=n)) for n in range(days_listed)]
    listed = [(day["plan"]["date"], day["name"]) for day in team["planned"]]
    assert listed == sorted((date, str(number)) for date in dates for number in range(TEAM_SIZE))


settings = dict(ADMIN_EMAIL="admin@example.com", ADMIN_PASSWORD=PASSWORD, SMTP="log", TZ="UTC0")
with open("server.log", "w") as output:
    server = subprocess.Popen(
        [os.environ["PROGRAM"]], env=os.environ | settings, stdout=output, stderr=output
    )
try:
    check_team()
finally:
    server.terminate()
    server.wait()
