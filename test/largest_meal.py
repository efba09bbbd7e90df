#!/usr/bin/env python3
"""Fills the largest meal that's allowed on the built server, and times its changes and its page.

Changes are saved one at a time, so everyone waits while a meal is planned.
"""
import datetime, json, os, queue, random, re, socketserver, subprocess, threading, time
import urllib.error, urllib.request

URL, PASSWORD = os.environ["URL"], "a long password"
MOST_SECONDS = 5  # A change takes about 0.15, so this leaves room for a slow and busy machine.
mails, slowest = queue.Queue(), {}


class MailRelay(socketserver.StreamRequestHandler):
    def handle(self):
        self.wfile.write(b"220 ready\r\n")
        for line in self.rfile:
            if line.startswith(b"DATA"):
                self.wfile.write(b"354 go on\r\n")
                mails.put(b"".join(iter(self.rfile.readline, b".\r\n")).decode())
            self.wfile.write(b"221 bye\r\n" if line.startswith(b"QUIT") else b"250 ok\r\n")


def new_client():
    opener = urllib.request.build_opener(
        urllib.request.ProxyHandler({}), urllib.request.HTTPCookieProcessor())

    def call(route, **arguments):
        request = urllib.request.Request(
            f"{URL}/_calls/{route}", json.dumps(arguments).encode(),
            {"content-type": "application/json", "origin": URL})
        started = time.monotonic()
        try:
            body = opener.open(request, timeout=60).read()
        except urllib.error.HTTPError as refusal:
            raise SystemExit(f"{route}: {refusal.code} {refusal.read().decode()}")
        slowest[route] = max(slowest.get(route, 0), time.monotonic() - started)
        return json.loads(body or "null")

    return call


def invited_cook(steward, name):
    email, cook = f"{name}@example.com", new_client()
    steward("people/invite", name=name, email=email, role="cook")
    code = re.search(r"/reset#(\w+)", mails.get(timeout=30))[1]
    cook("reset/set_password", code=code, password=PASSWORD)
    cook("account/sign_in", email=email, password=PASSWORD)
    return cook


def drawn_recipe(dice):
    settings = [
        {"id": i, "temperature": heat, "minutes": dice.randint(15, 120)}
        for i, heat in enumerate(dice.sample(range(140, 250, 5), 6))]
    pan = {
        "width": dice.randint(10, 44), "depth": dice.randint(10, 33),
        "is_tall": dice.random() < 0.1}
    return {
        "name": "Dish", "pan": pan, "settings": settings, "rest_minutes": dice.choice([0, 10, 30]),
        "keeps": dice.choice(["barely", "half_an_hour", "all_day"]),
        "bakes_alone": dice.random() < 0.1}


def run_late(steward, meal, shown):
    """Fixes the plan and ticks all but the dishes' going in. Then one is late, and so is the meal."""
    steward("fixing/fix", id=meal, revision=shown["revision"])
    for it in shown["steps"]:
        step = {"meal_id": meal, "revision": shown["revision"], "position": it["position"]}
        steward("ticks/set", step=step, is_done="put_in" not in it["step"]["chore"])

    first = next(it["step"]["chore"] for it in shown["steps"] if "put_in" in it["step"]["chore"])
    for delay in [{"dish_id": first["put_in"], "time": "18:00"}, {"time": "23:59"}]:
        seen = steward("delays/effect", meal_id=meal, delay=delay)
        steward("delays/agree", meal_id=meal, delay=delay, seen=seen)

    moves = [
        it for it in steward("meal_view/of", id=meal)["steps"] if "take_out" in it["step"]["chore"]]
    assert len(moves) == len(seen["moved"]) and all(it["done_by"] for it in moves)


def reopen(steward, meal):
    advised = steward("fixing/placed_by_reopening", id=meal)
    was = steward("meal_view/of", id=meal)
    steward("fixing/reopen", id=meal, revision=was["revision"])
    pairs = zip(was["dishes"], steward("meal_view/of", id=meal)["dishes"])
    assert sorted(advised) == [
        now["id"] for it, now in pairs if ("baked" in it["outcome"]) != ("baked" in now["outcome"])]


def bring_again(steward, cook, meal, details, recipe):
    """Enters the dish for a later meal, and brings it to this one from there."""
    later = steward(
        "meals/add", zone="UTC", measures="metric", reuses_ovens=False,
        details={**details, "date": str(datetime.date.today() + datetime.timedelta(days=8))})
    cook("dishes/add", meal_id=later, recipe={**recipe, "name": "Last dish"})
    [offer] = cook("offers/list", meal_id=meal)
    cook("offers/bring_again", to_meal_id=meal, source=offer["source"], seen=offer["recipe"])


def fill_a_meal(steward, cooks, racks, opens):
    """Returns how many of its 60 dishes have a place, once one of its 8 ovens has broken."""
    details = {
        "title": "Feast", "date": str(datetime.date.today() + datetime.timedelta(days=7)),
        "opens": opens, "serves": "18:00", "note": ""}
    meal = steward("meals/add", zone="UTC", measures="metric", reuses_ovens=False, details=details)
    for number in range(8):
        oven = {"name": f"Oven {number}", "racks": racks, "width": 60, "depth": 40, "hottest": 250}
        steward("ovens/add", meal_id=meal, oven=oven)

    dice = random.Random(1)
    for number in range(59):
        cooks[number % 5]("dishes/add", meal_id=meal, recipe=drawn_recipe(dice))
    bring_again(steward, cooks[4], meal, details, drawn_recipe(dice))

    later = {**details, "serves": "18:05"}
    steward("meals/update", id=meal, change={"was": details, "now": later})
    slip = {"was": later, "now": {**later, "opens": "17:00"}}
    told = steward("meals/setback", id=meal, change=slip)
    assert told["left_out"] and not told["raw"]
    dish = cooks[0]("meal_view/of", id=meal)["dishes"][0]
    change = {"was": dish["recipe"], "now": drawn_recipe(dice)}
    cooks[0]("dishes/update", meal_id=meal, id=dish["id"], change=change, may_lose_place=True)

    broken = steward("meal_view/of", id=meal)["ovens"][0]
    steward("ovens/remove", meal_id=meal, id=broken["id"], seen=broken["oven"])
    shown = steward("meal_view/of", id=meal)
    assert len(shown["dishes"]) == 60
    run_late(steward, meal, shown)
    reopen(steward, meal)
    return sum("baked" in dish["outcome"] for dish in shown["dishes"])


relay = socketserver.ThreadingTCPServer(("127.0.0.1", 0), MailRelay)
relay.daemon_threads = True
threading.Thread(target=relay.serve_forever, daemon=True).start()
server = subprocess.Popen([os.environ["PROGRAM"]], stdout=subprocess.PIPE, env={
    **os.environ, "ADMIN_EMAIL": "admin@example.com", "ADMIN_PASSWORD": PASSWORD, "SITE_URL": URL,
    "SMTP": f"127.0.0.1:{relay.server_address[1]}", "MAIL_FROM": "app@example.com"})
try:
    assert server.stdout.readline().startswith(b"ready")
    steward = new_client()
    steward("account/sign_in", email="admin@example.com", password=PASSWORD)
    cooks = [invited_cook(steward, f"cook{number}") for number in range(5)]
    for racks, opens, least_placed in [(8, "00:00", 55), (1, "15:00", 40)]:
        placed = fill_a_meal(steward, cooks, racks, opens)
        assert least_placed <= placed, f"only {placed} dishes have a place"

    for route in [
            "dishes/add", "dishes/update", "meals/update", "meals/setback", "ovens/remove",
            "meal_view/of", "ticks/set", "delays/effect", "delays/agree", "offers/list",
            "offers/bring_again", "fixing/placed_by_reopening", "fixing/reopen"]:
        print(f"{route} took up to {slowest[route]:.2f} s")
        assert slowest[route] < MOST_SECONDS
finally:
    server.terminate()
    server.wait()
