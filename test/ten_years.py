#!/usr/bin/env python3
"""Runs the built server on the largest recipe, the costliest edits and rewrites, and ten years of daily meals."""
import contextlib
import datetime
import http.client
import json
import os
import random
import re
import subprocess
import time

DAYS = 3650


class Refused(Exception):
    """The app itself turned a call down."""


class Client:
    def __init__(self):
        self.connection = http.client.HTTPConnection("127.0.0.1", os.environ["PORT"], timeout=60)
        self.headers = {"content-type": "application/json"}

    def call(self, export, **arguments):
        self.connection.request("POST", f"/_calls/{export}", json.dumps(arguments), self.headers)
        reply = self.connection.getresponse()
        body = reply.read()
        if reply.status == 400:
            raise Refused(export, body[:300])
        assert reply.status < 300, (export, reply.status, body[:300])
        if cookies := reply.headers.get_all("set-cookie"):
            self.headers["cookie"] = "; ".join(cookie.split(";")[0] for cookie in cookies)
        return json.loads(body or "null")


def logged(pattern):
    for _ in range(600):
        with open("server.log") as log:
            if found := re.search(pattern, log.read()):
                return found
        time.sleep(0.1)
    raise TimeoutError(f"The server never logged {pattern}")


@contextlib.contextmanager
def serving():
    with open("server.log", "w") as log:
        settings = os.environ | {"SMTP": "log"}
        server = subprocess.Popen([os.environ["PROGRAM"]], env=settings, stdout=log, stderr=log)
    try:
        logged("listening on")
        yield Client()
    finally:
        server.kill()
        server.wait()


def line(number, name):
    return {"id": number, "name": name, "amount": "1", "unit": "gram", "is_adjusting": True}


def record(ann, book, recipe_id, recipe, day, amount, people=2):
    used = [{"line_id": each["id"], "amount": str(amount)} for each in recipe["lines"]]
    new = {"day": str(datetime.date(2010, 1, 1) + datetime.timedelta(day)), "people": people, "used": used}
    return ann.call("cooking/record", book_id=book, recipe_id=recipe_id, seen=recipe, new=new)


def rewrite(ann, book, recipe_id, people, amount):
    """Every line has to come to `amount`."""
    recipe = ann.call("recipes/page", book_id=book, id=recipe_id)["recipe"]
    listed = [each | {"amount": str(amount)} for each in recipe["lines"]]
    ann.call("rewriting/rewrite", book_id=book, id=recipe_id, seen=recipe, people=people, listed=listed)
    return ann.call("recipes/page", book_id=book, id=recipe_id)["recipe"]


def cook_the_largest_recipe(ann, book):
    lines = [line(number, "🌶" * 78 + f"{number:02}") for number in range(100)]
    recipe = {"title": "🍲" * 80, "note": "🧂" * 500, "lines": lines, "method": "🥄" * 10_000}
    recipe_id = ann.call("recipes/add", book_id=book, recipe=recipe)
    ann.call("recipes/update", book_id=book, id=recipe_id, change={"was": recipe, "now": recipe})
    meal = record(ann, book, recipe_id, recipe, 0, 9999)
    assert len(ann.call("meals/page", book_id=book, id=meal)["summary"]["tried"]) == 100
    assert rewrite(ann, book, recipe_id, 24, amount=12)["serves"] == 24


def cook_the_furthest_sizes(ann, book):
    """The most of everything, at the smallest batch and the largest."""
    lines = [line(number, f"Beans {number}") for number in range(100)]
    recipe = {"title": "Feast", "serves": 24, "lines": lines}
    recipe_id = ann.call("recipes/add", book_id=book, recipe=recipe)
    smallest = record(ann, book, recipe_id, recipe, 0, 9999, people=1)
    change = {"was": recipe, "now": recipe | {"serves": 1}}
    recipe = ann.call("recipes/update", book_id=book, id=recipe_id, change=change)
    largest = record(ann, book, recipe_id, recipe, 0, 9999, people=24)
    for number in range(100):
        for meal, verdict in [(smallest, "too_much"), (largest, "too_little")]:
            ann.call("cooking/judge", book_id=book, meal_id=meal, line_id=number, verdict=verdict)
    answers = ann.call("adjusting/progress", book_id=book, recipe_id=recipe_id)
    ends = {"above": {"thousandths": 416_625}, "below": {"thousandths": 239_976_000}}
    assert [(it["overlap"], it["suggestion"]["amount"]) for it in answers] == [(ends, "9999")] * 100


def rewrite_again_and_again(ann, book):
    """Relabels and rewrites until the pot's size has over 5,000 digits."""
    recipe = {"title": "Porridge for giants", "lines": [line(1, "Oats") | {"amount": "0"}]}
    recipe_id = ann.call("recipes/add", book_id=book, recipe=recipe)
    for _ in range(3_700):
        change = {"was": recipe, "now": recipe | {"serves": 1}}
        ann.call("recipes/update", book_id=book, id=recipe_id, change=change)
        recipe = rewrite(ann, book, recipe_id, 24, amount=0)
    for day, verdict in [(1, "too_little"), (2, "too_much")]:
        meal = record(ann, book, recipe_id, recipe, day, amount=day, people=2)
        ann.call("cooking/judge", book_id=book, meal_id=meal, line_id=1, verdict=verdict)
    rewrite(ann, book, recipe_id, 6, amount=0)
    [oats] = ann.call("adjusting/progress", book_id=book, recipe_id=recipe_id)
    ends = {"above": {"thousandths": 3_000}, "below": {"thousandths": 6_000}}
    assert (oats["overlap"], oats["suggestion"]["amount"]) == (ends, "5"), oats["overlap"]


def edit(ann, book, recipe_id, recipe, lines):
    change = {"was": recipe, "now": recipe | {"lines": lines}}
    return ann.call("recipes/update", book_id=book, id=recipe_id, change=change)


def bytes_saved():
    files = [os.path.join(folder, name) for folder, _, names in os.walk("data") for name in names]
    return sum(os.path.getsize(file) for file in files)


def retype_every_line(ann, book):
    lines = [line(number, f"Salt {number}") for number in range(100)]
    recipe = {"title": "Salt", "lines": lines}
    recipe_id = ann.call("recipes/add", book_id=book, recipe=recipe)
    record(ann, book, recipe_id, recipe, 0, 1)
    before = bytes_saved()
    for turn in range(1, 41):
        retyped = [each | {"id": turn * 100 + each["id"]} for each in lines[turn:]]
        recipe = edit(ann, book, recipe_id, recipe, retyped)
    assert bytes_saved() - before < 10_000_000, bytes_saved() - before


def edit_with_many_owned_names(ann, book):
    """Each of 50 meals has 100 lines of its own, which are then renamed and removed."""
    def named(number, letter):
        return line(number, letter * 75 + f"{number:05}")

    recipe = {"title": "Pantry", "lines": []}
    recipe_id = ann.call("recipes/add", book_id=book, recipe=recipe)
    for day in range(50):
        numbers = range(day * 100, day * 100 + 100)
        recipe = edit(ann, book, recipe_id, recipe, [named(each, "É") for each in numbers])
        meal = record(ann, book, recipe_id, recipe, day, 1)
        ann.call("cooking/judge", book_id=book, meal_id=meal, line_id=day * 100, verdict="too_much")
        recipe = edit(ann, book, recipe_id, recipe, [named(each, "È") for each in numbers])

    started = time.monotonic()
    retyped = [named(day * 100, "È") | {"id": 20_000 + day} for day in range(50)]
    recipe = edit(ann, book, recipe_id, recipe, retyped)
    editing = time.monotonic() - started
    answers = ann.call("adjusting/progress", book_id=book, recipe_id=recipe_id)
    assert [len(each["tasters"][0]["tastings"]) for each in answers] == [1] * 50
    assert len(ann.call("adjusting/tasted", book_id=book, recipe_id=recipe_id)) == 50
    assert time.monotonic() - started < 3, time.monotonic() - started

    # A small edit writes little, however many names are owned.
    recipe = edit(ann, book, recipe_id, recipe, [])
    before = bytes_saved()
    for turn in range(10):
        recipe = edit(ann, book, recipe_id, recipe, [named(turn, "É") | {"id": 30_000 + turn}])
    assert bytes_saved() - before < 200_000, bytes_saved() - before
    print(f"With 10,000 owned names, an edit took {editing:.2f} s.")


def scrambled(lines, dice):
    """Renames or retypes some of the lines, or gives them the names of others."""
    fresh = dice.randrange(1_000, 1 << 40)
    change = dice.choice([
        lambda each: {},
        lambda each: {"id": fresh + each["id"]},
        lambda each: {"name": "È" * 67 + str(fresh)},
        lambda each: {"name": "È" * 66 + str(fresh + each["id"])[:14]},
        lambda each: {"name": dice.choice(lines)["name"]},
        lambda each: {"id": fresh + each["id"], "name": dice.choice(lines)["name"]},
    ])
    share = dice.choice([0.1, 0.4, 1])
    return [each | change(each) if dice.random() < share else each for each in lines]


def edit_in_every_way(ann, book):
    """Every save waits for an edit, so none may take long, whether or not it's accepted."""
    lines = [line(number, "É" * 78 + str(number)) for number in range(100)]
    recipe, dice, slowest, accepted = {"title": "Stew", "lines": lines}, random.Random(1), 0, 0
    recipe_id = ann.call("recipes/add", book_id=book, recipe=recipe)
    for day in range(100):
        record(ann, book, recipe_id, recipe, day, 1)
    for _ in range(20):
        started = time.monotonic()
        with contextlib.suppress(Refused):
            recipe = edit(ann, book, recipe_id, recipe, scrambled(recipe["lines"], dice))
            accepted += 1
        slowest = max(slowest, time.monotonic() - started)
        assert slowest < 3, f"An edit took {slowest:.1f} s."
    assert accepted >= 3, accepted
    print(f"The slowest drawn edit took {slowest:.2f} s.")


def cook_for_ten_years(ann, book):
    recipe = {"title": "Porridge", "lines": [line(1, "Oats")]}
    recipe_id = ann.call("recipes/add", book_id=book, recipe=recipe)
    meals = [record(ann, book, recipe_id, recipe, day, amount=day) for day in range(DAYS)]
    for day, verdict in [(10, "too_little"), (3600, "too_much")]:
        ann.call("cooking/judge", book_id=book, meal_id=meals[day], line_id=1, verdict=verdict)
    retyped = {"was": recipe, "now": recipe | {"lines": [line(2, "oats")]}}
    ann.call("recipes/update", book_id=book, id=recipe_id, change=retyped)
    rewrite(ann, book, recipe_id, 6, amount=3)
    return recipe_id


def send_the_longest_address():
    """A visitor can send this, and each of its characters expands to 18 as a domain is converted."""
    email, started = "a@" + "\ufdfa" * 160_000, time.monotonic()
    for _ in range(20):
        Client().call("reset/send_link", email=email)
    for export, more in [("account/sign_in", {}), ("account/join", {"name": "Mal", "code": None})]:
        with contextlib.suppress(Refused):
            Client().call(export, email=email, password="a-password", **more)
            raise AssertionError(f"{export} took it")
    assert time.monotonic() - started < 4, time.monotonic() - started


def main():
    login = {"email": "ann@example.com", "password": "a-password"}
    with serving() as ann:
        ann.call("account/join", name="Ann", code=None, **login)
        code = logged(r"mail: +(\w{4}-\w{4}-\w{4})")[1]
        ann.call("account/join", name="Ann", code=code, **login)
        send_the_longest_address()
        book = ann.call("books/start", title="Our kitchen")
        cook_the_largest_recipe(ann, book)
        mischief = ann.call("books/start", title="Mischief")
        cook_the_furthest_sizes(ann, mischief)
        rewrite_again_and_again(ann, mischief)
        retype_every_line(ann, mischief)
        edit_in_every_way(ann, mischief)
        edit_with_many_owned_names(ann, mischief)
        porridge = cook_for_ten_years(ann, book)

    with serving() as ann:
        ann.call("account/sign_in", **login)
        started = time.monotonic()
        [oats] = ann.call("adjusting/progress", book_id=book, recipe_id=porridge)
        assert oats["suggestion"]["amount"] == "5415", oats["suggestion"]
        assert len(ann.call("meals/diary", book_id=book)) == DAYS + 1
        print(f"The suggestion and the diary took {time.monotonic() - started:.2f} s.")


main()
