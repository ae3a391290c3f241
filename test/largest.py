#!/usr/bin/env python3
"""Runs the built server with a large book, a busy team's contracts and the largest draft allowed."""
import http.cookiejar, json, os, random, subprocess, tempfile, time, timeit, urllib.error, urllib.request, uuid

URL = os.environ["URL"].rstrip("/")
browser = urllib.request.build_opener(urllib.request.HTTPCookieProcessor(http.cookiejar.CookieJar()))
rng = random.Random(1)
VOCABULARY = ["".join(rng.choices("abcdefghilmnoprstu", k=rng.randint(3, 8))) for _ in range(1500)]
FREQUENCIES = [1 / (rank + 20) for rank in range(len(VOCABULARY))]


def call(path, **arguments):
    headers = {"Content-Type": "application/json", "Idempotency-Key": uuid.uuid4().hex, "Origin": URL}
    request = urllib.request.Request(f"{URL}/_calls/{path}", json.dumps(arguments).encode(), headers)
    with browser.open(request, timeout=60) as reply:
        return json.loads(reply.read() or "null")


def timed(path, **arguments):
    started = time.monotonic()
    result = call(path, **arguments)
    print(f"{path}: {time.monotonic() - started:.3f} s")
    return result


def clause(word_count):
    return "The " + " ".join(rng.choices(VOCABULARY, FREQUENCIES, k=word_count)) + "."


def heading():
    return " ".join(rng.choices(VOCABULARY, k=rng.randint(1, 4))).title()


def numbered(clauses):
    return "\n\n".join(f"{at // 10 + 1}.{at % 10 + 1} {words}" for at, words in enumerate(clauses))


def paste(text):
    return call("contracts/add", customer="Acme", title="Order", text=text, note="")


def is_refused(text):
    try:
        paste(text)
    except urllib.error.HTTPError as refusal:
        return "up to 1,000 clauses" in refusal.read().decode()
    return False


def wait_for_server():
    for _ in range(300):
        try:
            return urllib.request.urlopen(f"{URL}/healthz").close()
        except OSError:
            time.sleep(0.1)
    raise SystemExit("The server didn't start.")


def fill_book():
    wordings = [clause(80) for _ in range(200)]
    for at, words in enumerate(wordings):
        entry = dict(title=f"Entry {at}", is_mandatory=at < 20, preferred=words, alternatives=[], guidance="")
        call("book/add", entry=entry)
    return wordings


def check_sizes(wordings):
    for _ in range(100):
        paste(numbered(wordings[:40] + [clause(80) for _ in range(30)]))
    assert [row["waiting"] for row in timed("overview/list")] == [30] * 100

    largest = numbered([clause(40) for _ in range(1000)]).ljust(300_000, "x")
    largest_id = paste(largest)
    assert len(timed("contracts/get", id=largest_id)["cards"]) == 1000 + 20

    # Upside down, no number is in sequence, so each clause has to keep its earlier reading.
    timed("drafts/add", id=largest_id, seen=1, text="\n\n".join(largest.split("\n\n")[::-1]), note="")
    first, second = (timed("drafts/reading_of", id=largest_id, number=n)["clauses"] for n in (1, 2))
    assert second == first[::-1] and all(it["label"] for it in second)
    assert len(timed("queue/list")) == 101
    assert is_refused(largest + "x") and is_refused(numbered(["Short."] * 1001))


def check_pasted_lines():
    """Each card has all of its lines, with the most clauses and with the most lines."""
    many = [[f"{n}) Fees"] + [f"{n}.{line} Pay." for line in range(1, 25)] for n in range(1000)]
    tall = [["Section 3: Fees", "3.1 Pay."] + ["x"] * 149_988]
    for paragraphs in [many, tall]:
        contract_id = paste("\n\n".join("\n".join(lines) for lines in paragraphs))
        cards = timed("contracts/get", id=contract_id)["cards"]
        assert [card["theirs"]["pasted"]["lines"] for card in cards[: len(paragraphs)]] == paragraphs


def review_time(contract_id):
    return min(timeit.repeat(lambda: call("contracts/get", id=contract_id), number=1, repeat=5))


def lookalikes(wordings):
    """A thousand different clauses, each of which is paired with one of these wordings."""
    return [f"{wordings[at % len(wordings)][:270]} {at}." for at in range(1000)]


def paste_and_decide(clauses, answer):
    contract_id = paste(numbered(clauses))
    for card in call("contracts/get", id=contract_id)["cards"][:100]:
        call("deciding/decide", id=contract_id, draft_number=1, seen=card["question"], answer=answer, note="Why.")
    return contract_id


def set_headings(headings):
    """Gives each entry its row of headings, or none if there are no rows."""
    for listed in call("book/list"):
        row = headings[int(listed["entry"]["title"].split()[1])] if headings else []
        entry = listed["entry"] | dict(headings=[dict(id=at, text=text) for at, text in enumerate(row)])
        call("book/update", id=listed["id"], change=dict(was=listed["entry"], now=entry))


def check_review_times(wordings):
    """Times are compared with that of an ordinary draft of the same size, so any machine will do."""
    ordinary_id = paste(numbered([clause(40) for _ in range(1000)]))
    for shape, resembled, answer in [
        ("every mandatory entry", wordings[:20], "refuse"),
        ("one mandatory entry", wordings[:1], "accept"),
        ("the optional entries", wordings[20:], "accept"),
    ]:
        taken = review_time(paste_and_decide(lookalikes(resembled), answer))
        usual = review_time(ordinary_id)
        assert taken < 5 * usual, f"A draft like {shape} took {taken:.3f} s, and an ordinary one {usual:.3f} s."


def check_headings(wordings):
    """Every entry gets 20 headings. Times are compared with those just before and just after."""
    headings = [[heading() for _ in range(19)] + [clause(80)[:79] + "x"] for _ in wordings]
    lone = [row[at].upper() for row in headings for at in range(4)]
    headed = [f"{row[19]}: {words}" for row, words in zip(headings, wordings)]
    contract_id = paste("\n\n".join(f"{at}. {words}" for at, words in enumerate(lone + headed)))

    def times():
        lists = [min(timeit.repeat(lambda: call(f"{name}/list"), number=1, repeat=3)) for name in ["overview", "queue"]]
        return lists + [review_time(contract_id)]

    before = times()
    set_headings(headings)
    taken = times()
    cards = timed("contracts/get", id=contract_id)["cards"]
    assert [card["theirs"]["heading"] for card in cards] == lone + [f"{row[19]}:" for row in headings]
    timed("closing/sign", id=contract_id, draft_number=1)
    set_headings([])
    for first, middle, last in zip(before, taken, times()):
        assert middle < 3 * max(first, last), f"With headings it took {middle:.3f} s, and without {first:.3f} s."
    assert call("contracts/get", id=contract_id)["cards"] == cards


def check_decided_before(wordings):
    """A thousand contracts have a decision on one clause, which then comes back."""
    returning = clause(80)
    ids = [paste(returning) for _ in range(1000)]
    question = call("contracts/get", id=ids[0])["cards"][0]["question"]
    for contract_id in ids:
        call("deciding/decide", id=contract_id, draft_number=1, seen=question, answer="refuse", note="Why.")

    ordinary = wordings[:40] + [returning] + [clause(80) for _ in range(29)]
    for clauses in [ordinary, [returning] * 500]:
        contract_id = paste(numbered(clauses))
        for words, card in zip(clauses, timed("contracts/get", id=contract_id)["cards"]):
            listed = card["theirs"].get("decided_before", dict(lines=[], more=0))
            expected = (ids[:-4:-1], 997) if words == returning else ([], 0)
            assert ([line["contract_id"] for line in listed["lines"]], listed["more"]) == expected
        taken = review_time(contract_id)
        assert taken < 0.5, f"A review of {len(clauses)} clauses took {taken:.3f} s."


with tempfile.TemporaryDirectory() as folder:
    settings = dict(DATA=f"{folder}/data", ADMIN_EMAIL="admin@example.com", ADMIN_PASSWORD="a-long-test-password")
    server = subprocess.Popen([os.environ["PROGRAM"]], env=os.environ | settings, stderr=subprocess.DEVNULL)
    try:
        wait_for_server()
        call("account/sign_in", email="admin@example.com", password="a-long-test-password")
        book = fill_book()
        check_sizes(book)
        check_pasted_lines()
        check_review_times(book)
        check_headings(book)
        check_decided_before(book)
    finally:
        server.terminate()
        server.wait()
