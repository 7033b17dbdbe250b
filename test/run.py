#!/usr/bin/env python3
"""Drives the built server with Python's own LMTP client and Maildir reader, for what a simulation
can't show: real sockets and files, many clients, and the largest sizes.

It starts in an empty folder, with the program's path in PROGRAM and a free port in PORT. Each check
has a folder and a server of its own, so none depends on another. They stay in one script, since
scripts run side by side, and the large mailbox's deliveries time out on a busy machine.
"""
import concurrent.futures
import contextlib
import json
import mailbox
import os
import pathlib
import smtplib
import subprocess
import time

PORT = int(os.environ["PORT"])
MAX_MESSAGE_BYTES = 52_428_800
MAX_RECIPIENTS = 1_000
QUOTA = 100_000
CROWD = [f"user{i}@x.test" for i in range(MAX_RECIPIENTS)]
AWAY = {"text": "I'm back on Monday."}
CHECKS = []


def check(function):
    CHECKS.append(function)
    return function


def command(data="data"):
    return [os.environ["PROGRAM"], "--listen", f"127.0.0.1:{PORT}", "--config", "config.json",
            "--mail", "mail", "--outbox", "outbox", "--data", data]


@contextlib.contextmanager
def serving(config, **options):
    """Runs a server, which has to shut down cleanly unless the check has ended it."""
    with open("config.json", "w") as file:
        json.dump(config, file)
    with subprocess.Popen(command(), stdout=subprocess.PIPE, **options) as server:
        try:
            assert server.stdout.readline().startswith(b"listening on"), "the server didn't start"
            yield server
            if server.returncode is None:
                server.terminate()
                assert server.wait(timeout=60) == 0
        finally:
            server.kill()


def plain_config():
    owners = [
        {"address": "ann@x.test", "away": AWAY},
        {"address": "bob@x.test"},
        {"address": "kim@x.test", "quota_bytes": QUOTA},
    ] + [{"address": address, "quota_bytes": QUOTA, "away": AWAY} for address in CROWD]
    return {"owners": owners, "aliases": {"sales@x.test": "ann@x.test"}}


def config_with_rules():
    """Only the last of each owner's 100 rules matches the letters below."""
    def rules(address):
        misses = [{"to": address.replace("@", f"+{i}@")} for i in range(25)]
        misses += [{"from": f"@{i}.test"} for i in range(25)]
        misses += [{"list": f"{i}.test"} for i in range(24)]
        misses += [{"subject": f"{address} {i}"} for i in range(25)]
        return [{**miss, "folder": "Other"} for miss in misses] + [
            {"to": address, "from": "@y.test", "subject": "bill", "folder": "Bills/2027"}]

    owners = [{"address": "joe@x.test", "file_by_tag": True}]
    owners += [{"address": address, "rules": rules(address)} for address in CROWD]
    return {"owners": owners, "rules": [{"spam": True, "folder": "Junk"}]}


def config_with_stand_ins():
    owners = []
    for address in CROWD + ["max@x.test"]:
        owners += [{"address": address, "away": {"text": "Away", "stand_in": f"for-{address}"}},
                   {"address": f"for-{address}", "quota_bytes": QUOTA}]
    del owners[-1]["quota_bytes"]
    return {"owners": owners}


def post(sender, recipients, message):
    """Returns the codes of the final replies. smtplib reads only the first by itself."""
    with smtplib.LMTP("127.0.0.1", PORT, "gateway.test", timeout=300) as client:
        client.ehlo()
        assert client.mail(sender)[0] == 250
        for recipient in recipients:
            assert client.rcpt(recipient)[0] == 250
        replies = [client.data(message)] + [client.getreply() for _ in recipients[1:]]
    for recipient, (_, text) in zip(recipients, replies):
        assert f"<{recipient}>".encode() in text, (recipient, text)
    return [code for code, _ in replies]


def messages(folder):
    box = mailbox.Maildir(folder, create=False)
    return [box.get_bytes(key) for key in box.keys()]


@check
def a_letter_gets_one_copy_and_one_notice():
    letter = b"To: sales@x.test\r\nMessage-ID: <1@y.test>\r\n\r\n.dot\r\n\xff\r\n"
    with serving(plain_config()):
        assert post("zed@y.test", ["sales@x.test", "ann+a@x.test"], letter) == [250, 250]
        [stored] = messages("mail/ann@x.test")
        assert stored.endswith(letter.replace(b"\r\n", b"\n"))
        [notice] = mailbox.Maildir("outbox", create=False)
        assert (notice["To"], notice["In-Reply-To"]) == ("zed@y.test", "<1@y.test>")


@check
def a_second_server_cannot_have_the_same_data():
    with serving(plain_config()):
        assert subprocess.run(command(), timeout=60).returncode == 3


@check
def a_second_server_on_the_same_port_stops_and_the_first_carries_on():
    with serving(plain_config()):
        assert subprocess.run(command(data="other"), timeout=60).returncode == 1
        assert post("zed@y.test", ["ann@x.test"], b"Hi\r\n") == [250]
        assert len(messages("mail/ann@x.test")) == 1


@check
def every_file_and_folder_is_private_whatever_the_umask():
    rule = {"subject": "go", "folder": "Lists/Go"}
    letter = b"From: zed@y.test\r\nTo: ann@x.test\r\nSubject: go\r\n\r\nHi\r\n"
    with serving({"owners": [{"address": "ann@x.test", "away": AWAY, "rules": [rule]}]}, umask=0):
        assert post("zed@y.test", ["ann@x.test"], letter) == [250]
        assert len(messages("mail/ann@x.test/.Lists.Go")) == 1 and len(messages("outbox")) == 1
        for top in map(pathlib.Path, ["mail", "outbox", "data"]):
            for path in [top, *top.rglob("*")]:
                assert path.stat().st_mode & 0o077 == 0, path


@check
def many_clients_fill_one_mailbox_and_not_the_next():
    letter = b"To: ann@x.test\r\n\r\n" + b"x" * 5_000 + b"\r\n"
    with serving(plain_config()):
        with concurrent.futures.ThreadPoolExecutor(50) as pool:
            replies = list(pool.map(
                lambda _: post("yan@y.test", ["kim@x.test", "ann@x.test"], letter), range(100)))
        stored = messages("mail/kim@x.test")
        assert len(stored) == QUOTA // len(stored[0])
        assert sorted(replies) == [[250, 250]] * len(stored) + [[452, 250]] * (100 - len(stored))
        assert len(messages("mail/ann@x.test")) == 100 and len(messages("outbox")) == 1


@check
def links_in_a_mailbox_are_not_followed():
    os.makedirs("mail/kim@x.test/.Sent/cur")
    with open("mail/kim@x.test/.Sent/cur/1.a.b:2,S", "wb") as file:
        file.write(b"x" * (QUOTA * 2 // 3))
    os.symlink(".Sent", "mail/kim@x.test/.Sent Items")
    os.symlink(os.path.abspath("config.json"), "mail/kim@x.test/.dovecot.sieve")
    with serving(plain_config()):
        assert post("zed@y.test", ["kim@x.test"], b"Subject: Hello\r\n") == [250]


@check
def a_large_mailbox_without_sizes_in_its_names_takes_twenty_messages_at_once():
    os.makedirs("mail/old@x.test/cur")
    for i in range(200_000):
        with open(f"mail/old@x.test/cur/{i}.M1P2.host:2,S", "wb") as file:
            file.write(b"x" * 100)

    def send(_=None):
        return post("zed@y.test", ["old@x.test"], b"Hi\r\n")[0]

    with serving({"owners": [{"address": "old@x.test", "quota_bytes": 30_000_000}]}):
        with concurrent.futures.ThreadPoolExecutor(20) as pool:
            replies = list(pool.map(send, range(20)))
        assert replies == [250] * 20, replies

        added = "mail/old@x.test/cur/171.M2P2.host:2,S"
        with open(added, "wb") as file:
            file.write(b"x" * 10_000_000)
        assert send() == 452
        os.remove(added)
        assert send() == 250


@check
def the_largest_message_is_stored_whole():
    line = b"x" * (MAX_MESSAGE_BYTES - 1)
    with serving(plain_config()):
        assert post("zed@y.test", ["bob@x.test", "kim@x.test"], line + b"\r\n") == [250, 552]
        assert post("zed@y.test", ["bob@x.test", "ann@x.test"], line + b"x\r\n") == [552, 552]
        [stored] = messages("mail/bob@x.test")
        assert stored.endswith(b"\n" + line + b"\n")


@check
def the_most_recipients_each_get_a_copy_and_send_one_notice_even_across_a_kill():
    letter = ("To: " + ",\r\n ".join(CROWD) + "\r\n\r\nHello\r\n").encode()
    with serving(plain_config()) as server:
        assert post("zed@y.test", CROWD, letter) == [250] * MAX_RECIPIENTS
        assert all(len(messages(f"mail/{address}")) == 1 for address in CROWD)
        assert len(messages("outbox")) == MAX_RECIPIENTS
        server.kill()
        server.wait()

    with serving(plain_config()):
        assert post("zed@y.test", [CROWD[0], CROWD[-1]], letter) == [250, 250]
        assert len(messages("outbox")) == MAX_RECIPIENTS


@check
def a_hundred_rules_each_for_the_most_recipients_take_seconds():
    with serving(config_with_rules()):
        began = time.monotonic()
        letter = b"From: zed@y.test\r\nSubject: Your bill\r\n\r\nHello\r\n"
        assert post("zed@y.test", CROWD, letter) == [250] * MAX_RECIPIENTS
        assert time.monotonic() - began < 30
        for address in CROWD:
            box = mailbox.Maildir(f"mail/{address}", create=False)
            assert box.list_folders() == ["Bills.2027"] and len(box.get_folder("Bills.2027")) == 1


@check
def the_largest_message_is_filed_whatever_its_header():
    with serving(config_with_rules()):
        for field in [b"Subject: user", b"From: a@b, c@d", b"X-Spam: (no)", b" folded"]:
            count = (MAX_MESSAGE_BYTES - len(b"X-Spam: Yes\n")) // (len(field) + 1)
            letter = b"X-Spam: Yes\r\n" + (field + b"\r\n") * count
            assert post("zed@y.test", CROWD[:1], letter) == [250]
        assert len(messages(f"mail/{CROWD[0]}/.Junk")) == 4


@check
def a_tag_picks_a_folder_and_a_link_is_not_one():
    os.makedirs("mail/joe@x.test/.Shop")
    os.makedirs("mail/bob@x.test/new")
    os.symlink("../bob@x.test", "mail/joe@x.test/.Junk")
    bobs = sorted(os.walk("mail/bob@x.test"))
    with serving(config_with_rules()):
        assert post("zed@y.test", ["joe+junk@x.test", "joe+shop@x.test"], b"Hi\r\n") == [250, 250]
        assert post("zed@y.test", ["joe@x.test"], b"X-Spam: Yes\r\n") == [250]
        assert len(messages("mail/joe@x.test/.Shop")) == 1 and len(messages("mail/joe@x.test")) == 1
        assert sorted(os.walk("mail/bob@x.test")) == bobs


@check
def the_most_recipients_each_have_their_mail_copied_or_the_log_says_why_not():
    with open("log", "w") as log, serving(config_with_stand_ins(), stderr=log):
        for size in [QUOTA * 2 // 3, QUOTA // 2]:  # The second doesn't fit beside the first.
            assert post("zed@y.test", CROWD, b"x" * size + b"\r\n") == [250] * MAX_RECIPIENTS
        with open("log") as file:
            logged = file.read()
        for address in CROWD:
            [stored] = messages(f"mail/for-{address}")
            assert f"Delivered-To: for-{address}\nX-Original-To: {address}\n".encode() in stored
            assert f'"{address}" to the stand-in "for-{address}": the mailbox is full' in logged


@check
def the_largest_message_is_copied_whole():
    line = b"x" * (MAX_MESSAGE_BYTES - 1)
    with serving(config_with_stand_ins()):
        assert post("zed@y.test", ["max@x.test"], line + b"\r\n") == [250]
        [stored] = messages("mail/for-max@x.test")
        assert stored.endswith(b"\n" + line + b"\n")


def main():
    top = os.getcwd()
    for function in CHECKS:
        folder = os.path.join(top, function.__name__)
        os.mkdir(folder)
        os.chdir(folder)
        began = time.monotonic()
        function()
        print(f"{function.__name__}: {time.monotonic() - began:.1f} s")


main()
