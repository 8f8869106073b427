#!/usr/bin/env python3
"""Fills a registry to its limits, with every gift on one wish, and calls the routes that load it."""
import os
import subprocess
import sys
import time

sys.dont_write_bytecode = True
from service import ADMIN, Wedding, call, ok, server

LONG = "語" * 200
LARGE_ORDER = -1  # an id that no sequence gives


def sql(statements):
    command = ["psql", "-q", "-v", "ON_ERROR_STOP=1", os.environ["DATABASE_URL"]]
    subprocess.run(command, input=statements.encode(), check=True)


def timed(method, path, token, body=None):
    start = time.monotonic()
    value = ok(method, path, token, body)
    print(f"{time.monotonic() - start:5.2f} s  {method} {path.split('/')[-1]}", flush=True)
    return value


def refusal(method, path, token, body=None):
    return call(method, path, token, body)[1]["code"]


class Largest(Wedding):
    """A registry with 2,000 items. Its gifts are for the first alternative of its first wish."""

    def __init__(self):
        sql(f"insert into product select 'P' || n, '{LONG}', 1000 from generate_series(0, 2000) n")
        super().__init__()
        self.guest = self.add_guest(LONG)
        items = [{"sku": f"P{n}", "wanted": 1000, "is_group_gift": n == 1} for n in range(2000)]
        self.wish, ids = self.wish_for([items[n:n + 20] for n in range(0, 100, 20)])
        for n in range(100, 2000, 100):
            self.wish_for([items[at:at + 20] for at in range(n, n + 100, 20)])

        # `add_rows` gives these their parts. The last two are also among `outside_items`.
        self.reserved_item, self.group_item, *self.outside_items, self.untouched_item = ids[:20]
        self.unannounced_item, self.unannounced_sku = ids[2], "P2"
        self.large_order_item, self.large_order_sku = ids[3], "P3"

    def shops_gift(self, gift):
        return f"/shop{self.path}/gifts/{gift}"


def refuse_another_item(wedding):
    one_more = {"title": "More", "alternatives": [{"items": [{"sku": "P2000"}]}]}
    assert refusal("POST", f"{wedding.path}/wishes", wedding.couple, one_more) == "too_many_items"


def fill_the_seats(wedding):
    sql(f"""
        insert into st_seat (tenant, who, role)
        select '{wedding.id}', 'guest ' || n, 'guest' from generate_series(2, 1999) n
        """)
    wedding.add_guest("The 2,000th")
    latecomer = ok("POST", "/sign-up", body={"name": "The 2,001st"})["token"]
    assert refusal("POST", "/join", latecomer, {"code": wedding.code}) == "registry_full"


def add_rows(wedding):
    """Adds what the routes would take minutes to.

    That's 1,000 reservations of one item, 8,990 gifts that have half arrived, an order of 1,000
    pieces, 4,999 parcels that nobody announced, and 50,000 entries of credit, which nothing limits.
    """
    registry, wish, outside = wedding.id, wedding.wish, wedding.outside_items
    sql(f"""
        insert into card (id, registry_id, giver_id, giver_name, note, is_surprise)
        select -n, '{registry}', 'guest ' || n % 2000, '{LONG}', repeat('語', 500), n % 9 = 0
        from generate_series(1, 9990) n;
        insert into gift (registry_id, wish_id, item_id, card_id, source, status, quantity, expires_at)
        select '{registry}', {wish}, {wedding.reserved_item}, -n, 'registry', 'reserved', 1, now() + '1 day'
        from generate_series(1, 1000) n;
        insert into gift (registry_id, wish_id, item_id, card_id, source, status, quantity, arrived)
        select '{registry}', {wish}, {outside[0]} + n % {len(outside)}, -n, 'outside', 'bought', 2, 1
        from generate_series(1001, 9990) n;
        insert into gift (registry_id, wish_id, item_id, source, status, quantity, arrived)
        select '{registry}', {wish}, {wedding.unannounced_item}, 'unannounced', 'bought', 1, 1
        from generate_series(1, 4999);
        insert into gift (id, registry_id, wish_id, item_id, source, status, quantity)
        values ({LARGE_ORDER}, '{registry}', {wish}, {wedding.large_order_item}, 'registry', 'bought', 1000);
        insert into parcel (registry_id, sku, quantity, sender, unannounced)
        select '{registry}', '{wedding.unannounced_sku}', 1, '{LONG}', 1 from generate_series(1, 4999);
        insert into credit_entry (registry_id, kind, cents, item_id, gift_id)
        select '{registry}', kind, cents, {wedding.large_order_item}, {LARGE_ORDER}
        from generate_series(1, 25000), (values ('return', 1000), ('order', -1000)) pair (kind, cents);
        analyze
        """)


def give(wedding):
    """Makes three of the registry's last ten gifts, and returns the purchase's id."""
    path, guest = wedding.path, wedding.guest
    purchase = timed("POST", f"{path}/purchases", guest, {"item_id": wedding.untouched_item})["id"]
    timed("POST", f"{path}/reservations", guest, {"item_id": wedding.untouched_item})
    timed("POST", f"{path}/contributions", guest, {"item_id": wedding.group_item, "cents": 1000})
    return purchase


def earn_and_spend_credit(wedding):
    """Makes two pledges and four orders. Returns the id of one that has a piece on the way."""
    path, couple, fund = wedding.path, wedding.couple, {"item_id": wedding.group_item}
    timed("POST", f"{path}/contributions", wedding.guest, {**fund, "cents": 900})
    timed("POST", f"{path}/items/{wedding.group_item}/close-fund", couple)
    timed("POST", f"{path}/contributions", wedding.guest, {**fund, "cents": 400})
    assert timed("POST", f"{path}/orders", couple, fund)["credit_cents"] == 600

    most = {"item_id": wedding.untouched_item, "quantity": 998, "max_charge_cents": 998_000}
    canceled = timed("POST", f"{path}/orders", couple, most)["id"]
    timed("POST", f"{path}/orders/{canceled}/cancel", couple)
    order = timed("POST", f"{path}/orders", couple, most)["id"]
    gift = wedding.shops_gift(order)
    timed("POST", f"{gift}/shipments", ADMIN, {"quantity": 998, "tracking": "T0"})
    timed("POST", f"{gift}/returns", ADMIN, {"quantity": 997, "arrived": False, "settle": "replace"})
    return order


def release_the_reservations(wedding):
    """Releases all 1,000 by wanting none, and again by an outside purchase, which is the last gift."""
    item, couple = f"{wedding.path}/items/{wedding.reserved_item}", wedding.couple
    assert refusal("PATCH", item, couple, {"wanted": 0}) == "would_release"
    timed("PATCH", item, couple, {"wanted": 0, "confirm": True})
    timed("PATCH", item, couple, {"wanted": 1000})
    sql("update gift set status = 'reserved' where status = 'released'")

    route = f"{wedding.path}/outside-purchases"
    report = {"item_id": wedding.reserved_item, "quantity": 1000}
    assert refusal("POST", route, wedding.guest, report) == "would_release"
    timed("POST", route, wedding.guest, {**report, "confirm": True})


def refuse_another_gift(wedding, couples_order):
    for way, token, item in [
        ("purchases", wedding.guest, wedding.untouched_item),
        ("orders", wedding.couple, wedding.outside_items[-1]),
    ]:
        assert refusal("POST", f"{wedding.path}/{way}", token, {"item_id": item}) == "too_many_gifts"

    route = f"{wedding.shops_gift(couples_order)}/write-offs"
    assert refusal("POST", route, ADMIN, {"quantity": 1, "settle": "replace"}) == "too_many_gifts"
    timed("POST", route, ADMIN, {"quantity": 1, "settle": "credit"})


def record_the_last_parcel(wedding, purchase):
    parcels, couple, sku = f"{wedding.path}/parcels", wedding.couple, wedding.unannounced_sku
    timed("POST", f"{wedding.shops_gift(purchase)}/shipments", ADMIN, {"quantity": 1, "tracking": "T1"})
    parcel = timed("POST", parcels, couple, {"sku": sku, "quantity": 1000})["parcel"]
    assert refusal("POST", parcels, couple, {"sku": sku}) == "too_many_parcels"
    timed("DELETE", f"{parcels}/{parcel['id']}", couple)


def deliver_the_large_order(wedding):
    """Its parcel is first taken for hundreds of outside purchases. Later it's lost, and turns up."""
    parcels, couple, gift = f"{wedding.path}/parcels", wedding.couple, wedding.shops_gift(LARGE_ORDER)
    early = {"sku": wedding.large_order_sku, "quantity": 1000, "tracking": "T2"}
    parcel = timed("POST", parcels, couple, early)["parcel"]
    assert timed("POST", f"{gift}/shipments", ADMIN, {"quantity": 999, "tracking": "T2"})["arrived"] == 999
    timed("DELETE", f"{parcels}/{parcel['id']}", couple)

    timed("POST", f"{gift}/write-offs", ADMIN, {"quantity": 999, "shipped": True, "settle": "credit"})
    parcel = timed("POST", parcels, couple, early)["parcel"]
    assert parcel["unannounced"] == 1
    timed("DELETE", f"{parcels}/{parcel['id']}", couple)


def stop_wanting_the_busiest_item(wedding):
    timed("PATCH", f"{wedding.path}/items/{wedding.unannounced_item}", wedding.couple, {"wanted": 0})


def read_the_lists(wedding):
    path, couple, guest = wedding.path, wedding.couple, wedding.guest
    listed = timed("GET", f"{path}/wishes", guest)["items"]
    assert listed[0]["alternatives"][0]["items"][0]["reserved"] == 0
    assert timed("GET", f"{path}/suggestions", guest)["items"][0]["progress"] == "set_begun"
    assert len(timed("GET", f"{path}/my-gifts", guest)["cards"]) == 6
    assert len(timed("GET", f"{path}/gifts", couple)["gifts"]) == 8990 + 4999 + 7
    assert len(timed("GET", f"/shop{path}/gifts", ADMIN)["gifts"]) == 8990 + 4999 + 7
    assert len(timed("GET", f"{path}/never-arrived", couple)["gifts"]) == 8990 + 6
    assert len(timed("GET", f"{path}/thank-you-list", couple)["givers"]) == 2001


def thank_the_busiest_guest(wedding):
    """One guest has 200 cards, and notes have covered every other card that's shown."""
    path, couple = wedding.path, wedding.couple
    sql("""
        update card set giver_id = 'busiest', is_surprise = false where -id between 1001 and 1200;
        insert into thanked_card
        select registry_id, id, 2 from card where giver_id <> 'busiest' and not is_surprise
        """)
    for method, notes_left in [("POST", 0), ("DELETE", 1)]:
        timed(method, f"{path}/givers/busiest/thanked", couple)
        assert timed("GET", f"{path}/thank-you-list", couple)["notes_left"] == notes_left


def read_the_statement(wedding):
    assert len(timed("GET", f"{wedding.path}/credit", wedding.couple)["entries"]) == 50_000 + 9
    assert timed("GET", f"/shop{wedding.path}/credit", ADMIN)["balance_cents"] == 1000 + 999_000


def main():
    """Each step relies on what those before it have left."""
    wedding = Largest()
    refuse_another_item(wedding)
    fill_the_seats(wedding)
    add_rows(wedding)
    purchase = give(wedding)
    couples_order = earn_and_spend_credit(wedding)
    release_the_reservations(wedding)
    refuse_another_gift(wedding, couples_order)
    record_the_last_parcel(wedding, purchase)
    deliver_the_large_order(wedding)
    stop_wanting_the_busiest_item(wedding)
    read_the_lists(wedding)
    thank_the_busiest_guest(wedding)
    read_the_statement(wedding)


with server():
    main()
