#!/usr/bin/env python3
"""Fills a registry to its limits, with every gift on one wish, and calls the routes that load it."""
import os
import subprocess
import sys
import time

sys.dont_write_bytecode = True
from service import ADMIN, Wedding, call, ok, server

LONG = "語" * 200


def sql(statements):
    command = ["psql", "-q", "-v", "ON_ERROR_STOP=1", os.environ["DATABASE_URL"]]
    subprocess.run(command, input=statements.encode(), check=True)


def timed(method, path, token, body=None):
    start = time.monotonic()
    value = ok(method, path, token, body)
    print(f"{time.monotonic() - start:5.2f} s  {method} {path.split('/')[-1]}", flush=True)
    return value


with server():
    sql(f"insert into product select 'P' || n, '{LONG}', 1000 from generate_series(0, 2000) n")
    wedding = Wedding()
    path, couple, guest = wedding.path, wedding.couple, wedding.add_guest(LONG)
    items = [{"sku": f"P{n}", "wanted": 1000, "is_group_gift": n == 1} for n in range(2000)]
    wish, ids = wedding.wish_for([items[n:n + 20] for n in range(0, 100, 20)])
    for n in range(100, 2000, 100):
        wedding.wish_for([items[at:at + 20] for at in range(n, n + 100, 20)])
    one_more = {"title": "More", "alternatives": [{"items": [{"sku": "P2000"}]}]}
    assert call("POST", f"{path}/wishes", couple, one_more)[1]["code"] == "too_many_items"

    sql(f"""
        insert into st_seat (tenant, who, role)
        select '{wedding.id}', 'guest ' || n, 'guest' from generate_series(2, 1999) n
        """)
    wedding.add_guest("The 2,000th")
    latecomer = ok("POST", "/sign-up", body={"name": "The 2,001st"})["token"]
    assert call("POST", "/join", latecomer, {"code": wedding.code})[1]["code"] == "registry_full"

    # The routes would take minutes to add these: 1,000 reservations of one item, 8,990 gifts that
    # have half arrived, an order of 1,000 pieces, 4,999 parcels that nobody announced, and
    # 50,000 entries of credit, which nothing limits.
    sql(f"""
        insert into card (id, registry_id, giver_id, giver_name, note, is_surprise)
        select -n, '{wedding.id}', 'guest ' || n % 2000, '{LONG}', repeat('語', 500), n % 9 = 0
        from generate_series(1, 9990) n;
        insert into gift (registry_id, wish_id, item_id, card_id, source, status, quantity, expires_at)
        select '{wedding.id}', {wish}, {ids[0]}, -n, 'registry', 'reserved', 1, now() + '1 day'
        from generate_series(1, 1000) n;
        insert into gift (registry_id, wish_id, item_id, card_id, source, status, quantity, arrived)
        select '{wedding.id}', {wish}, {ids[2]} + n % 17, -n, 'outside', 'bought', 2, 1
        from generate_series(1001, 9990) n;
        insert into gift (registry_id, wish_id, item_id, source, status, quantity, arrived)
        select '{wedding.id}', {wish}, {ids[2]}, 'unannounced', 'bought', 1, 1
        from generate_series(1, 4999);
        insert into gift (id, registry_id, wish_id, item_id, source, status, quantity)
        values (-1, '{wedding.id}', {wish}, {ids[3]}, 'registry', 'bought', 1000);
        insert into parcel (registry_id, sku, quantity, sender, unannounced)
        select '{wedding.id}', 'P2', 1, '{LONG}', 1 from generate_series(1, 4999);
        insert into credit_entry (registry_id, kind, cents, item_id, gift_id)
        select '{wedding.id}', kind, cents, {ids[3]}, -1
        from generate_series(1, 25000), (values ('return', 1000), ('order', -1000)) pair (kind, cents);
        analyze
        """)

    order = timed("POST", f"{path}/purchases", guest, {"item_id": ids[19]})["id"]
    timed("POST", f"{path}/reservations", guest, {"item_id": ids[19]})
    timed("POST", f"{path}/contributions", guest, {"item_id": ids[1], "cents": 1000})

    # These are six of the registry's gifts: two pledges and four orders.
    timed("POST", f"{path}/contributions", guest, {"item_id": ids[1], "cents": 900})
    timed("POST", f"{path}/items/{ids[1]}/close-fund", couple)
    timed("POST", f"{path}/contributions", guest, {"item_id": ids[1], "cents": 400})
    assert timed("POST", f"{path}/orders", couple, {"item_id": ids[1]})["credit_cents"] == 600
    most = {"item_id": ids[19], "quantity": 998, "max_charge_cents": 998_000}
    timed("POST", f"{path}/orders/{timed('POST', f'{path}/orders', couple, most)['id']}/cancel", couple)
    own = f"/shop{path}/gifts/{timed('POST', f'{path}/orders', couple, most)['id']}"
    timed("POST", f"{own}/shipments", ADMIN, {"quantity": 998, "tracking": "T0"})
    timed("POST", f"{own}/returns", ADMIN, {"quantity": 997, "arrived": False, "settle": "replace"})

    # This releases 1,000 reservations, which are then put back for the report to release.
    reserved = f"{path}/items/{ids[0]}"
    assert call("PATCH", reserved, couple, {"wanted": 0})[1]["code"] == "would_release"
    timed("PATCH", reserved, couple, {"wanted": 0, "confirm": True})
    timed("PATCH", reserved, couple, {"wanted": 1000})
    sql("update gift set status = 'reserved' where status = 'released'")

    report = {"item_id": ids[0], "quantity": 1000}
    assert call("POST", f"{path}/outside-purchases", guest, report)[1]["code"] == "would_release"
    timed("POST", f"{path}/outside-purchases", guest, {**report, "confirm": True})
    assert call("POST", f"{path}/purchases", guest, {"item_id": ids[19]})[1]["code"] == "too_many_gifts"
    assert call("POST", f"{path}/orders", couple, {"item_id": ids[18]})[1]["code"] == "too_many_gifts"
    last = {"quantity": 1, "settle": "replace"}
    assert call("POST", f"{own}/write-offs", ADMIN, last)[1]["code"] == "too_many_gifts"
    timed("POST", f"{own}/write-offs", ADMIN, {**last, "settle": "credit"})

    timed("POST", f"/shop{path}/gifts/{order}/shipments", ADMIN, {"quantity": 1, "tracking": "T1"})
    parcel = timed("POST", f"{path}/parcels", couple, {"sku": "P2", "quantity": 1000})["parcel"]
    assert call("POST", f"{path}/parcels", couple, {"sku": "P2"})[1]["code"] == "too_many_parcels"
    timed("DELETE", f"{path}/parcels/{parcel['id']}", couple)

    # This parcel is first taken for hundreds of outside purchases. Later it's lost, and turns up.
    early, large = {"sku": "P3", "quantity": 1000, "tracking": "T2"}, f"/shop{path}/gifts/-1"
    parcel = timed("POST", f"{path}/parcels", couple, early)["parcel"]
    assert timed("POST", f"{large}/shipments", ADMIN, {"quantity": 999, "tracking": "T2"})["arrived"] == 999
    timed("DELETE", f"{path}/parcels/{parcel['id']}", couple)
    timed("POST", f"{large}/write-offs", ADMIN, {"quantity": 999, "shipped": True, "settle": "credit"})
    parcel = timed("POST", f"{path}/parcels", couple, early)["parcel"]
    assert parcel["unannounced"] == 1
    timed("DELETE", f"{path}/parcels/{parcel['id']}", couple)
    timed("PATCH", f"{path}/items/{ids[2]}", couple, {"wanted": 0})

    listed = timed("GET", f"{path}/wishes", guest)["items"]
    assert listed[0]["alternatives"][0]["items"][0]["reserved"] == 0
    assert timed("GET", f"{path}/suggestions", guest)["items"][0]["progress"] == "set_begun"
    assert len(timed("GET", f"{path}/my-gifts", guest)["cards"]) == 6
    assert len(timed("GET", f"{path}/gifts", couple)["gifts"]) == 8990 + 4999 + 7
    assert len(timed("GET", f"/shop{path}/gifts", ADMIN)["gifts"]) == 8990 + 4999 + 7
    assert len(timed("GET", f"{path}/never-arrived", couple)["gifts"]) == 8990 + 6
    assert len(timed("GET", f"{path}/thank-you-list", couple)["givers"]) == 2001

    # One guest has 200 cards, and notes have covered every other card that's shown.
    sql("""
        update card set giver_id = 'busiest', is_surprise = false where -id between 1001 and 1200;
        insert into thanked_card
        select registry_id, id, 2 from card where giver_id <> 'busiest' and not is_surprise
        """)
    for method, notes_left in [("POST", 0), ("DELETE", 1)]:
        timed(method, f"{path}/givers/busiest/thanked", couple)
        assert timed("GET", f"{path}/thank-you-list", couple)["notes_left"] == notes_left

    assert len(timed("GET", f"{path}/credit", couple)["entries"]) == 50_000 + 9
    assert timed("GET", f"/shop{path}/credit", ADMIN)["balance_cents"] == 1000 + 999_000
