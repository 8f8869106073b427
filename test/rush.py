#!/usr/bin/env python3
"""Forty guests rush at one list, through two copies of the server."""
import sys
from concurrent.futures import ThreadPoolExecutor

sys.dont_write_bytecode = True
from service import ADMIN, PORT, Wedding, call, ok, server

with server(), server(PORT + 1):
    for sku in ["CUP", "PIANO", "POT", "WOK"]:
        ok("PUT", f"/shop/products/{sku}", ADMIN, {"name": sku, "price_cents": 1000})
    wedding = Wedding()
    _, [cup] = wedding.wish_for([[{"sku": "CUP", "wanted": 12}]])
    _, [piano] = wedding.wish_for([[{"sku": "PIANO", "is_group_gift": True}]])
    _, either = wedding.wish_for([[{"sku": "POT"}], [{"sku": "WOK"}]])
    guests = [wedding.add_guest(f"Guest {n}") for n in range(40)]

    def rush(request_of, accepted):
        def send(n):
            way, body = request_of(n)
            return call("POST", f"{wedding.path}/{way}", guests[n], body, PORT + n % 2)[0]

        with ThreadPoolExecutor(len(guests)) as pool:
            statuses = sorted(pool.map(send, range(len(guests))))
        assert statuses == [201] * accepted + [409] * (len(guests) - accepted), statuses

    rush(lambda n: ("purchases" if n % 3 else "reservations", {"item_id": cup}), accepted=12)
    rush(lambda n: ("contributions", {"item_id": piano, "cents": 100}), accepted=10)
    rush(lambda n: ("purchases", {"item_id": either[n // 2 % 2]}), accepted=1)

    orders = ok("GET", "/shop/orders", ADMIN)["items"]
    assert [order["to_ship"] for order in orders if order["sku"] == "PIANO"] == [1], orders

    # The piano's credit pays for one of twenty orders, each for a wish of its own.
    piano_order = next(order["id"] for order in orders if order["sku"] == "PIANO")
    ok("POST", f"/shop{wedding.path}/gifts/{piano_order}/write-offs", ADMIN, {"quantity": 1, "settle": "credit"})
    vases = []
    for n in range(20):
        ok("PUT", f"/shop/products/VASE-{n}", ADMIN, {"name": "Vase", "price_cents": 600})
        vases += wedding.wish_for([[{"sku": f"VASE-{n}"}]])[1]

    def order(n):
        return call("POST", f"{wedding.path}/orders", wedding.couple, {"item_id": vases[n]}, PORT + n % 2)[0]

    with ThreadPoolExecutor(len(vases)) as pool:
        assert sorted(pool.map(order, range(len(vases)))) == [201] + [409] * 19
    assert ok("GET", f"{wedding.path}/credit", wedding.couple)["balance_cents"] == 400

    # Only one of those who have the partner's invitation gets in.
    code = ok("POST", f"{wedding.path}/invitations", wedding.couple, {"role": "couple"})["code"]
    suitors = [ok("POST", "/sign-up", body={"name": f"Suitor {n}"})["token"] for n in range(20)]
    with ThreadPoolExecutor(len(suitors)) as pool:
        statuses = pool.map(lambda n: call("POST", "/join", suitors[n], {"code": code}, PORT + n % 2)[0],
                            range(len(suitors)))
    assert sorted(statuses) == [201] + [409] * 19
