// Rows that an earlier build wrote.
import sql { Sql }
import server/scenarios
import server/test_db
import ./scene { Wedding, admin, to_ship, with_server_after, with_token }

with scenarios

// Returns the migrations that came before the first whose statement has these words.
fn migrations_before(words: Str) -> List<db.Step> {
  at = Migrations.steps.find_where(step => step.statement().with_placeholders().contains(words))
    else panic("a migration has those words")
  Migrations.steps[..at]
}

// Ann wants 20 cups. The rows go in just before the migration that has the words in
// `next_change`, and the server runs the rest.
fn with_old_rows(rows: Sql, next_change: Str = "gift add written_off_unsent", scene: fn(Wedding)) {
  registry: Sql = """
    insert into account (name, role, token_hash) values ('Ann', 'customer', sha256('anns-token'));
    insert into registry values ('tenant:old', 'Ann and Al', '2027-01-01', 'Here');
    insert into st_seat (tenant, who, role) values ('tenant:old', '2', 'couple');
    insert into wish (registry_id, title) values ('tenant:old', 'Cups');
    insert into item (registry_id, wish_id, alternative, sku, name, price_cents, wanted)
      values ('tenant:old', 1, 0, 'CUP', 'cup', 900, 20)
    """
  with_server_after([registry, rows], migrations: migrations_before(next_change), () => {
    scene(Wedding {
      couple: with_token("ann", "anns-token"),
      path: "/registries/tenant:old",
      guest_code: "",
    })
  })
}

test "an old write-off is taken to have been of unsent pieces first" {
  rows: Sql = """
    insert into gift (registry_id, wish_id, item_id, source, status, quantity, shipped, written_off)
    values ('tenant:old', 1, 1, 'registry', 'bought', 5, 2, 1),
      ('tenant:old', 1, 1, 'registry', 'bought', 4, 3, 2),
      ('tenant:old', 1, 1, 'outside', 'bought', 2, 0, 1)
    """
  with_old_rows(rows, wedding => {
    expect to_ship() == [2] and wedding.still_wanted() == [13]

    // These are the pieces that are on the way.
    for (order, n) in [(1, 2), (2, 2)] {
      expect wedding.write_off(order, "\{\"quantity\":{n + 1},\"shipped\":true}").status() == 409
      expect wedding.write_off(order, "\{\"quantity\":{n},\"shipped\":true}").status() == 200
    }

    expect wedding.ship(1, 2, "T1").status() == 200
  })
}

test "old returns and write-offs earn nothing, and the rest of their gift can be settled" {
  rows: Sql = """
    insert into gift
      (registry_id, wish_id, item_id, source, status, quantity, shipped, arrived, returned, written_off)
    values ('tenant:old', 1, 1, 'registry', 'bought', 3, 3, 1, 1, 1)
    """
  with_old_rows(rows, wedding => {
    expect wedding.entries() == [] and wedding.never_arrived() == [1]
    expect wedding.write_off(1, `{"quantity":1,"settle":"credit"}`).status() == 200
    expect wedding.entries() == ["write_off 900"] and wedding.never_arrived() == [1]
  })
}

test "an old gift starts with no note, and can be ticked off" {
  rows: Sql = """
    insert into card (registry_id, giver_id, giver_name, is_surprise)
    values ('tenant:old', '3', 'Bo', false);
    insert into gift (registry_id, wish_id, item_id, card_id, source, status, quantity, arrived)
    values ('tenant:old', 1, 1, 1, 'outside', 'bought', 1, 1)
    """
  with_old_rows(rows, wedding => {
    (couple, path) = (wedding.couple, wedding.path)
    expect couple.get("{path}/thank-you-list").int_at("notes_left") == 1
    expect couple.post("{path}/givers/3/thanked", "").status() == 204
    expect couple.get("{path}/thank-you-list").int_at("notes_left") == 0
  })
}

test "the database itself refuses to overdraw the credit" {
  with_old_rows("select 1", wedding => {
    _ = wedding.write_off(wedding.order(1, 1, 900).int_at("id"), `{"quantity":1,"settle":"credit"}`)
    with db.Pool = db.new_pool(), db.Db = test_db.of_scene() {
      expect not is_accepted(cents: -901)
      expect is_accepted(cents: -900)
    }

    expect wedding.balance() == 0
  })
}

fn is_accepted(cents: Int) -> Bool {
  db.transaction(tx => {
    tx.execute("""
      insert into credit_entry (registry_id, kind, cents, item_id, gift_id)
      values ('tenant:old', 'order', {cents}, 1, 1)
      """)
    true
  }) catch _ {
    false
  }
}

test "an old parcel is matched afresh by its shipment, unless it could have named a gift" {
  rows: Sql = """
    insert into gift (registry_id, wish_id, item_id, source, status, quantity, arrived)
    values ('tenant:old', 1, 1, 'registry', 'bought', 9, 0),
      ('tenant:old', 1, 1, 'unannounced', 'bought', 1, 1),
      ('tenant:old', 1, 1, 'outside', 'bought', 3, 3),
      ('tenant:old', 1, 1, 'outside', 'bought', 1, 1);
    insert into parcel (registry_id, sku, quantity, tracking, unannounced)
    values ('tenant:old', 'CUP', 1, 'T1', 1), ('tenant:old', 'CUP', 2, 'T2', 0),
      ('tenant:old', 'CUP', 2, 'T3', 0);
    insert into parcel_match (registry_id, parcel_id, gift_id, quantity)
    values ('tenant:old', 1, 2, 1), ('tenant:old', 2, 3, 2), ('tenant:old', 3, 3, 1),
      ('tenant:old', 3, 4, 1)
    """
  with_old_rows(rows, wedding => {
    expect wedding.ship(1, 1, "T1").int_at("arrived") == 1
    expect wedding.ship(1, 2, "T2").int_at("arrived") == 1
    expect wedding.ship(1, 2, "T3").int_at("arrived") == 3
    expect wedding.bought() == 13 and wedding.never_arrived() == [1, 3, 4]
  })
}

test "removing an old parcel writes a settled piece off again first, and only once" {
  // Of three lost cups, the settled one and another have turned up.
  rows: Sql = """
    insert into gift (registry_id, wish_id, item_id, source, status, quantity, shipped, arrived,
      written_off, turned_up, credited, settled_found)
    values ('tenant:old', 1, 1, 'registry', 'bought', 3, 3, 2, 1, 2, 1, 1);
    insert into parcel (registry_id, sku, quantity, unannounced)
    values ('tenant:old', 'CUP', 1, 0), ('tenant:old', 'CUP', 1, 0);
    insert into parcel_match (registry_id, parcel_id, gift_id, quantity, was_lost)
    values ('tenant:old', 1, 1, 1, true), ('tenant:old', 2, 1, 1, true)
    """
  with_old_rows(rows, next_change: "parcel_match add settled", wedding => {
    (couple, path) = (wedding.couple, wedding.path)
    expect wedding.remove_parcel(wedding.unpack(`{"sku":"CUP","gift_id":1}`)).status() == 204
    expect not couple.get("{path}/gifts").contains("settled")
    for parcel in [1, 2] {
      expect wedding.remove_parcel_by_id(parcel).status() == 204
      expect couple.get("{path}/gifts").int_at("gifts.0.settled") == 1
    }
  })
}
