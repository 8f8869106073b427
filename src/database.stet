// The tables. Every statement in the program is checked against them.
import server/db
import server/db_group
import server/db_rules
import server/idempotency_sql
import server/owned

pub type Migrations {}

// At startup the server runs any of these that it hasn't run before. To change a table, add a step
// at the end, and never edit one that has run.
pub Migrations is db.Schema {
  steps = [
    // Another app has another id, so neither starts on the other's database.
    db.app_id("c57beb0235d45792"),
    idempotency_sql.create_table,
    db.step(
      "create_account",
      """
        create table account (
          id bigserial primary key,
          name text not null,
          role text not null,
          token_hash bytea unique);
        insert into account (name, role) values ('admin', 'staff')
        """,
    ),
    db.step(
      "create_product",
      """
        create table product (
          sku text primary key,
          name text not null,
          price_cents bigint not null check (price_cents > 0))
        """,
    ),
    owned.create_memberships_table,
    db.step(
      "create_registry",
      """
        create table registry (
          id text primary key,
          title text not null,
          wedding_at timestamptz not null,
          address text not null);
        create table invitation (
          registry_id text not null references registry,
          role text not null,
          code_hash bytea not null unique,
          primary key (registry_id, role))
        """,
    ),
    db_group.create_table,
    db.step(
      "create_wish",
      """
        create table wish (
          id bigserial primary key,
          registry_id text not null references registry,
          title text not null,
          unique (registry_id, id));
        create table item (
          id bigserial primary key,
          registry_id text not null,
          wish_id bigint not null,
          alternative bigint not null,
          sku text not null,
          name text not null,
          price_cents bigint not null,
          wanted bigint not null,
          unique (registry_id, wish_id, id),
          unique (registry_id, sku),
          foreign key (registry_id, wish_id) references wish (registry_id, id))
        """,
    ),
    db.step(
      "create_gift",
      """
        create table card (
          id bigserial primary key,
          registry_id text not null references registry,
          giver_id text not null,
          note text,
          unique (registry_id, id));
        create index on card (registry_id, giver_id);
        create table gift (
          id bigserial primary key,
          registry_id text not null,
          wish_id bigint not null,
          item_id bigint not null,
          card_id bigint,
          status text not null,
          quantity bigint not null,
          expires_at timestamptz,
          unique (registry_id, id),
          foreign key (registry_id, wish_id, item_id) references item (registry_id, wish_id, id),
          foreign key (registry_id, card_id) references card (registry_id, id));
        create index on gift (registry_id, wish_id, item_id)
        """,
    ),
    db.step("add_gift_source", "alter table gift add source text not null default 'registry'"),
    db.step(
      "create_contribution",
      """
        alter table item add is_group_gift boolean not null default false;
        create table contribution (
          id bigserial primary key,
          registry_id text not null,
          wish_id bigint not null,
          item_id bigint not null,
          card_id bigint not null,
          cents bigint not null,
          status text not null,
          order_id bigint,
          check ((status = 'spent') = (order_id is not null)),
          foreign key (registry_id, wish_id, item_id) references item (registry_id, wish_id, id),
          foreign key (registry_id, card_id) references card (registry_id, id),
          foreign key (registry_id, order_id) references gift (registry_id, id));
        create index on contribution (registry_id, wish_id, item_id)
        """,
    ),
    db.step(
      "add_surprises",
      """
        alter table card
          add giver_name text not null,
          add is_surprise boolean not null,
          add reveal_at timestamptz
        """,
    ),
    db.step(
      "create_shipment",
      """
        alter table gift
          add shipped bigint not null default 0,
          add arrived bigint not null default 0,
          add returned bigint not null default 0,
          add written_off bigint not null default 0;
        create index gift_to_ship on gift (id)
          where status = 'bought' and source in ('registry', 'group')
            and quantity > shipped + written_off;
        create table shipment (
          id bigserial primary key,
          registry_id text not null,
          gift_id bigint not null,
          quantity bigint not null,
          tracking text not null,
          foreign key (registry_id, gift_id) references gift (registry_id, id));
        create index on shipment (registry_id, tracking)
        """,
    ),
    db.step(
      "create_parcel",
      """
        create table parcel (
          id bigserial primary key,
          registry_id text not null references registry,
          sku text not null,
          quantity bigint not null,
          tracking text,
          sender text,
          unannounced bigint not null,
          unique (registry_id, id),
          unique (registry_id, tracking, sku));
        create table parcel_match (
          registry_id text not null,
          parcel_id bigint not null,
          gift_id bigint not null,
          quantity bigint not null,
          foreign key (registry_id, parcel_id) references parcel (registry_id, id),
          foreign key (registry_id, gift_id) references gift (registry_id, id));
        create index on parcel_match (registry_id, parcel_id);
        create index on parcel_match (registry_id, gift_id)
        """,
    ),
    // Until this step, a write-off took unsent pieces first. An older build can't keep the count.
    db.step(
      "add_written_off_unsent",
      """
        alter table gift add written_off_unsent bigint not null default 0;
        update gift set written_off_unsent = least(written_off, quantity - shipped)
          where written_off > 0 and source in ('registry', 'group');
        drop index gift_to_ship;
        create index gift_to_ship on gift (id)
          where status = 'bought' and source in ('registry', 'group')
            and quantity > shipped + written_off_unsent
        """,
    ).block_rollback(),
    // An older build would count a piece that turned up as sold, and wouldn't write it off again.
    db.step(
      "add_turned_up",
      """
        alter table gift add turned_up bigint not null default 0;
        alter table parcel_match add was_lost boolean not null default false
        """,
    ).block_rollback(),
    // Older parcels don't say whether they named a gift, so any that could have is taken to have.
    db.step(
      "add_names_gift",
      """
        alter table parcel add names_gift boolean not null default true;
        update parcel set names_gift = false
          where unannounced > 0
            or id in (select parcel_id from parcel_match group by parcel_id having count(*) > 1)
        """,
    ),
    db.step(
      "create_credit_entry",
      """
        alter table gift add credited bigint not null default 0;
        alter table item add unique (registry_id, id);
        create table credit_entry (
          id bigserial primary key,
          registry_id text not null references registry,
          kind text not null,
          cents bigint not null check (cents <> 0),
          item_id bigint not null,
          gift_id bigint,
          foreign key (registry_id, item_id) references item (registry_id, id),
          foreign key (registry_id, gift_id) references gift (registry_id, id));
        create index on credit_entry (registry_id, gift_id)
        """,
    ),
    // An older build would leave a settled piece written off when it turned up.
    db.step(
      "add_settled_write_offs",
      """
        alter table gift
          add settled_unsent bigint not null default 0,
          add settled_lost bigint not null default 0,
          add settled_found bigint not null default 0
        """,
    ).block_rollback(),
    // An older build wouldn't tell the shop what to charge the couple.
    db.step(
      "add_payment",
      """
        alter table gift
          add credit_cents bigint,
          add charged_cents bigint,
          add check ((credit_cents is null) = (charged_cents is null))
        """,
    ).block_rollback(),
    db_rules.always(
      "credit_is_never_overdrawn",
      "registry",
      "0 <= (select coalesce(sum(cents), 0) from credit_entry where registry_id = registry.id)",
    ),
    // An older build couldn't read a pledge whose status is `credited`.
    db.step(
      "add_closed_funds",
      "alter table credit_entry add check ((kind = 'fund') = (gift_id is null))",
    ).block_rollback(),
    db.step(
      "create_thanked_card",
      """
        create table thanked_card (
          registry_id text not null,
          card_id bigint not null,
          quantity bigint not null,
          primary key (registry_id, card_id),
          foreign key (registry_id, card_id) references card (registry_id, id))
        """,
    ),
    // It's null for older parcels.
    db.step("add_match_settled", "alter table parcel_match add settled bigint"),
  ]
}
