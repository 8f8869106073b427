// A wedding registry's HTTP API, on Postgres. Any number of copies can share the database.
// NOTES.md lists the rules that must always hold, and README.md says what checks each of them.

import cores
import keys
import settings
import system
import server/config
import server/db { Db, Tx }
import server/http
import ./access { Role }
import ./accounts
import ./cards
import ./catalog
import ./database
import ./fulfillment
import ./giving
import ./ledger
import ./list
import ./orders
import ./parcels
import ./registries
import ./reports
import ./store
import ./suggestions
import ./thanks

// Only these functions write to the database. So a card is written by the two in cards.stet, and a
// wish by `store.update`.
claim never uses Db.write except [
  accounts.add_account,
  accounts.add_customer,
  accounts.replace_token,
  cards.end_surprise,
  cards.sign,
  catalog.set_product,
  fulfillment.ship,
  ledger.add,
  parcels.add_parcel,
  parcels.rematch,
  parcels.remove_parcel,
  registries.add_registry,
  registries.change_registry,
  registries.invite,
  registries.join,
  store.update,
  thanks.add_note,
  thanks.forget_notes,
]

// A couple can't be the Shop, so `revealed` is the only one of these that their requests can call.
claim never uses access.all_cards except [cards.all_for_shop, cards.revealed]

// Nothing ends a surprise but its giver's request to reveal it.
claim never uses cards.end_surprise except [giving.reveal_card]

fn add_routes(edit router: http.Router<Text>) {
  accounts.add_routes(edit router)
  catalog.add_routes(edit router)
  registries.add_routes(edit router)

  // These load whole wishes, which for the largest registry comes close to the usual CPU limit.
  router.with(http.Options { cpu: 2s }, group => {
    list.add_routes(edit group)
    giving.add_routes(edit group)
    reports.add_routes(edit group)
    fulfillment.add_routes(edit group)
    ledger.add_routes(edit group)
    orders.add_routes(edit group)
    parcels.add_routes(edit group)
    suggestions.add_routes(edit group)
    thanks.add_routes(edit group)
  })

  router.health("/healthz", () => true)
}

// HOSTS lists the names that the server answers to, and DATABASE_URL names the database.
fn main() {
  system.private_file_modes()  // so that this machine's other users can't read what it saves
  host = settings.host("HOST") else "127.0.0.1"
  port = settings.port("PORT") else 8080
  admin_token = Keys.get("ADMIN_TOKEN") else fail config.invalid("ADMIN_TOKEN", "it isn't set")
  if not keys.has_min_size(admin_token, 16) {
    fail config.invalid("ADMIN_TOKEN", "it's under 16 bytes, so it could be guessed")
  }

  http_config = http.Config { max_body: 65_536, staff_role: Int(Role.staff) }

  // Check the settings first, since a migration can't be undone.
  http_config.validate(host)

  // Every write to a registry first locks it, when access.stet admits the caller. So a rush of
  // guests take turns, and what a handler has checked is still true when it commits.
  var opened = db.open_from_settings(db.all_read_committed())
  opened.migrate<database.Migrations>()

  // Up to four cores serve requests. They share what's created above, and the database's
  // connections.
  cores.each(config.core_count(port), _ => {
    with Db = opened {
      http.serve(
        host,
        port,
        http_config,
        request => access.sign_in(request, admin_token),
        http.json_errors,
        add_routes,
      )
    }
  })
}
