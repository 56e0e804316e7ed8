// Settles bulk text campaigns. From attempts, delivery receipts and carrier invoices, it works out
// customer credits, carrier disputes and margins. NOTES.md lists the rules that must always hold.

import cores
import keys
import settings
import system
import server/config
import server/db { Db }
import server/http
import server/slots
import ./access { Role }
import ./accounts
import ./attempts
import ./campaigns
import ./carrier_credits
import ./carriers
import ./credit_notes
import ./customers
import ./database
import ./documents
import ./invoices
import ./margins
import ./messages
import ./notices
import ./receipts
import ./reconcile
import ./withdrawals
import ./write_offs

// A writer holds a connection while it waits for its turn. So each queues for a slot first, or many
// of them would leave no connection for reads.
claim before access.take_turn(_) inside slots.run_when_free { true }

fn add_routes(edit router: http.Router<Text>) {
  accounts.add_routes(edit router)
  customers.add_routes(edit router)
  carriers.add_routes(edit router)
  campaigns.add_routes(edit router)
  attempts.add_routes(edit router)
  withdrawals.add_routes(edit router)
  receipts.add_routes(edit router)
  messages.add_routes(edit router)
  invoices.add_routes(edit router)
  margins.add_routes(edit router)
  credit_notes.add_routes(edit router)
  notices.add_routes(edit router)
  carrier_credits.add_routes(edit router)
  write_offs.add_routes(edit router)
  router.health("/healthz", () => true)
}

fn main() { serve(documents.Limit {}) }

// HOSTS lists the names that the server answers to, and DATABASE_URL names the database.
fn serve(limit: documents.Limit) {
  system.private_file_modes()  // so that this machine's other users can't read what it saves
  host = settings.host("HOST") else "127.0.0.1"
  port = settings.port("PORT") else 8080
  admin_token = Keys.get("ADMIN_TOKEN") else fail config.invalid("ADMIN_TOKEN", "it isn't set")
  if not keys.has_min_size(admin_token, 16) {
    fail config.invalid("ADMIN_TOKEN", "it's under 16 bytes, so it could be guessed")
  }

  http_config = http.Config { max_body: 65_536, staff_role: Int(Role.admin) }

  // Check the settings first, since a migration can't be undone.
  http_config.validate(host)

  // Writers take turns by a lock (access.take_turn), so each has to see what the last one saved
  // while it waited. A serializable transaction wouldn't, and a long upload would be run again.
  var opened = db.open_from_settings(db.all_read_committed())
  opened.migrate<database.Migrations>()
  with Db = opened { reconcile.catch_up() }

  // Up to four cores serve requests. They share what's created above, and the database's
  // connections. Each has its own copy of anything that's created inside this call.
  cores.each(config.core_count(port), _ => {
    with Db = opened, settings.Given = settings.give(limit) {
      http.serve(
        host,
        port,
        http_config,
        request => access.sign_in(request, admin_token),
        http.json_errors,
        add_routes,
      )
    }
  })
}
