// The carriers, and the routes that we send by. Each route has one contract, which never changes,
// so that what was sent is always judged by the terms that it was sent under.
import error
import json { Json }
import sql { Row }
import server/db { Page, Tx }
import server/http { Created, SignedIn, Staff }
import server/row_ids { Id }
import server/verbs { Verbs }
import ./access { Carriers, Routes }
import ./contracts { CarrierRule, Price }
import ./fields { Name, Paging, Reference }

pub fn add_routes(edit router: http.Router<Text>) {
  router.change("POST /carriers", add_carrier)
  router.read("GET /carriers", list_carriers)
  router.change("POST /carriers/:id/routes", add_route)
  router.query("GET /carriers/:id/routes", list_routes)
}

data NewCarrier is Json { name: Name }
data Carrier is Json, Row { id: Id<Carriers>, name: Text }

fn add_carrier(admin: Staff<Text>, edit tx: Tx, new: NewCarrier) -> Created<Carrier> {
  added = tx.execute_one<Carrier>("""
    insert into {access.carriers_for(admin)} (name) values ({new.name})
    on conflict (name) do nothing returning *
    """)
  Created(added else fail error.conflict(code: "name_taken"))
}

fn list_carriers(_: SignedIn<Text>, paging: Paging) -> Page<Carrier> {
  db.page<Carrier>(access.carriers(), "id", paging.page())
}

// Fails with 404 if there's no such carrier.
pub fn check_exists(edit tx: Tx, id: Id<Carriers>) {
  _ = error.found(tx.find<Carrier>(access.carriers(), id))
}

// An upload of attempts knows a route by its name alone, so no two carriers can share one.
data NewRoute is Json { name: Reference, rule: CarrierRule, price_per_part: Price }

data Route is Json, Row {
  id: Id<Routes>,
  carrier_id: Id<Carriers>,
  name: Text,
  rule: CarrierRule,
  price_per_part: Price,
}

fn add_route(admin: Staff<Text>, edit tx: Tx, id: Id<Carriers>, new: NewRoute) -> Created<Route> {
  check_exists(edit tx, id)
  added = tx.execute_one<Route>("""
    insert into {access.routes_for(admin)} (carrier_id, name, rule, price_per_part)
    values ({id}, {new.name}, {new.rule}, {new.price_per_part})
    on conflict (name) do nothing returning *
    """)
  Created(added else fail error.conflict(code: "name_taken"))
}

fn list_routes(_: SignedIn<Text>, edit tx: Tx, id: Id<Carriers>, paging: Paging) -> Page<Route> {
  check_exists(edit tx, id)
  tx.page<Route>(access.routes().where("carrier_id = {id}"), "id", paging.page())
}
