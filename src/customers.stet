// The customers who buy campaigns, and their contracts. A contract never changes, so that a
// campaign is always settled by the terms that it was sold under.
import error
import json { Json }
import sql { Row }
import server/db { Page, Tx }
import server/http { Created, SignedIn, Staff }
import server/row_ids { Id }
import server/verbs { Verbs }
import ./access { Contracts, Customers }
import ./contracts { CustomerRule, Price }
import ./fields { Name, Paging }

pub fn add_routes(edit router: http.Router<Text>) {
  router.change("POST /customers", add_customer)
  router.read("GET /customers", list_customers)
  router.change("POST /customers/:id/contracts", add_contract)
  router.query("GET /customers/:id/contracts", list_contracts)
}

data NewCustomer is Json { name: Name }
data Customer is Json, Row { id: Id<Customers>, name: Text }

fn add_customer(admin: Staff<Text>, edit tx: Tx, new: NewCustomer) -> Created<Customer> {
  added = tx.execute_one<Customer>("""
    insert into {access.customers_for(admin)} (name) values ({new.name})
    on conflict (name) do nothing returning *
    """)
  Created(added else fail error.conflict(code: "name_taken"))
}

fn list_customers(_: SignedIn<Text>, paging: Paging) -> Page<Customer> {
  db.page<Customer>(access.customers(), "id", paging.page())
}

// Fails with 404 if there's no such customer.
fn check_exists(edit tx: Tx, id: Id<Customers>) {
  _ = error.found(tx.find<Customer>(access.customers(), id))
}

data NewContract is Json { name: Name, rule: CustomerRule, price_per_part: Price }

data Contract is Json, Row {
  id: Id<Contracts>,
  customer_id: Id<Customers>,
  name: Text,
  rule: CustomerRule,
  price_per_part: Price,
}

fn add_contract(
  admin: Staff<Text>,
  edit tx: Tx,
  id: Id<Customers>,
  new: NewContract,
) -> Created<Contract> {
  check_exists(edit tx, id)
  added = tx.execute_one<Contract>("""
    insert into {access.contracts_for(admin)} (customer_id, name, rule, price_per_part)
    values ({id}, {new.name}, {new.rule}, {new.price_per_part})
    on conflict (customer_id, name) do nothing returning *
    """)
  Created(added else fail error.conflict(code: "name_taken"))
}

fn list_contracts(
  _: SignedIn<Text>,
  edit tx: Tx,
  id: Id<Customers>,
  paging: Paging,
) -> Page<Contract> {
  check_exists(edit tx, id)
  tx.page<Contract>(access.contracts().where("customer_id = {id}"), "id", paging.page())
}
