// The customers who buy campaigns.
import error
import json { Json }
import sql { Row }
import server/db { Page, Tx }
import server/http { Created, SignedIn, Staff }
import server/row_ids { Id }
import server/verbs { Verbs }
import ./access { Customers }
import ./fields { Name, Paging }

pub fn add_routes(edit router: http.Router<Text>) {
  router.change("POST /customers", add_customer)
  router.read("GET /customers", list_customers)
}

data NewCustomer is Json { name: Name }
data Customer is Json, Row { id: Id<Customers>, name: Text }

fn add_customer(admin: Staff<Text>, edit tx: Tx, new: NewCustomer) -> Created<Customer> {
  added = tx.execute_one<Customer>("""
    insert into {access.customers_for(admin)} (name) values ({new.name})
    on conflict (name) do nothing returning *
    """)
  Created(added else fail error.conflict(code: "name_taken"))
}

fn list_customers(_: SignedIn<Text>, paging: Paging) -> Page<Customer> {
  db.page<Customer>(access.customers(), "id", paging.page())
}
