// A campaign is a set of messages that were sold under one contract.
import error
import json { Json }
import sql { Row }
import server/db { Page, Tx }
import server/http { Created, SignedIn }
import server/row_ids { Id }
import server/verbs { Verbs }
import ./access { Campaigns, Contracts }
import ./fields { Name, Paging }

pub fn add_routes(edit router: http.Router<Text>) {
  router.change("POST /campaigns", add_campaign)
  router.read("GET /campaigns", list_campaigns)
}

data NewCampaign is Json { name: Name, contract_id: Id<Contracts> }
pub data Campaign is Json, Row { id: Id<Campaigns>, name: Text, contract_id: Id<Contracts> }

fn add_campaign(_: SignedIn<Text>, edit tx: Tx, new: NewCampaign) -> Created<Campaign> {
  contract_id = error.check_field(
    "contract_id",
    tx.one<Int>("select id from {access.contracts()} where id = {new.contract_id}"),
    "is no contract's id",
  )
  added = tx.execute_one<Campaign>("""
    insert into {access.campaigns()} (contract_id, name) values ({contract_id}, {new.name})
    on conflict (contract_id, name) do nothing returning *
    """)
  Created(added else fail error.conflict(code: "name_taken"))
}

fn list_campaigns(_: SignedIn<Text>, paging: Paging) -> Page<Campaign> {
  db.page<Campaign>(access.campaigns(), "id", paging.page())
}

// Fails with 404 if there's no such campaign.
pub fn get(edit tx: Tx, id: Id<Campaigns>) -> Campaign {
  error.found(tx.find<Campaign>(access.campaigns(), id))
}
