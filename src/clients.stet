// The companies that the agency films for.
import json { Json }
import sql { Row }
import server/db { Page, Tx }
import server/http { Created }
import server/row
import server/row_ids { Id }
import server/verbs { Verbs }
import ./access { Clients, Finance, Staff }
import ./fields { Name, Paging }

pub fn add_routes(edit router: http.Router<Text>) {
  router.query("GET /clients", list_clients)
  router.change("POST /clients", add_client)
}

data NewClient is Json { name: Name }
data Client is Json, Row { id: Id<Clients>, name: Text }

fn list_clients(staff: Staff, edit tx: Tx, paging: Paging) -> Page<Client> {
  tx.page<Client>(access.clients(staff), "id", paging.page())
}

fn add_client(finance: Finance, edit tx: Tx, new: NewClient) -> Created<Client> {
  Created(
    row.required(
      tx.execute_one<Client>(
        "insert into {access.editable_clients(finance)} (name) values ({new.name}) returning *"
      )
    )
  )
}
