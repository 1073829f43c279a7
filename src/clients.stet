// The companies that the agency films for.
import json { Json }
import sql { Row }
import server/db { Tx }
import server/http { Created }
import server/row
import server/row_ids { Id }
import server/verbs { Verbs }
import ./access { Clients, Finance }
import ./fields { Name }

pub fn add_routes(edit router: http.Router<Text>) { router.change("POST /clients", add_client) }

data NewClient is Json { name: Name }
data Client is Json, Row { id: Id<Clients>, name: Text }

fn add_client(finance: Finance, edit tx: Tx, new: NewClient) -> Created<Client> {
  Created(
    row.required(
      tx.execute_one<Client>(
        "insert into {access.editable_clients(finance)} (name) values ({new.name}) returning *"
      )
    )
  )
}
