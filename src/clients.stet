// The routes for the firm's clients.
import json { Json }
import time
import server/http { Created, Reply, Request, Response, Staff }
import server/verbs { Verbs }
import ./calendar { Year }
import ./state { Client, ClientName, database }

pub fn add_routes(edit router: http.Router<Text>) { router.write("POST /clients", create) }

data ClientView is Json { id: Text, name: Text, first_month: Int, first_year: Int, open_year: Int }

fn ClientView.new(id: Str, client: Client) -> ClientView {
  Client { name, first_month, first_year, open_year } = client
  ClientView { id, name, first_month, first_year, open_year }
}

data NewClient is Json { name: ClientName, first_year: Year, first_month: time.Month = 1 }

fn create(caller: Staff<Text>, request: Request, new: NewClient) -> Response {
  NewClient { name, first_year, first_month } = new
  client = Client { name, first_month, first_year, open_year: first_year }
  database.write(request, caller, (state, tx) => {
    id = tx.new_id()
    state.add_client(id, client)
    Created(ClientView(id, client)).respond()
  })
}
