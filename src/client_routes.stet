// The routes for the firm's clients.
import error
import json { Json }
import time
import server/http { Created, Reply, Request, Response, SignedIn, Staff }
import server/verbs { Verbs }
import ./calendar { Year }
import ./paging { Listing, PageWanted }
import ./state { Access, Client, ClientName, State, database }
import ./views { PlaceView }

pub fn add_routes(edit router: http.Router<Text>) {
  router.write("POST /clients", create)
  router.read("GET /clients", list)
  router.read("GET /clients/:client", show)
  router.read("GET /clients/:client/contacts", list_contacts)
  router.write("PUT /clients/:client/contacts/:id", add_contact)
  router.write("DELETE /clients/:client/contacts/:id", remove_contact)
  router.read("GET /owed", list_owed)
}

pub data ClientView is Json {
  id: Text,
  name: Text,
  first_month: Int,
  first_year: Int,
  open_year: Int,
}

fn ClientView.new(id: Str, client: Client) -> ClientView {
  Client { name, first_month, first_year, open_year } = client
  ClientView { id, name, first_month, first_year, open_year }
}

data NewClient is Json { name: ClientName, first_year: Year, first_month: time.Month = 1 }

fn create(caller: Staff<Text>, request: Request, new: NewClient) -> Response {
  NewClient { name, first_year, first_month } = new
  client = Client { name, first_month, first_year, open_year: first_year }
  database.write(request, caller, (state, tx) => {
    id = tx.new_id()
    state.add_client(tx, id, client)
    Created(ClientView(id, client)).respond()
  })
}

fn list(caller: SignedIn<Text>, request: Request, wanted: PageWanted) -> Listing<ClientView> {
  database.read(request, state => clients_for(state, caller, wanted))
}

pub fn clients_for(
  state: State,
  caller: SignedIn<Text>,
  wanted: PageWanted,
) -> Listing<ClientView> {
  page = state.clients_of(caller, wanted)
  Listing { items: page.items.map(((id, client)) => ClientView(id, client)), next: page.next }
}

fn show(caller: SignedIn<Text>, request: Request, client: Str) -> ClientView {
  database.read(request, state => client_for(state, caller, client))
}

pub fn client_for(state: State, caller: SignedIn<Text>, client: Str) -> ClientView {
  ClientView(client, state.reader(caller, client).client)
}

pub data ContactsView is Json { people: List<Text> }

fn list_contacts(caller: SignedIn<Text>, request: Request, client: Str) -> ContactsView {
  database.read(request, state => contacts_for(state, caller, client))
}

pub fn contacts_for(state: State, caller: SignedIn<Text>, client: Str) -> ContactsView {
  ContactsView { people: state.contacts_of(state.reader(caller, client)) }
}

fn add_contact(caller: Staff<Text>, request: Request, client: Str, id: Str) -> Response {
  database.write(request, caller, (state, tx) => {
    _ = error.found(tx.members.get(id))
    state.set_contact(state.writer(tx, client), id, is_contact: true)
    http.empty(204)
  })
}

fn remove_contact(caller: Staff<Text>, request: Request, client: Str, id: Str) -> Response {
  database.write(request, caller, (state, tx) => {
    state.set_contact(state.writer(tx, client), id, is_contact: false)
    tx.withhold_stored_responses(id)
    http.empty(204)
  })
}

data OwedView is Json { id: Text, name: Text, open_year: Int, owed: List<PlaceView> }

fn list_owed(caller: Staff<Text>, request: Request, wanted: PageWanted) -> Listing<OwedView> {
  database.read(request, state => {
    page = state.select_clients<OwedView>(caller, wanted, access => owed_by(state, access))
    Listing { items: page.items, next: page.next }
  })
}

fn owed_by(state: State, access: Access) -> OwedView? {
  owed = views.of_places(state.still_owed(access))
  if owed.is_empty() { return none }
  Client { name, open_year, .. } = access.client
  OwedView { id: access.client_id, name, open_year, owed }
}
