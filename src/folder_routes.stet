// The routes for one year's folder.
import json { Json }
import time { Date }
import server/attachments
import server/http { Request, Response, SignedIn, Staff }
import server/rules
import server/saved_state { Tx }
import server/verbs { Verbs }
import ./calendar { Year }
import ./documents { Incoming, Label, Upload }
import ./state { Access, State, Status, database }
import ./views { DocumentView, PlaceView }

const max_file_bytes = 256 << 20

pub fn add_routes(edit router: http.Router<Text>) {
  router.read("GET /clients/:client/years/:year", show)
  router.with(http.Options { max_body: max_file_bytes, stream_body: true }, group => {
    group.write_stream("POST /clients/:client/years/:year/documents", upload)
  })

  router.stream("GET /clients/:client/years/:year/documents/:id", download)
  router.write("DELETE /clients/:client/years/:year/documents/:id", remove_document)
  router.write("PUT /clients/:client/years/:year/documents/:id/lasting", mark_lasting)
  router.write("DELETE /clients/:client/years/:year/documents/:id/lasting", unmark_lasting)
  router.write("PUT /clients/:client/years/:year/documents/:id/place", file_document)
  router.write("DELETE /clients/:client/years/:year/places/:id", remove_place)
}

pub data FolderView is Json {
  year: Int,
  first_day: Date,
  last_day: Date,
  status: Status,
  documents: List<DocumentView>,
  empty_places: List<PlaceView>,
}

pub fn FolderView.new(state: State, access: Access, year: Year) -> FolderView {
  claim succeeds == (access.client.first_year <= year <= access.client.open_year + 1)
  claim if succeeds {
    (dates, folder) = (access.client.financial_year(year), state.folder(access, year))
    (result.year, result.first_day, result.last_day) == (year, dates.first_day(), dates.last_day())
      and result.documents == views.of_documents(folder.documents)
      and result.empty_places == views.of_places(folder.empty_places)
  }

  financial_year = access.client.financial_year(year)
  status = access.client.status_of(year)
  folder = state.folder(access, year)
  FolderView {
    year,
    first_day: financial_year.first_day(),
    last_day: financial_year.last_day(),
    status,
    documents: views.of_documents(folder.documents),
    empty_places: views.of_places(folder.empty_places),
  }
}

fn show(caller: SignedIn<Text>, request: Request, client: Str, year: Year) -> FolderView {
  database.read(request, state => folder_for(state, caller, client, year))
}

pub fn folder_for(state: State, caller: SignedIn<Text>, client: Str, year: Year) -> FolderView {
  FolderView(state, state.reader(caller, client), year)
}

// `State.rules` keeps a frozen year's rows as they are. So nothing that's done later, in any other
// year, changes what it shows.
pub proof fn folder_shows_only_its_own_year(
  before: State,
  after: State,
  caller: SignedIn<Text>,
  client: Str,
  year: Year,
) {
  require before.agrees_on_year(client, year, after)
  claim if folder_for(before, caller, client, year) returns was {
    if folder_for(after, caller, client, year) returns now {
      now.documents == was.documents and now.empty_places == was.empty_places
    }
  }

  if before.reader(caller, client) returns access {
    state.folders_agree(before, after, access, year)
  }
}

fn upload(
  caller: SignedIn<Text>,
  edit out: http.Stream,
  request: Request,
  client: Str,
  year: Year,
  label: Label,
) {
  attachments.receive(
    request,
    rules.caller(caller),
    database.upload_folder(),
    max_file_bytes,
    edit out,
    database,
    (state, tx) => permit_upload(state, tx, client, year),
    (state, tx, file) => save_upload(edit state, tx, client, year, label, file),
  )
}

// This runs before the body is read, and returns whose quota the file counts against.
pub fn permit_upload(state: State, tx: Tx, client: Str, year: Year) -> Text {
  state.writer(tx, client).client.require_unfrozen(year)
  client
}

pub fn save_upload(
  edit state: State,
  tx: Tx,
  client: Str,
  year: Year,
  label: Label,
  file: attachments.File,
) -> Response {
  access = state.writer(tx, client)
  id = label.id_for(client, file)
  is_new =
    state.add_document(access, year, id, Incoming(label, file, access.client.financial_year(year)))
  http.json_of(if is_new { 201 } else { 200 }, DocumentView(id, state.document(access, year, id)))
}

fn download(
  caller: SignedIn<Text>,
  edit out: http.Stream,
  request: Request,
  client: Str,
  year: Year,
  id: Str,
) {
  Upload { name, file, .. } =
    database.read(request, state => download_for(state, caller, client, year, id))
  attachments.send(
    request,
    database.upload_folder(),
    file,
    "application/octet-stream",
    name,
    edit out,
  )
}

pub fn download_for(
  state: State,
  caller: SignedIn<Text>,
  client: Str,
  year: Year,
  id: Str,
) -> Upload {
  state.document(state.reader(caller, client), year, id).upload
}

fn remove_document(
  caller: SignedIn<Text>,
  request: Request,
  client: Str,
  year: Year,
  id: Str,
) -> Response {
  database.write(request, caller, (state, tx) => save_removal(edit state, tx, client, year, id))
}

pub fn save_removal(edit state: State, tx: Tx, client: Str, year: Year, id: Str) -> Response {
  state.remove_document(state.writer(tx, client), year, id)
  http.empty(204)
}

data Lasting is Json { ends: Date }

fn mark_lasting(
  caller: Staff<Text>,
  request: Request,
  client: Str,
  year: Year,
  id: Str,
  lasting: Lasting,
) -> Response {
  database.write(request, caller, (state, tx) => {
    state.set_end_date(state.writer(tx, client), year, id, lasting.ends)
    http.empty(204)
  })
}

fn unmark_lasting(
  caller: Staff<Text>,
  request: Request,
  client: Str,
  year: Year,
  id: Str,
) -> Response {
  database.write(request, caller, (state, tx) => {
    state.set_end_date(state.writer(tx, client), year, id, none)
    http.empty(204)
  })
}

data Placement is Json { place: Text }

fn file_document(
  caller: Staff<Text>,
  request: Request,
  client: Str,
  year: Year,
  id: Str,
  placement: Placement,
) -> Response {
  database.write(request, caller, (state, tx) => {
    state.file_document(state.writer(tx, client), year, id, placement.place)
    http.empty(204)
  })
}

// A Bool would also accept other spellings, such as 1.
type TrueOrFalse = Text where it is "true" | "false", "must be true or false"
data Removal is http.Query { onward: TrueOrFalse = "false" }

fn remove_place(
  caller: Staff<Text>,
  request: Request,
  client: Str,
  year: Year,
  id: Str,
  removal: Removal,
) -> Response {
  database.write(request, caller, (state, tx) => {
    access = state.writer(tx, client)
    if removal.onward == "true" {
      state.remove_places_onward(access, year, id)
    } else {
      _ = state.remove_place(access, year, id)
    }

    http.empty(204)
  })
}
