// The routes for previewing and confirming a roll forward. The year in the path is the old one.
import error
import json { Json }
import time { Date }
import server/http { Request, Response, SignedIn, Staff }
import server/saved_state { Tx }
import server/verbs { Verbs }
import ./calendar { Year }
import ./fingerprints
import ./folder_routes { FolderView }
import ./plans { Fate, Plan }
import ./roles { Role }
import ./state { Access, Client, State, database, require_role }
import ./views { DocumentView, PlaceView }

pub fn add_routes(edit router: http.Router<Text>) {
  router.read("GET /clients/:client/years/:year/roll-forward", preview)

  // Without a time limit of its own, a change is stopped after a second, which a full folder may
  // need.
  router.with(http.Options { time_limit: 60s }, group => {
    group.write("POST /clients/:client/years/:year/roll-forward", confirm)
  })
}

// `id` is a fingerprint of the rest, so a confirmation can say which preview it's for.
pub data Preview is Json {
  id: Text = "",
  new_year: Int,
  first_day: Date,
  last_day: Date,
  carries_over: List<DocumentView>,
  already_there: List<DocumentView>,
  recurs: List<DocumentView>,
  lapses: List<DocumentView>,
  documents: List<DocumentView>,  // All that the new folder will have, including early uploads.
  empty_places: List<PlaceView>,
  never_received: List<PlaceView>,  // The old year's empty places, which are about to be frozen.
}

fn Preview.new(state: State, access: Access) -> Preview {
  claim if succeeds {
    result.id == fingerprints.of([access.client_id, json.encode(Preview { ..result, id: "" })])
  }

  claim if succeeds {
    year = access.client.new_year()
    folder = state.rehearse(access, year, state.plan(access, year))
    (result.new_year, result.first_day, result.last_day)
        == (year.year, year.first_day(), year.last_day())
      and result.documents == views.of_documents(folder.documents)
      and result.empty_places == views.of_places(folder.empty_places)
  }

  new_year = access.client.new_year()
  plan = state.plan(access, new_year)
  new_folder = state.rehearse(access, new_year, plan)
  never_received = state.folder(access, access.client.open_year).empty_places
  shown = Preview {
    new_year: new_year.year,
    first_day: new_year.first_day(),
    last_day: new_year.last_day(),
    carries_over: with_fate(plan, :carries_over),
    already_there: with_fate(plan, :already_there),
    recurs: with_fate(plan, :recurs),
    lapses: with_fate(plan, :lapses),
    documents: views.of_documents(new_folder.documents),
    empty_places: views.of_places(new_folder.empty_places),
    never_received: views.of_places(never_received),
  }

  Preview { ..shown, id: fingerprints.of([access.client_id, json.encode(shown)]) }
}

fn with_fate(plan: Plan, fate: Fate) -> List<DocumentView> {
  decisions = plan.decisions.filter(decision => decision.fate == fate)
  views.of_documents(decisions.map(decision => (decision.id, decision.document)))
}

fn preview(caller: SignedIn<Text>, request: Request, client: Str, year: Year) -> Preview {
  database.read(request, state => preview_for(state, caller, client, year))
}

pub fn preview_for(state: State, caller: SignedIn<Text>, client: Str, year: Year) -> Preview {
  require_role(caller.role, :accountant)
  access = state.reader(caller, client)
  access.client.require_open(year)
  Preview(state, access)
}

data Confirmation is Json { preview: Text }
data Rolled is Json { frozen_year: Int, new_year: Int }

fn confirm(
  caller: Staff<Text>,
  request: Request,
  client: Str,
  year: Year,
  confirmation: Confirmation,
) -> Response {
  require_role(caller.role, :partner)
  database.write(request, caller, (state, tx) => {
    is_new = roll_as_previewed(edit state, tx, client, year, confirmation.preview)
    http.json_of(if is_new { 201 } else { 200 }, Rolled { frozen_year: year, new_year: year + 1 })
  })
}

// Returns false if the year has already been rolled forward.
pub fn roll_as_previewed(
  edit state: State,
  tx: Tx,
  client: Str,
  year: Year,
  preview_id: Str,
) -> Bool {
  // The new folder is shown just as the preview with that id showed it.
  claim if succeeds and result {
    shown = Preview(old state, (old state).writer(tx, client))
    folder = FolderView(state, state.writer(tx, client), year + 1)
    shown.id == preview_id
      and (folder.year, folder.first_day, folder.last_day)
        == (shown.new_year, shown.first_day, shown.last_day)
      and folder.documents == shown.documents
      and folder.empty_places == shown.empty_places
  }

  // A partner who sends the id of the current preview is never refused.
  claim if (old state).writer(tx, client) returns access {
    if tx.role >= Role.partner.rank
        and access.client.first_year <= year == access.client.open_year {
      if Preview(old state, access) returns shown {
        (succeeds and result) == (shown.id == preview_id)
      }
    }
  }

  claim if fails or not result { identical(state, old state) }

  access = state.writer(tx, client)
  if access.client.status_of(year) == :open and Preview(state, access).id != preview_id {
    fail error.conflict("The folder has changed since that preview.", code: "stale_preview")
  }

  if not state.roll_forward(access, year) { return false }

  prove Preview(old state, access).id == preview_id and access.client.new_year().year == year + 1

  // The preview and the roll both give the folder that was rehearsed.
  prove identical(
    state.folder(access, year + 1),
    (old state).rehearse(
      access,
      access.client.new_year(),
      (old state).plan(access, access.client.new_year()),
    ),
  )
  true
}
