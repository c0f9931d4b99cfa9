// The routes for previewing and confirming a roll forward. The year in the path is the old one.
import error
import json { Json }
import time { Date }
import server/http { Request, Response, SignedIn }
import server/verbs { Verbs }
import ./calendar { Year }
import ./plans { Fate, Plan }
import ./series { Place }
import ./state { Access, State, database, require_role }
import ./views { DocumentView }

pub fn add_routes(edit router: http.Router<Text>) {
  router.read("GET /clients/:client/years/:year/roll-forward", preview)
}

data Preview is Json {
  new_year: Int,
  first_day: Date,
  last_day: Date,
  carries_over: List<DocumentView>,
  recurs: List<DocumentView>,
  lapses: List<DocumentView>,
  places: List<Place>,
}

fn Preview.new(state: State, access: Access) -> Preview {
  (plan, new_year) = (state.plan(access), access.client.new_year())
  Preview {
    new_year: new_year.year,
    first_day: new_year.first_day(),
    last_day: new_year.last_day(),
    carries_over: with_fate(plan, :carries_over),
    recurs: with_fate(plan, :recurs),
    lapses: with_fate(plan, :lapses),
    places: plan.places,
  }
}

fn with_fate(plan: Plan, fate: Fate) -> List<DocumentView> {
  decisions = plan.decisions.filter(decision => decision.fate == fate)
  views.of_documents(decisions.map(decision => (decision.id, decision.document)))
}

fn require_open(access: Access, year: Year) {
  access.require_unfrozen(year)
  if access.status_of(year) != :open {
    fail error.conflict("Roll the year before it forward first.", code: "not_open")
  }
}

fn preview(caller: SignedIn<Text>, request: Request, client: Str, year: Year) -> Preview {
  require_role(caller.role, :accountant)
  database.read(request, state => {
    access = state.reader(caller, client)
    require_open(access, year)
    Preview(state, access)
  })
}
