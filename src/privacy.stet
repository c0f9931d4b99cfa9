// Proves that a contact learns nothing of any client but their own. Each proof takes two States
// that differ in whatever else, and shows that a request gets the same reply or refusal from both.
// Nothing calls this code.
import error
import server/attachments
import server/http { SignedIn }
import server/saved_state { Tx }
import ./calendar { Year }
import ./client_routes { client_for, clients_for, contacts_for }
import ./documents { Label }
import ./folder_routes { download_for, folder_for, permit_upload, save_removal, save_upload }
import ./paging { PageWanted }
import ./roll_routes { preview_for }
import ./state { State }

// The routes that someone outside the firm can reach. Before you add one, prove it below.
pub spec fn accounts_for(route: Str) -> Bool {
  is_proved = route is "GET /clients" | "GET /clients/:client" | "GET /clients/:client/contacts"
    | "GET /clients/:client/years/:year" | "GET /clients/:client/years/:year/documents/:id"
    | "GET /clients/:client/years/:year/roll-forward"
    | "POST /clients/:client/years/:year/documents"
    | "DELETE /clients/:client/years/:year/documents/:id"

  reads_no_client =
    route is "POST /join" | "POST /login" | "POST /logout" | "PUT /password" | "GET /healthz"
  is_proved or reads_no_client
}

type Outcome<T> = replied(T) | refused(error.Error)

fn outcome<T>(reply: fn() -> T fails error.Error) -> Outcome<T> {
  :replied(reply() catch refusal { return :refused(refusal) })
}

// This doesn't call `roles.is_staff`, or a mistake there would change the rule along with the code.
spec fn is_outside_firm(rank: Int) -> Bool { rank <= 0 }

pub proof fn reads_tell_nothing(
  one: State,
  other: State,
  caller: SignedIn<Text>,
  client: Str,
  year: Year,
  id: Str,
) {
  require is_outside_firm(caller.role), one.looks_same_to(caller.id, other)

  claim identical(
    outcome(() => client_for(one, caller, client)),
    outcome(() => client_for(other, caller, client)),
  )
  claim identical(
    outcome(() => contacts_for(one, caller, client)),
    outcome(() => contacts_for(other, caller, client)),
  )
  claim identical(
    outcome(() => folder_for(one, caller, client, year)),
    outcome(() => folder_for(other, caller, client, year)),
  )
  claim identical(
    outcome(() => download_for(one, caller, client, year, id)),
    outcome(() => download_for(other, caller, client, year, id)),
  )
  claim identical(
    outcome(() => preview_for(one, caller, client, year)),
    outcome(() => preview_for(other, caller, client, year)),
  )

  if one.reader(caller, client) returns access { state.folders_agree(one, other, access, year) }
}

// The store doesn't say which rows are on which page, so this can't let other people's rows among
// the contacts differ.
pub proof fn client_list_tells_nothing(
  one: State,
  other: State,
  caller: SignedIn<Text>,
  wanted: PageWanted,
) {
  require is_outside_firm(caller.role), one.looks_same_to(caller.id, other)
  require one.has_same_contacts(other)

  claim identical(
    outcome(() => clients_for(one, caller, wanted)),
    outcome(() => clients_for(other, caller, wanted)),
  )
}

// ## Writes

// The two States also look the same afterward, so no series of requests can tell them apart.
pub fn an_upload_tells_nothing(
  edit one: State,
  edit other: State,
  tx: Tx,
  client: Str,
  year: Year,
  label: Label,
  file: attachments.File,
) -> ProofOnly<Bool> fails nothing {
  claim result

  spec looked_same = is_outside_firm(tx.role) and one.looks_same_to(tx.user_id, other)
  state.counts_agree(one, other, client, year)
  proof if looked_same and one.writer(tx, client) returns access {
    state.late_papers_agree(one, other, access, year, label.id_for(client, file))
  }

  permits = (
    outcome(() => permit_upload(one, tx, client, year)),
    outcome(() => permit_upload(other, tx, client, year)),
  )
  reply = outcome(() => save_upload(edit one, tx, client, year, label, file))
  other_reply = outcome(() => save_upload(edit other, tx, client, year, label, file))
  proof_only(
    if looked_same {
      identical(permits.0, permits.1)
        and identical(reply, other_reply)
        and one.looks_same_to(tx.user_id, other)
    }
  )
}

pub fn a_removal_tells_nothing(
  edit one: State,
  edit other: State,
  tx: Tx,
  client: Str,
  year: Year,
  id: Str,
) -> ProofOnly<Bool> fails nothing {
  claim result

  spec looked_same = is_outside_firm(tx.role) and one.looks_same_to(tx.user_id, other)
  reply = outcome(() => save_removal(edit one, tx, client, year, id))
  other_reply = outcome(() => save_removal(edit other, tx, client, year, id))
  proof_only(
    if looked_same {
      identical(reply, other_reply) and one.looks_same_to(tx.user_id, other)
    }
  )
}
