// The stored data, and the rules that every change has to follow.
part access, folder_rows, folders, late_papers, roll_terms, rolling, separation

import error
import system
import time
import server/http
import server/members
import server/saved_state { Tx }
import server/store
import ./calendar { FinancialYear, Year }
import ./documents { Document, Incoming, Upload }
import ./history { PastFolder }
import ./paging { PageWanted }
import ./places { has_no_twins, place_id, place_ids_near, still_empty }
import ./plans { Decision, Plan }
import ./roles { Role }
import ./series { Place }

pub type ClientName = Text where not it.is_blank() and it.size <= 255, "must have 1 to 255 bytes"

// The years from `first_year` up to `open_year` are frozen, and `open_year` is the next to be.
pub data Client { name: ClientName, first_month: time.Month, first_year: Year, open_year: Year }

// A contact is someone outside the firm who may use a client's folders. Its key says it all.
data Contact {}
data ContactIndexes { client: store.Index<Text> }

ContactIndexes is store.Indexes<(Text, Text), Contact> {
  fn add_keys(edit self, key: (Text, Text), _contact: Contact) { @client.add(key.1) }
}

// A client's id, a year, and an id within that year's folder.
type FolderKey = (Text, Int, Text)

pub type State {
  clients: store.Table<Text, Client> = store.Table(),
  documents: store.Table<FolderKey, Document> = store.Table(),
  places: store.Table<FolderKey, Place> = store.Table(),

  // By person and client.
  contacts: store.Table<(Text, Text), Contact, store.InMemory, ContactIndexes> = store.Table(),
}

pub State is store.Tables

pub const database = saved_state.Database<State>.new()

pub State is saved_state.Stored {
  keeps_members = true
  keeps_files = true

  // This runs after every change, whichever route made it. If a rule is broken, nothing is saved.
  // Each is also proved, for every route.
  fn rules(before: State, after: State, edit tx: Tx) {
    // A new table won't compile until it's listed here.
    State { clients, documents, places, contacts } = after
    is_staff = roles.is_staff(tx.role)

    frozen_stays = documents.all_changes(before.documents, (key, _, _) => after.is_unfrozen(key))
      and places.all_changes(before.places, (key, _, _) => after.is_unfrozen(key))
    kept_frozen_stays = tx.keeps_rule("nothing changes a frozen year", frozen_stays)
    proved require kept_frozen_stays

    never_thaws = clients.all_changes(before.clients, (_, was, now) => {
      earlier = was else return true
      now is some(later)
        and later.open_year >= earlier.open_year
        and later.first_year == earlier.first_year
        and later.first_month == earlier.first_month
    })

    kept_never_thaws = tx.keeps_rule("a frozen year is never thawed, moved or removed", never_thaws)
    proved require kept_never_thaws

    partners_freeze = tx.role >= Role.partner.rank
      or clients.all_changes(before.clients, (_, was, now) => {
        now?.open_year == (was?.open_year else now?.first_year)
      })

    kept_partners_freeze = tx.keeps_rule("only a partner freezes a year", partners_freeze)
    proved require kept_partners_freeze

    staff_keep_clients = is_staff or clients.all_changes(before.clients, (_, _, _) => false)
    kept_staff_keep_clients =
      tx.keeps_rule("only staff change the list of clients", staff_keep_clients)
    proved require kept_staff_keep_clients

    staff_keep_contacts = is_staff or contacts.all_changes(before.contacts, (_, _, _) => false)
    kept_staff_keep_contacts =
      tx.keeps_rule("only staff choose a client's contacts", staff_keep_contacts)
    proved require kept_staff_keep_contacts

    staff_keep_places = is_staff or places.all_changes(before.places, (_, _, _) => false)
    kept_staff_keep_places = tx.keeps_rule("only staff change a folder's places", staff_keep_places)
    proved require kept_staff_keep_places

    only_own_folders = is_staff
      or documents.all_changes(before.documents, ((client_id, _, _), _, _) => {
        before.contacts.has((tx.user_id, client_id))
      })

    kept_only_own_folders =
      tx.keeps_rule("a contact changes only their own client's folders", only_own_folders)
    proved require kept_only_own_folders

    staff_keep_end_dates =
      is_staff or documents.all_changes(before.documents, (_, was, now) => was?.ends == now?.ends)
    kept_staff_keep_end_dates =
      tx.keeps_rule("only staff decide how long a document lasts", staff_keep_end_dates)
    proved require kept_staff_keep_end_dates

    staff_file_documents = is_staff or documents.all_changes(before.documents, (_, was, now) => {
      was is none or now is none or was?.upload == now?.upload
    })

    kept_staff_file_documents =
      tx.keeps_rule("only staff change a document's title or period", staff_file_documents)
    proved require kept_staff_file_documents

    places_wait =
      places.all_changes(before.places, (key, _, now) => now is none or after.has_opened(key))
    kept_places_wait = tx.keeps_rule("a year has no places until it's rolled into", places_wait)
    proved require kept_places_wait

    // A roll forward has its own claim about what was uploaded before it.
    renewals_wait = documents.all_changes(before.documents, (key, was, now) => {
      starts_filling = now?.can_fill_place() == true and was?.can_fill_place() != true
      not (starts_filling and after.has_opened(key) and after.was_lasting_last_year(key))
    })

    kept_renewals_wait = tx.keeps_rule("last year's lasting document fills no place", renewals_wait)
    proved require kept_renewals_wait

    if not tx.skips_proof {
      proved require if before.is_valid() { after.is_valid() }
    }
  }
}

// A roll forward relies on finding no places in the new year.
pub spec fn State.is_valid(self) -> Bool {
  every key: FolderKey {
    if @places.row(key) is not none { @has_opened(key) }
  }
}

pub proof fn new_state_is_valid() { claim State {}.is_valid() }

fn State.has_opened(self, key: FolderKey) -> Bool {
  (client_id, year, _) = key
  @clients.get(client_id) is some(client) and year <= client.open_year
}

fn State.is_unfrozen(self, key: FolderKey) -> Bool {
  (client_id, year, _) = key
  @clients.get(client_id) is some(client) and year >= client.open_year
}

pub fn State.add_client(edit self, tx: Tx, id: Str, take client: Client) {
  claim @keeps_other_clients(id, old self)

  require_role(tx.role, :accountant)
  @clients.insert(id, client)
}
