// Who may do what. State's tables are private, and a client's rows are only given out for an
// Access, so a route can't skip the check.
part of state

pub fn require_role(rank: Int, least: Role) {
  if rank < least.rank {
    fail error.forbidden("Your role doesn't allow that.", code: "not_allowed")
  }
}

// Shows that the caller may work with one client's folders. Only `State.access` makes one.
pub check Access { pub readonly client_id: Text, pub readonly client: Client, rank: Int }

// Someone else's client gets 404, as if it didn't exist.
fn State.access(self, person_id: Str, rank: Int, client_id: Str) -> Access {
  claim succeeds
    == (@clients.has(client_id)
      and (rank >= Role.accountant.rank or @contacts.has((person_id, client_id))))

  client = error.found(@clients.get(client_id))
  if not roles.is_staff(rank) and not @contacts.has((person_id, client_id)) {
    fail error.not_found()
  }

  Access { client_id, client, rank }
}

pub fn State.reader(self, caller: http.SignedIn<Text>, client_id: Str) -> Access {
  @access(caller.id, caller.role, client_id)
}

pub fn State.writer(self, tx: Tx, client_id: Str) -> Access {
  @access(tx.user_id, tx.role, client_id)
}

// The clients that the caller may work with, each with its id.
pub fn State.clients_of(
  self,
  caller: http.SignedIn<Text>,
  wanted: PageWanted,
) -> store.Page<(Text, Client)> {
  if roles.is_staff(caller.role) { return @every_client(wanted) }
  ids = @client_ids_of(caller.id, wanted)
  store.Page { items: ids.items.map(id => (id, @reader(caller, id).client)), next: ids.next }
}

fn State.every_client(self, wanted: PageWanted) -> store.Page<(Text, Client)> {
  @clients.all().page<(Text, Client)>(wanted.from, wanted.limit, (id, client) => (id, client))
}

// A page of the clients for whom `to_item` has something. Only the last page is short, however
// large the items are.
pub fn State.select_clients<Item: Owned>(
  self,
  caller: http.Staff<Text>,
  wanted: PageWanted,
  to_item: fn(Access) -> Item?,
) -> store.Page<Item> {
  require_role(caller.role, :accountant)
  @clients.all().page<Item>(
    wanted.from,
    wanted.limit,
    (id, _) => to_item(@access(caller.id, caller.role, id)),
    max_bytes: system.no_limit,
  )
}

fn State.client_ids_of(self, person_id: Str, wanted: PageWanted) -> store.Page<Text> {
  claim if succeeds {
    every id in result.items { @contacts.has((person_id, id)) }
  }

  @contacts.all().under(person_id).page<Text>(wanted.from, wanted.limit, ((_, id), _) => id)
}

// The ids of the people who have been made this client's contacts.
pub fn State.contacts_of(self, access: Access) -> List<Text> {
  require_role(access.rank, :accountant)
  @contacts.all_with_key(it => it.client, access.client_id).keys().map(key => key.0)
}

pub fn State.set_contact(edit self, access: Access, person_id: Str, is_contact: Bool) {
  claim @keeps_other_clients(access.client_id, old self)

  require_role(access.rank, :accountant)
  key: (Text, Text) = (person_id, access.client_id)
  if is_contact { @contacts.put(key, Contact {}) } else { @contacts.remove(key) }
}

// Whoever ADMIN_NAME named when the server started. This holds their id, so that nobody can take
// their place by inviting someone of that name.
pub data Admin { id: Text? }

pub fn remove_account(edit tx: Tx, id: Str, admin: Admin) {
  // Whoever removes someone is a managing partner, and stays. Only the admin removes another.
  claim before members.remove_account(_, removed, _, _) {
    caller = old tx
    caller.role >= Role.managing_partner.rank
      and removed != caller.user_id
      and caller.members.get(removed) is some(person)
      and (person.role <= Role.partner.rank or admin.id == caller.user_id)
  }

  require_role(tx.role, :managing_partner)
  is_peer = error.found(tx.members.get(id)).role >= Role.managing_partner.rank
  if id == tx.user_id or (is_peer and admin.id != tx.user_id) {
    fail error.forbidden("You can't remove that managing partner.", code: "outranked")
  }

  members.remove_account(edit tx, id, members.allowed_by_app(), database)
}

// What a person uploaded belongs to the client, so it stays when they go.
pub fn State.forget_person(edit self, tx: Tx, person_id: Str) {
  require_role(tx.role, :managing_partner)
  _ = @contacts.remove_range(:under(person_id))
}
