// What it means for two States to hold the same about a client, and that the rest then makes no
// difference to that client's folders. privacy.stet builds on this.
part of state

// The two may differ in any way about other clients, and about other people.
pub spec fn State.looks_same_to(self, person_id: Str, other: State) -> Bool {
  every client_id: Text {
    is_contact = @contacts.has((person_id, client_id))
    is_contact == other.contacts.has((person_id, client_id))
      and if is_contact { @agrees_on(client_id, other) }
  }
}

pub spec fn State.has_same_contacts(self, other: State) -> Bool {
  identical(@contacts, other.contacts)
}

pub spec fn State.agrees_on(self, client_id: Str, other: State) -> Bool {
  @clients.row(client_id) == other.clients.row(client_id)
    and rows_agree_on(client_id, @documents, other.documents)
    and rows_agree_on(client_id, @places, other.places)
}

// The two may differ in any way about the client's other years.
pub spec fn State.agrees_on_year(self, client_id: Str, year: Int, other: State) -> Bool {
  rows_agree_on_year(client_id, year, @documents, other.documents)
    and rows_agree_on_year(client_id, year, @places, other.places)
}

// Whoever isn't a contact of the client that changed sees just what they saw before.
pub spec fn State.keeps_other_clients(self, changed_id: Str, before: State) -> Bool {
  every person_id: Text {
    if not @contacts.has((person_id, changed_id))
        and not before.contacts.has((person_id, changed_id)) {
      @looks_same_to(person_id, before)
    }
  }
}

spec fn rows_agree_on<V: Copy + Owned>(
  client_id: Str,
  one: store.Table<FolderKey, V>,
  other: store.Table<FolderKey, V>,
) -> Bool {
  every key: FolderKey {
    if key.0 == client_id { identical(one.row(key), other.row(key)) }
  }
}

spec fn rows_agree_on_year<V: Copy + Owned>(
  client_id: Str,
  year: Int,
  one: store.Table<FolderKey, V>,
  other: store.Table<FolderKey, V>,
) -> Bool {
  every key: FolderKey {
    if key.0 == client_id and key.1 == year { identical(one.row(key), other.row(key)) }
  }
}

// Two listings that find the same rows are the same list, since both are in the order of the ids.
proof fn listings_agree(one: State, other: State, access: Access, year: Int) {
  require one.agrees_on_year(access.client_id, year, other)
  claim every filter: DocumentFilter {
    identical(one.documents_in(access, year, filter), other.documents_in(access, year, filter))
  } by {
    same_members_sorted(
      one.documents_in(access, year, filter),
      other.documents_in(access, year, filter),
      (earlier, later) => earlier.0 < later.0,
    )
  }

  claim every filter: PlaceFilter {
    identical(one.places_in(access, year, filter), other.places_in(access, year, filter))
  } by {
    same_members_sorted(
      one.places_in(access, year, filter),
      other.places_in(access, year, filter),
      (earlier, later) => earlier.0 < later.0,
    )
  }
}

// An upload is refused by this count. A lemma couldn't suppose that the two walks return, so this
// is an ordinary function, though only proofs call it.
pub fn counts_agree(one: State, other: State, client_id: Str, year: Year) {
  claim if one.agrees_on(client_id, other) {
    one.documents.count_under((client_id, year)) == other.documents.count_under((client_id, year))
  }

  keys = one.documents.keys_in(:under((client_id, year)))
  other_keys = other.documents.keys_in(:under((client_id, year)))
  proof if one.agrees_on(client_id, other) {
    same_members_sorted(keys, other_keys, (earlier, later) => earlier < later)
  }
}

pub proof fn folders_agree(one: State, other: State, access: Access, year: Int) {
  require one.agrees_on_year(access.client_id, year, other)
  claim identical(one.folder(access, year), other.folder(access, year))

  listings_agree(one, other, access, year)
}

pub proof fn late_papers_agree(one: State, other: State, access: Access, year: Year, id: Str) {
  require one.agrees_on_year(access.client_id, year, other)
  claim every late: Document {
    one.would_fill_owed_place(access, year, id, late)
      == other.would_fill_owed_place(access, year, id, late)
  } by {
    listings_agree(one, other, access, year)
  }
}

// So a roll forward can't put anything that it learned from another client in the new folder.
pub proof fn plans_agree(one: State, other: State, access: Access, new_year: FinancialYear) {
  require one.agrees_on(access.client_id, other)
  claim identical(one.plan(access, new_year), other.plan(access, new_year))

  prove every year in 0..new_year.year {
    identical(one.past_folder(access, year), other.past_folder(access, year))
  } by {
    listings_agree(one, other, access, year)
    listings_agree(one, other, access, year - 1)
  }

  folders_agree(one, other, access, new_year.year - 1)
  listings_agree(one, other, access, new_year.year)
}
