// Whether a late paper would fill an owed place that's still empty.
part of state

fn State.would_fill_owed_place(self, access: Access, year: Year, id: Str, late: Document) -> Bool {
  // Most uploads are near no owed place, and needn't read the folder.
  owed_ids = place_ids_near(access.client_id, late.upload)
    .filter(near => @places.get(access.key(year, near))?.owed_from is not none)
  if owed_ids.is_empty() { return false }

  // Other titles make no difference, and every other writer would wait while they were copied.
  expected = @places_titled(access.client_id, year, late.upload.title.key)
  documents = @documents_titled(access.client_id, year, late.upload.title.key)
  empty_before = still_empty(expected, documents).map(((empty_id, _)) => empty_id)
  empty_after = still_empty(expected, documents + [(id, late)]).map(((empty_id, _)) => empty_id)
  owed_ids.any(owed_id => empty_before.has(owed_id) and not empty_after.has(owed_id))
}

fn State.places_titled(self, client_id: Str, year: Int, key: Str) -> List<(Text, Place)> {
  rows_where(@places, client_id, year, place => place.title.key == key)
}

fn State.documents_titled(self, client_id: Str, year: Int, key: Str) -> List<(Text, Document)> {
  rows_where(@documents, client_id, year, document => document.upload.title.key == key)
}

// Some of a folder's rows, each with its id. The others aren't copied.
fn rows_where<V: Copy + Owned>(
  rows: store.Table<FolderKey, V>,
  client_id: Str,
  year: Int,
  is_wanted: pure fn(V) -> Bool,
) -> List<(Text, V)> {
  claim every (id, value) in result {
    identical(rows.row((client_id, year, id)), some(value)) and is_wanted(value)
  }

  claim every id: Text {
    if rows.row((client_id, year, id)) is some(value) and is_wanted(value) {
      any (listed, _) in result { listed == id }
    }
  }

  claim result.strictly_sorted((earlier, later) => earlier.0 < later.0)

  var found = List<(Text, V)>()
  for row in rows.all().under((client_id, year)) {
    invariant found.all_distinct(((id, _)) => id)
    invariant every (id, value) in found {
      identical(rows.row((client_id, year, id)), some(value))
        and is_wanted(value)
        and _rest.rows_left().get((client_id, year, id)) is none
    }

    invariant every id: Text {
      if rows.row((client_id, year, id)) is some(value) and is_wanted(value) {
        _rest.rows_left().get((client_id, year, id)) is not none
          or any (listed, _) in found { listed == id }
      }
    }

    if row.read(is_wanted) { found.push((row.key().2, row.value())) }
  }

  // They're in order already, but a proof doesn't know in what order a loop meets the rows.
  found.sorted_by(((id, _)) => id)
}
