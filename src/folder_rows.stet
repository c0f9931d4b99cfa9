// Lists the documents or the places of one year's folder. A folder can be large, so a caller says
// which it wants. It says so with a value, and not a closure, so that `listings_agree` in
// separation.stet can cover every listing at once.
part of state

type DocumentFilter = all | lasting | titled(key: Text)
type PlaceFilter = all | yearly | titled(key: Text) | titled_any(keys: Set<Text>)

fn State.documents_in(
  self,
  access: Access,
  year: Int,
  filter: DocumentFilter,
) -> List<(Text, Document)> {
  claim every (id, document) in result { @documents.row((access.client_id, year, id)) == document }
  claim every id: Text {
    if filter is :all and @documents.row((access.client_id, year, id)) is not none {
      any (listed, _) in result { listed == id }
    }
  }

  client_id = access.client_id
  match filter {
    :all => rows_where(@documents, client_id, year, _ => true, wants_all: true)
    :lasting => rows_where(@documents, client_id, year, document => document.ends is not none)
    :titled(key) => rows_where(@documents, client_id, year, paper => paper.upload.title.key == key)
  }
}

fn State.places_in(self, access: Access, year: Int, filter: PlaceFilter) -> List<(Text, Place)> {
  client_id = access.client_id
  match filter {
    :all => rows_where(@places, client_id, year, _ => true, wants_all: true)
    :yearly => rows_where(@places, client_id, year, place => place.cadence == :yearly)
    :titled(key) => rows_where(@places, client_id, year, place => place.title.key == key)
    :titled_any(keys) => rows_where(@places, client_id, year, place => keys.has(place.title.key))
  }
}

// Returns the wanted rows, each with its id, in the order of those ids. The others aren't copied.
fn rows_where<V: Copy + Owned>(
  rows: store.Table<FolderKey, V>,
  client_id: Str,
  year: Int,
  is_wanted: pure fn(V) -> Bool,
  wants_all: Bool = false,
) -> List<(Text, V)> {
  claim every (id, value) in result {
    identical(rows.row((client_id, year, id)), some(value)) and (wants_all or is_wanted(value))
  }

  claim every id: Text {
    if rows.row((client_id, year, id)) is some(value) and (wants_all or is_wanted(value)) {
      any (listed, _) in result { listed == id }
    }
  }

  claim result.strictly_sorted((earlier, later) => earlier.0 < later.0)

  var found = List<(Text, V)>()
  for row in rows.all().under((client_id, year)) {
    invariant found.all_distinct(((id, _)) => id)
    invariant every (id, value) in found {
      identical(rows.row((client_id, year, id)), some(value))
        and (wants_all or is_wanted(value))
        and _rest.rows_left().get((client_id, year, id)) is none
    }

    invariant every id: Text {
      if rows.row((client_id, year, id)) is some(value) and (wants_all or is_wanted(value)) {
        _rest.rows_left().get((client_id, year, id)) is not none
          or any (listed, _) in found { listed == id }
      }
    }

    // A look at a stored place decodes it, so there's none if the answer is known.
    if wants_all or row.read(is_wanted) { found.push((row.key().2, row.value())) }
  }

  // They're in order already, but a proof doesn't know in what order a loop meets the rows.
  found.sort_by(((id, _)) => id[..])
  found
}
