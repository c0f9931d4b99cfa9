// Reading and changing the documents and places in one year's folder.
part of state

// This keeps a folder small enough to be rolled forward in one change.
pub const max_documents = 5000

// An upcoming year hasn't been rolled into yet, but already takes uploads.
pub type Status = frozen | open | upcoming

pub fn Client.status_of(self, year: Year) -> Status {
  if year < @first_year or year > @open_year + 1 { fail error.not_found() }
  if year < @open_year { :frozen } else if year == @open_year { :open } else { :upcoming }
}

pub fn Client.require_unfrozen(self, year: Year) {
  if @status_of(year) == :frozen { fail error.conflict("That year is frozen.", code: "frozen") }
}

pub fn Client.require_open(self, year: Year) {
  @require_unfrozen(year)
  if @status_of(year) != :open {
    fail error.conflict("Roll the year before it forward first.", code: "not_open")
  }
}

pub fn Client.financial_year(self, year: Year) -> FinancialYear {
  claim result.year == year and result.first_month == @first_month  // The roll's claims use this.

  FinancialYear { year, first_month: @first_month }
}

fn Access.key(self, year: Year, id: Str) -> FolderKey { (@client_id, year, id) }

pub fn State.document(self, access: Access, year: Year, id: Str) -> Document {
  error.found(@documents.get(access.key(year, id)))
}

// Returns false, and changes nothing, if the folder already has this document.
pub fn State.add_document(
  edit self,
  access: Access,
  year: Year,
  id: Str,
  take incoming: Incoming,
) -> Bool {
  claim @keeps_other_clients(access.client_id, old self)
  claim if (old @documents).has(access.key(year, id)) { identical(self, old self) }

  access.client.require_unfrozen(year)
  if @documents.has(access.key(year, id)) { return false }
  if @documents.count_under((access.client_id, year)) >= max_documents {
    fail error.conflict("That folder is full.", code: "folder_full")
  }

  @documents.insert(access.key(year, id), @new_document(access, year, id, incoming))
  true
}

// A paper with no year is for the year before, if that one's is still owed.
fn State.new_document(
  self,
  access: Access,
  year: Year,
  id: Str,
  take incoming: Incoming,
) -> Document {
  // A year that the sender gave is never changed, and a guess is moved back by one year at most.
  claim result.upload.period == incoming.upload.period
    or not incoming.has_year and incoming.upload.period.plus_months(-12) == result.upload.period

  // An early upload is judged by the roll, since the open year's end dates may still change.
  is_resent = year == access.client.open_year and @was_lasting_last_year(access.key(year, id))
  document = Document { upload: incoming.upload, is_resent }
  if incoming.has_year { return document }
  late = document.a_year_earlier() else return document
  if @would_fill_owed_place(access, year, id, late) { late } else { document }
}

fn State.was_lasting_last_year(self, key: FolderKey) -> Bool {
  (client_id, year, id) = key
  @documents.get((client_id, year - 1, id))?.ends is not none
}

pub fn State.remove_document(edit self, access: Access, year: Year, id: Str) {
  claim @keeps_other_clients(access.client_id, old self)

  access.client.require_unfrozen(year)
  if @document(access, year, id).ends is not none { require_role(access.rank, :accountant) }
  @documents.remove(access.key(year, id))
}

// With none, the document is no longer a lasting one.
pub fn State.set_end_date(edit self, access: Access, year: Year, id: Str, ends: time.Date?) {
  claim @keeps_other_clients(access.client_id, old self)

  require_role(access.rank, :accountant)
  access.client.require_unfrozen(year)
  @documents.put(access.key(year, id), Document { ..@document(access, year, id), ends })
}

// The document takes the place's title and period, and so fills it.
pub fn State.file_document(edit self, access: Access, year: Year, id: Str, target_id: Str) {
  spec filed_key = access.key(year, id)
  spec target = (old @places).row(access.key(year, target_id))

  claim @keeps_other_clients(access.client_id, old self)
  claim if fails { identical(self, old self) }

  // Staff can file any document in any place of its folder, but for last year's lasting ones.
  claim succeeds
    == (access.rank >= Role.accountant.rank
      and access.client.first_year <= year
      and access.client.open_year <= year <= access.client.open_year + 1
      and target is not none
      and (old @documents).row(filed_key) is some(was)
      and was.carried_from is none
      and not was.is_resent
      and (old @documents).row((access.client_id, year - 1, id))?.ends is none)

  // Only that document's title and period change.
  claim identical(self, State { ..old self, documents: @documents })
  claim every key: FolderKey {
    if key != filed_key { @documents.row(key) == (old @documents).row(key) }
  }

  claim if succeeds and target is some(place) and (old @documents).row(filed_key) is some(was) {
    upload = Upload { ..was.upload, title: place.title, period: place.period }
    @documents.row(filed_key) == Document { ..was, upload }
  }

  // The folder doesn't go on asking for it. A roll never builds one that asks for a paper twice.
  claim if succeeds and @asks_for_nothing_twice(access.client_id, year) {
    every (empty_id, _) in @folder(access, year).empty_places { empty_id != target_id }
  }

  require_role(access.rank, :accountant)
  access.client.require_unfrozen(year)
  document = @document(access, year, id)
  place = error.found(@places.get(access.key(year, target_id)))

  // A copy that an older release left has no mark, but counts toward no series either.
  if not document.can_fill_place() or @was_lasting_last_year(access.key(year, id)) {
    fail error.conflict("Last year's lasting document can't be filed.", code: "from_last_year")
  }

  @documents.put(access.key(year, id), document.after_filing(place))
}

pub data Folder { documents: List<(Text, Document)>, empty_places: List<(Text, Place)> }

pub fn State.folder(self, access: Access, year: Int) -> Folder {
  documents = @documents_in(access, year, :all)
  expected = @places_in(access, year, :all)
  Folder { empty_places: still_empty(expected, documents), documents }
}

// The open year's owed places that are still empty.
pub fn State.still_owed(self, access: Access) -> List<(Text, Place)> {
  @folder(access, access.client.open_year).empty_places
    .filter(((_, place)) => place.owed_from is not none)
}

// This is for a document that turns out not to be coming. Returns the place that was removed.
pub fn State.remove_place(edit self, access: Access, year: Year, id: Str) -> Place {
  claim @keeps_other_clients(access.client_id, old self)

  require_role(access.rank, :accountant)
  access.client.require_unfrozen(year)
  place = error.found(@places.get(access.key(year, id)))
  @places.remove(access.key(year, id))
  place
}

// This is for a series that has ended. Its later places go too, unless they've been filled.
pub fn State.remove_places_onward(edit self, access: Access, year: Year, id: Str) {
  claim @keeps_other_clients(access.client_id, old self)

  // It removes that place and the later empty ones of its series, and changes no other.
  claim if succeeds {
    empty = (old self).folder(access, year).empty_places
    (old @places).row(access.key(year, id)) is some(named) and every key: FolderKey {
      is_written_off = key == access.key(year, id) or any (empty_id, later) in empty {
        key == access.key(year, empty_id)
          and later.title.key == named.title.key
          and later.period.month_count() == named.period.month_count()
          and later.period > named.period
      }

      @places.row(key) == if is_written_off { none } else { (old @places).row(key) }
    }
  }

  // Find these first, since removing a filled place may free its document to fill another.
  empty_places = @folder(access, year).empty_places
  first = @remove_place(access, year, id)
  for (empty_id, place) in empty_places {
    if place.series_key() == first.series_key() and place.period > first.period {
      @places.remove(access.key(year, empty_id))
    }
  }
}
