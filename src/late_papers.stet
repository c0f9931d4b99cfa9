// Whether a late paper would fill an owed place that's still empty.
part of state

fn State.would_fill_owed_place(self, access: Access, year: Year, id: Str, late: Document) -> Bool {
  // Most uploads are near no owed place, and needn't read the folder.
  owed_ids = place_ids_near(access.client_id, late.upload)
    .filter(near => @places.get(access.key(year, near))?.owed_from is not none)
  if owed_ids.is_empty() { return false }

  // Other titles make no difference, and every other writer would wait while they were copied.
  title_key = late.upload.title.key
  expected = @places_in(access, year, :titled(title_key))
  documents = @documents_in(access, year, :titled(title_key))
  empty_before = still_empty(expected, documents).map(((empty_id, _)) => empty_id)
  empty_after = still_empty(expected, documents + [(id, late)]).map(((empty_id, _)) => empty_id)
  owed_ids.any(owed_id => empty_before.has(owed_id) and not empty_after.has(owed_id))
}
