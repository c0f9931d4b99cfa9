// Rolling a client's open year forward.
part of state

// The year after the open one.
pub fn Client.new_year(self) -> FinancialYear {
  year =
    Year.of(@open_year + 1) else fail error.conflict("There's no later year.", code: "last_year")
  @financial_year(year)
}

pub fn State.plan(self, access: Access, new_year: FinancialYear) -> Plan {
  // Each of the old year's documents is given a fate.
  claim every id: Text {
    if @documents.row((access.client_id, new_year.year - 1, id)) is not none {
      any decision in result.decisions { decision.id == id }
    }
  }

  claim every decision in result.decisions {
    @documents.row((access.client_id, new_year.year - 1, decision.id)) is some(document)
      and decision.is_right(
        document,
        @documents.row((access.client_id, new_year.year, decision.id)),
        new_year,
      )
  }

  claim every (_, missing) in @folder(access, new_year.year - 1).empty_places {
    result.lets_off(missing) or result.places.has(Place {
      ..missing,
      owed_from: missing.owed_from else (new_year.year - 1),
    })
  }

  closing = @folder(access, new_year.year - 1)
  never_received = closing.empty_places.map(((_, place)) => place)
  papers = history.gather(never_received, new_year, year => @past_folder(access, year))
  early = Map.of_pairs(@documents_in(access, new_year.year, :all))
  Plan(closing.documents, never_received, early, papers, new_year)
}

fn State.past_folder(self, access: Access, year: Int) -> PastFolder {
  yearly_titles = Set.of(@places_in(access, year, :yearly).map(((_, place)) => place.title.key))
  PastFolder {
    documents: @documents_in(access, year, :all),
    lasting_before: Set.of(@documents_in(access, year - 1, :lasting).map(((id, _)) => id)),
    places: if yearly_titles.is_empty() {
      []
    } else {
      @places_in(access, year, :titled_any(yearly_titles))
    },
  }
}

// Builds the next year's folder and freezes `year`. Returns false, and changes nothing, if that
// has already been done. Each claim says which of the numbered rules in NOTES.md it keeps.
pub fn State.roll_forward(edit self, access: Access, year: Year) -> Bool {
  spec client_id = access.client_id

  // Rule 4: a partner, and nobody else, can roll the open year. That freezes it.
  claim if (old @clients).row(client_id) is some(before)
      and before.first_year <= year < calendar.last_year {
    (succeeds and result) == (before.open_year == year and access.rank >= Role.partner.rank)
  }

  claim if succeeds { @has_frozen(client_id, year, old self) }

  // Rule 4: the new folder is the one that a preview rehearses.
  claim if succeeds and result and (old @clients).row(client_id) is some(before) {
    new_year = before.financial_year(year + 1)
    if (old self).rehearse(access, new_year, (old self).plan(access, new_year)) returns rehearsed {
      identical(@folder(access, year + 1), rehearsed)
    }
  }

  // Rule 1: what's still in force carries over, and nothing else does.
  claim if succeeds and result and @clients.row(client_id) is some(after) {
    @has_carried_into(client_id, after.financial_year(year + 1), old self)
  }

  // Rule 9: none of the old year's lasting documents can fill a place in the new one.
  claim if succeeds and result { @lasting_ones_fill_nothing_next_year(client_id, year) }

  // Rule 2: a second roll changes nothing at all.
  claim if (old @clients).row(client_id) is some(before) and year < before.open_year {
    identical(self, old self)
  }

  // Rule 2: the new folder gets each planned place, once, and no other.
  claim if succeeds
      and result
      and (old self).is_valid()
      and (old @clients).row(client_id) is some(before) {
    planned = (old self).plan(access, before.financial_year(year + 1)).places
    (every place in planned {
      @places.row((client_id, year + 1, place_id(client_id, place))) == place
    })
      and @has_no_other_places(client_id, year + 1, planned)
      and @asks_for_nothing_twice(client_id, year + 1)
  }

  // Rule 10: apart from a season's off months, each missing paper is owed, from the year that first
  // expected it.
  claim if succeeds and result and (old @clients).row(client_id) is some(before) {
    plan = (old self).plan(access, before.financial_year(year + 1))
    every (_, missing) in (old self).folder(access, year).empty_places {
      owed = Place { ..missing, owed_from: missing.owed_from else year }
      plan.lets_off(missing)
        or @places.row((client_id, year + 1, place_id(client_id, owed))) == owed
    }
  }

  // Rules 3 and 6: no other folder changes, and nor does what other clients' contacts see.
  claim @keeps_other_folders(client_id, year + 1, old self)
  claim @keeps_other_clients(client_id, old self)

  require_role(access.rank, :partner)
  client = error.found(@clients.get(access.client_id))
  if client.status_of(year) == :frozen { return false }
  client.require_open(year)

  new_year = client.new_year()
  @build_folder(access.client_id, new_year, @plan(access, new_year).places)
  @clients.put(access.client_id, Client { ..client, open_year: new_year.year })
  true
}

// The folder that a roll forward would give. This builds it in a copy of the tables, with the
// roll's own code, so that a preview has no rules of its own to get wrong.
pub fn State.rehearse(self, access: Access, new_year: FinancialYear, plan: Plan) -> Folder {
  var rehearsal = copy self

  // allow(lost-edit): a preview saves nothing
  rehearsal.build_folder(access.client_id, new_year, plan.places)
  rehearsal.folder(access, new_year.year)
}

fn State.build_folder(edit self, client_id: Str, new_year: FinancialYear, planned: [Place]) {
  @add_places(client_id, new_year.year, planned)
  @carry_over(client_id, new_year)
}

// If two places had the same id, `insert` would panic, where `put` would lose one of them.
fn State.add_places(edit self, client_id: Str, year: Int, planned: [Place]) {
  claim every place in planned {
    @places.row((client_id, year, place_id(client_id, place))) == place
  }

  claim every key: FolderKey {
    @places.row(key) == (old @places).row(key)
      or @places.row(key) is some(made)
        and planned.has(made)
        and key == (client_id, year, place_id(client_id, made))
  }

  for place in planned {
    @places.insert((client_id, year, place_id(client_id, place)), place)
  }
}

fn State.carry_over(edit self, client_id: Str, new_year: FinancialYear) {
  claim every key: FolderKey {
    if (key.0, key.1) != (client_id, new_year.year) {
      @documents.row(key) == (old @documents).row(key)
    }
  }

  claim @has_carried_into(client_id, new_year, old self)

  closing = new_year.year - 1
  keys = @documents.keys_in(:under((client_id, closing)))
  for done, key in keys {
    invariant every other: FolderKey {
      if (other.0, other.1) != (client_id, new_year.year) {
        @documents.row(other) == (old @documents).row(other)
      }
    }

    invariant every id: Text {
      is_carried_rightly(
        if keys[..done].has((client_id, closing, id)) {
          (old @documents).row((client_id, closing, id))
        } else {
          none
        },
        (old @documents).row((client_id, new_year.year, id)),
        @documents.row((client_id, new_year.year, id)),
        new_year,
      )
    }

    document = @documents.get(key) else panic("this loop removes no documents")
    new_key: FolderKey = (client_id, new_year.year, key.2)

    // The same file may have been uploaded early. If staff gave it an end date there, that stands.
    early = @documents.get(new_key)
    if document.lasts_into(new_year) and early?.ends is none {
      @documents.put(new_key, Document { ..document, carried_from: closing })
    } else if document.ends is not none and early is some(resent) {
      @documents.put(new_key, Document { ..resent, is_resent: true })
    }
  }
}
