// Which of a folder's places are still empty. That's worked out from the folder's documents each
// time, so removing a wrong upload empties its place again.
import ./calendar { Period }
import ./documents { Document, Upload }
import ./fingerprints
import ./series { Cadence, PaperKey, Place }

// A folder has at most one place for each title and period, since they make up its id. That begins
// with the period, so that a folder's places are stored, and so filled, oldest first.
pub fn place_id(client_id: Str, place: Place) -> Text {
  id_for(client_id, place.title.key, place.period)
}

fn id_for(client_id: Str, title_key: Str, period: Period) -> Text {
  fingerprint = fingerprints.of([client_id, title_key, "{period}"])
  "{period.first}-{fingerprint}"
}

// Any place that this upload could fill would be given one of these ids.
pub fn place_ids_near(client_id: Str, upload: Upload) -> List<Text> {
  nearby(upload.period, Cadence.yearly.slack)
    .map(period => id_for(client_id, upload.title.key, period))
}

// A document fills one place at most.
//
// `places` are filled in the order of their ids. Don't sort them by period here: some stored ids
// are only fingerprints, and their frozen years have to go on showing what they did.
pub fn still_empty(places: [(Text, Place)], documents: [(Text, Document)]) -> List<(Text, Place)> {
  claim every empty in result { places.has(empty) }

  // A place stays empty unless its title is on a document that was neither carried nor sent again.
  claim every (id, place) in places {
    result.has((id, place)) or any (_, document) in documents {
      document.upload.title.key == place.title.key
        and document.carried_from is none
        and not document.is_resent
    }
  }

  // A place is filled by any other document with its title and period, unless it has a twin.
  claim if has_no_twins(places) {
    every (_, place) in result {
      every (_, document) in documents {
        document.upload.title.key != place.title.key
          or document.upload.period != place.period
          or document.carried_from is not none
          or document.is_resent
      }
    }
  }

  match_up(places, documents).empty
}

// Each paper that fills a place from a month out, and that place's period.
pub type Slips = Map<PaperKey, Period>

pub fn slips_in(places: [(Text, Place)], documents: [(Text, Document)]) -> Slips {
  match_up(places, documents).slips
}

data Matching { empty: List<(Text, Place)>, slips: Slips }

fn match_up(places: [(Text, Place)], documents: [(Text, Document)]) -> Matching {
  var unused = Set<PaperKey>(), slips = Slips()
  for at, (_, document) in documents {
    invariant every (_, seen) in documents[..at] {
      if seen.can_fill_place() { unused.has(seen.paper_key()) }
    }

    if document.can_fill_place() { unused.add(document.paper_key()) }
  }

  without_exact_match = fill(places, edit unused, edit slips, _ => 0)
  empty = fill(without_exact_match, edit unused, edit slips, place => place.cadence.slack)
  Matching { empty, slips }
}

pub spec fn has_no_twins(places: [(Text, Place)]) -> Bool {
  places.all_distinct(((_, place)) => place.paper_key())
}

// Returns the places that are left.
fn fill(
  places: [(Text, Place)],
  edit unused: Set<PaperKey>,
  edit slips: Slips,
  slack: fn(Place) -> Int,
) -> List<(Text, Place)> {
  spec is_exact = has_no_twins(places) and every (_, place) in places { slack(place) == 0 }

  claim (old unused).has_all(unused)
  claim every (id, place) in places {
    result.has((id, place)) or any key in old unused { key.title_key == place.title.key }
  }

  claim every empty in result { places.has(empty) }
  claim if is_exact {
    every (_, place) in result { not (old unused).has(place.paper_key()) }
  }

  var left = List<(Text, Place)>()
  for at, (id, place) in places {
    invariant if is_exact {
      (every (_, later) in places[at..] {
        unused.has(later.paper_key()) == (old unused).has(later.paper_key())
      }) and every (_, empty) in left { not (old unused).has(empty.paper_key()) }
    }

    periods = nearby(place.period, slack(place))
    if periods.first_where(period => unused.has(PaperKey { title_key: place.title.key, period }))
        is some(period) {
      key = PaperKey { title_key: place.title.key, period }
      _ = unused.swap_remove(key)
      if period != place.period { slips[key] = place.period }
    } else {
      left.push((id, place))
    }
  }

  left
}

fn nearby(period: Period, months: Int) -> List<Period> {
  claim if months == 0 { result == [period] }

  List.filled_by(2 * months + 1, at => at - months).filter_map(shift => period.plus_months(shift))
}
