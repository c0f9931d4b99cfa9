// How the contents of a folder are shown to callers.
import json { Json }
import time { Date }
import ./calendar { Period }
import ./documents { Document }
import ./series { Cadence, Place }

pub data DocumentView is Json {
  id: Text,
  name: Text,
  period: Period,
  size: Int,
  sha256: Text,
  ends: Date?,
  carried_from: Int?,
}

pub fn DocumentView.new(id: Str, document: Document) -> DocumentView {
  upload = document.upload
  DocumentView {
    id,
    name: upload.name,
    period: upload.period,
    size: upload.file.blob.size,
    sha256: upload.file.sha256,
    ends: document.ends,
    carried_from: document.carried_from,
  }
}

// Puts each series together, in order of time.
pub fn of_documents(documents: [(Text, Document)]) -> List<DocumentView> {
  documents
    .sorted_by(((_, document)) => (document.upload.title.text[..], document.upload.period))
    .map(((id, document)) => DocumentView(id, document))
}

pub data PlaceView is Json {
  id: Text,
  title: Text,
  cadence: Cadence,
  period: Period,
  owed_from: Int?,
}

pub fn of_places(shown: [(Text, Place)]) -> List<PlaceView> {
  shown.sorted_by(((_, place)) => (place.title.text[..], place.period)).map(((id, place)) => {
    Place { title, cadence, period, owed_from } = place
    PlaceView { id, title: title.text, cadence, period, owed_from }
  })
}
