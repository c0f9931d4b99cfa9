// What's kept about a file.
import time { Date }
import server/attachments
import server/http
import ./calendar { FinancialYear, Period }
import ./fingerprints
import ./names/names
import ./series { PaperKey, Place, SeriesKey }
import ./titles { Title }

pub type FileName = Text
  where not it.is_blank()
      and it.size <= 255
      and not it.chars.any(char => char.is_unsafe_to_print() or char is '/' | '\\'),
    "must have 1 to 255 bytes, and no slashes or control characters"

// The title and period are worked out on arrival, and change only if staff file it in a place.
pub data Upload { name: FileName, title: Title, period: Period, file: attachments.File }

// A document that has an end date is a lasting one. `carried_from` is the year that a roll
// forward copied it from. The copy shares that year's file, but has its own end date.
pub data Document {
  upload: Upload,
  ends: Date? = none,
  carried_from: Int? = none,

  // It was uploaded again, though the year before has it as a lasting one. That's decided once that
  // year is frozen. It's stored, so that the places that an older release filled stay filled.
  is_resent: Bool = false,
}

// Last year's insurance policy isn't this year's renewal, however it got here.
pub fn Document.can_fill_place(self) -> Bool { @carried_from is none and not @is_resent }

pub fn Document.lasts_into(self, year: FinancialYear) -> Bool {
  @ends is some(ends) and calendar.is_in_force(ends, year)
}

pub fn Document.paper_key(self) -> PaperKey {
  PaperKey { title_key: @upload.title.key, period: @upload.period }
}

pub fn Document.series_key(self) -> SeriesKey { SeriesKey(@upload.title, @upload.period) }

// Returns none if that's off the calendar.
pub fn Document.a_year_earlier(self) -> Document? {
  Document { ..self, upload: Upload { ..@upload, period: try @upload.period.plus_months(-12) } }
}

pub fn Document.after_filing(self, place: Place) -> Document {
  Document { ..self, upload: Upload { ..@upload, title: place.title, period: place.period } }
}

// What an uploader says about a file.
pub data Label is http.Query { name: FileName, period: Period? }

// A document has the same id in every year's folder.
pub fn Label.id_for(self, client_id: Str, file: attachments.File) -> Text {
  fingerprints.of([client_id, @name, @period.map(period => "{period}") else "", file.sha256])
}

// A file that has just been sent. If its sender gave no year, its period is only a guess.
pub data Incoming { upload: Upload, has_year: Bool }

// The period is the one that was given, or else the one in the name, or else the folder's year.
pub fn Incoming.new(label: Label, file: attachments.File, folder: FinancialYear) -> Incoming {
  reading = names.read(label.name, folder)
  period = label.period else reading.period else folder.period()
  Incoming {
    upload: Upload { name: label.name, title: reading.title, period, file },
    has_year: label.period is not none or reading.has_year,
  }
}
