// What the browser remembers between visits.
import json { Json }
import storage
import widgets/toasts
import ../rules/passenger { Seat }
import ../rules/service { Service, Train }
import ../rules/stars { Stars }
import ./attempt { Attempt, Work }
import ./salvage

// Only the work is kept, since a train's timetable can be made again. Seats that were saved before
// hints were counted may have had one.
data Draft { train: Train, seats: List<Seat?>, is_hinted: Bool = true }
Draft is Json

// `visited` has the latest train of each service, with the latest of all at the end. `is_salvaged`
// is true from when some of the record can't be read until it's saved again.
//
// `awards` has a train once for each star of its best. It's saved as "finished", where a record
// from before there were stars has each solved puzzle once, which therefore reads as one star.
data Diary {
  visited: List<Train> = [],
  drafts: List<Draft> = [],
  awards: List<Train> = [],
  is_salvaged: Bool = false,
}

Diary is Json { awards as "finished" }

live saved = storage.slot("dinosaur-commute", Diary {}, from_text: read)

const lists: List<Text> = ["visited", "drafts", "finished"]

// An entry that can't be read costs only itself.
fn read(record: Str) -> Diary? {
  json.try_decode<Diary>(record) else Diary {
    visited: salvage.entries<Train>(record, "visited", lists),
    drafts: salvage.entries<Draft>(record, "drafts", lists),
    awards: salvage.entries<Train>(record, "finished", lists),
    is_salvaged: true,
  }
}

// Saving drops whatever couldn't be read, so the tab that does it is the one to say so. Each visit
// is saved, so that's usually as the page opens.
fn write(make_change: pure fn(edit Diary)) {
  has_lost_work = @saved.change(diary => {
    make_change(edit diary)
    replace(edit diary.is_salvaged, false)
  })

  if has_lost_work {
    toasts.show(
      "Some saved work couldn't be read, and has been lost.",
      kind: :warning,
      duration: 0s,
    )
  }
}

pub live last_train = @saved.value.visited.last() else Train { service: :dawn, day: 1 }

pub fn best(train: Train) -> Stars { stars.best(@saved.value.awards, train) }

pub fn total_stars() -> Int { stars.total(@saved.value.awards) }

pub fn latest(service: Service) -> Train {
  @saved.value.visited.first_where(it => it.service == service) else Train { service, day: 1 }
}

pub fn note_visit(train: Train) {
  write(diary => {
    diary.visited.retain(it => it.service != train.service)
    diary.visited.push(train)
  })
}

pub fn note_stars(attempt: Attempt) {
  (train, earned) = (attempt.train, attempt.earnings())
  write(diary => stars.award(edit diary.awards, train, earned))
}

pub fn save(attempt: Attempt) {
  Work { seats, is_hinted } = attempt.work()
  write(diary => {
    diary.drafts.retain(it => it.train != attempt.train)
    diary.drafts.push(Draft { train: attempt.train, seats, is_hinted })
  })
}

// What's saved may be from another version of the page, so each seat has to be allowed afresh.
pub fn work_on(train: Train) -> Work {
  draft = @saved.value.drafts.first_where(it => it.train == train) else return Work {}
  Work { seats: draft.seats, is_hinted: draft.is_hinted }
}

pub fn restore(train: Train) -> Attempt { Attempt(train, work_on(train)) }

// A tab that has been asleep may not have heard what the others saved.
pub fn read_again() { @saved.read_again() }
