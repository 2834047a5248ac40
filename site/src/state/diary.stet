// What the browser remembers between visits.
import json { Json }
import storage
import ../rules/passenger { Seat }
import ../rules/service { Service, Train }
import ./attempt { Attempt }

// Only the seats are kept, since a train's timetable can be made again.
data Draft { train: Train, seats: List<Seat?> }

// `visited` has the latest train of each service, with the latest of all at the end.
data Diary { visited: List<Train> = [], drafts: List<Draft> = [], finished: List<Train> = [] }
Diary is Json

live saved = storage.slot("dinosaur-commute", Diary {})

pub live last_train = @saved.value.visited.last() else Train { service: :dawn, day: 1 }
pub live finished = @saved.value.finished

pub fn latest(service: Service) -> Train {
  @saved.value.visited.first_where(it => it.service == service) else Train { service, day: 1 }
}

pub fn note_visit(train: Train) {
  @saved.change(diary => {
    diary.visited.retain(it => it.service != train.service)
    diary.visited.push(train)
  })
}

pub fn note_finish(train: Train) {
  @saved.change(diary => if not diary.finished.has(train) { diary.finished.push(train) })
}

pub fn save(attempt: Attempt) {
  @saved.change(diary => {
    diary.drafts.retain(it => it.train != attempt.train)
    diary.drafts.push(Draft { train: attempt.train, seats: attempt.plan.seats() })
  })
}

// What's saved may be from another version of the page, so each seat has to be allowed afresh.
pub fn seats_of(train: Train) -> List<Seat?> {
  @saved.value.drafts.first_where(it => it.train == train)?.seats else []
}

pub fn restore(train: Train) -> Attempt { Attempt(train, seats_of(train)) }

// A tab that has been asleep may not have heard what the others saved.
pub fn read_again() { @saved.read_again() }
