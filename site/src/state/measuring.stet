// The cursors that have been placed, the unit of areas, and the table that's open under the plots.
import storage
import widgets/toasts
import ../rules/area_unit { AreaUnit }
import ../rules/cursors { Cursor, Letter, free_letter, selections, whole_span }
import ../rules/sequence { Span, Time }
import ./bench
import ./scope

pub type Dock = breaches | areas

pub var dock = Dock.breaches
var all_placed: List<Cursor> = []

// This is the same in every tab. It's kept apart from the limits, so that a change to it checks
// nothing again.
live saved_unit = storage.slot("area unit", AreaUnit.millitesla_ms)
pub live unit = @saved_unit.value

// When the sequence changes, the page may be drawn once before `start_over` has run.
pub live placed = @all_placed.filter(cursor => cursor.time <= bench.sequence.duration())
pub live parts = selections(@placed)
pub live selected = whole_span(@placed)

// The curves are read under the pointer, or without one, at the newest cursor that's in view.
pub live read_at: Time? = if scope.hovered is none {
  @placed.last_where(cursor => scope.shown.has(cursor.time))?.time
} else {
  scope.hovered
}

task start_over {
  restart on bench.sequence

  clear()
}

pub fn open_dock(chosen: Dock) { @dock = chosen }

pub fn set_unit(chosen: AreaUnit) { @saved_unit.set(chosen) }

pub fn place(time: Time) {
  @dock = :areas
  if @placed.any(cursor => cursor.time == time) { return }
  letter = free_letter(@placed) else {
    toasts.show("All six cursors are in use. Drag one, or remove one.")
    return
  }

  @all_placed.push(Cursor { letter, time })
}

// Places a cursor without a pointer, at a spot in view that doesn't have one.
pub fn place_in_view() {
  spots = [0.3, 0.7, 0.5, 0.1, 0.9, 0.4, 0.6].map(share => scope.shown.time_at(share))
  place(spots.first_where(time => @placed.all(cursor => cursor.time != time)) else spots[0])
}

pub fn move(letter: Letter, time: Time) {
  for edit cursor in @all_placed {
    if cursor.letter == letter { cursor.time = time }
  }
}

pub fn remove(letter: Letter) { @all_placed.retain(cursor => cursor.letter != letter) }

pub fn clear() { @all_placed = [] }
