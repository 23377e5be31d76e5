// Who may do what. A press may do anything with its own rows, and nothing with another's. Handlers
// look inside rows only through these functions.

import error
import server/http
import server/private_rows { Private, Reader }
import server/saved_state { Tx }
import ./review { Draft }
import ./roster { Roster }
import ./state { SavedSheet, State }
import ./style { Style }
import ./volume { Chapter, Volume }

// Who is asking. The field is private, so that handlers can't read a row themselves.
pub check Viewer { reader: Reader }

pub fn viewer_for(caller: http.SignedIn<Text>) -> Viewer {
  claim result.reader.owner == caller.id

  Viewer { reader: private_rows.read_as(caller.id) }
}

// Who a change is for, which a handler can't set. Use this inside a change.
pub fn writer_for(tx: Tx) -> Viewer {
  claim result.reader.owner == tx.user_id

  Viewer { reader: private_rows.read_as(tx.user_id) }
}

pub fn Viewer.press(self) -> Str { @reader.owner }

pub fn Viewer.key(self, volume_id: Str) -> (Text, Text) { (@press(), volume_id) }

pub fn Viewer.chapter_key(self, volume_id: Str, number: Int) -> (Text, Text, Int) {
  (@press(), volume_id, number)
}

// Another press's row gets 404, as if it didn't exist.
pub fn Viewer.open<T: Copy + Owned>(self, stored: Private<T>) -> T {
  claim if succeeds { stored.owner == @reader.owner }

  row = stored.read(@reader) else fail error.not_found()
  row
}

// For the rules, which can't fail. It's none if there's no row, or it's another press's.
pub fn Viewer.peek<T: Copy + Owned, R>(self, stored: Private<T>?, field: fn(T) -> R) -> R? {
  field(try (try stored).read(@reader))
}

pub fn Viewer.volume(self, state: State, id: Str) -> Volume {
  @open(error.found(state.volumes.get(@key(id))))
}

pub fn Viewer.is_committed(self, state: State, id: Str) -> Bool { state.merges.has(@key(id)) }

pub fn Viewer.volume_to_edit(self, state: State, id: Str) -> Volume {
  if @is_committed(state, id) {
    fail error.conflict("the volume is committed, so reopen it first", code: "committed")
  }

  @volume(state, id)
}

pub fn Viewer.saved_sheet(self, state: State) -> SavedSheet {
  @open(state.sheets.get(@press()) else return SavedSheet {})
}

pub fn Viewer.find_chapter(self, state: State, id: Str, number: Int) -> Chapter? {
  @open(try state.chapters.get(@chapter_key(id, number)))
}

pub fn Viewer.chapter(self, state: State, id: Str, number: Int) -> Chapter {
  error.found(@find_chapter(state, id, number))
}

// Returns a volume's chapters by their numbers, in order.
pub fn Viewer.chapters(self, state: State, id: Str) -> Map<Int, Chapter> {
  var chapters = Map<Int, Chapter>()
  for row in state.chapters.all().under(@key(id)) { chapters[row.key().2] = @open(row.value()) }

  chapters
}

pub fn Viewer.roster(self, state: State, id: Str) -> Roster {
  _ = @volume(state, id)
  @open(state.rosters.get(@key(id)) else return Roster { people: [] })
}

pub fn Viewer.style(self, state: State) -> Style {
  Style(@saved_sheet(state).sheet) catch _ { panic("a sheet is checked before it's saved") }
}

// Both counts only rise, so their sum never returns to an earlier value.
pub fn Viewer.revision(self, state: State, id: Str) -> Int {
  @volume(state, id).changes + @saved_sheet(state).changes
}

pub fn Viewer.draft(self, state: State, id: Str) -> Draft {
  Draft {
    revision: @revision(state, id),
    chapters: @chapters(state, id),
    rulings: @volume(state, id).rulings,
    style: @style(state),
    roster: @roster(state, id),
  }
}
