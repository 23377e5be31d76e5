// The stored data, and the rules that it follows. Rows are kept in memory, and each change is
// synced to a log on disk before its response is sent.
import json { Json }
import server/private_rows { Private }
import server/saved_state { Tx }
import server/store
import ./access { Viewer }
import ./bibliography { Entry }
import ./rewrite { Revised }
import ./roster { Roster }
import ./style { Sheet }
import ./volume { Chapter, Volume }

pub data SavedSheet { sheet: Sheet = Sheet {}, changes: Int = 0 }

// A merge's revised chapters are rows of their own, whose numbers are in `chapters`.
pub data Committed {
  revision: Int,
  committed_at: Moment,
  chapters: List<Int>,
  bibliography: List<Entry>,
}

pub Committed is Json

// Every key begins with the press's id, which is that of the member who signed up for it.
pub type State {
  pub sheets: store.Table<Text, Private<SavedSheet>> = store.Table(),
  pub volumes: store.Table<(Text, Text), Private<Volume>> = store.Table(),
  pub chapters: store.Table<(Text, Text, Int), Private<Chapter>> = store.Table(),
  pub merges: store.Table<(Text, Text), Private<Committed>> = store.Table(),
  pub revised: store.Table<(Text, Text, Int), Private<Revised>> = store.Table(),
  pub rosters: store.Table<(Text, Text), Private<Roster>> = store.Table(),
}

pub State is store.Tables

pub const database = saved_state.Database<State>.new()

const max_volumes = 500

// Deletes all that a removed member stored. The library calls it as that member.
pub fn State.remove_member(edit self, edit tx: Tx, _member_id: Str) {
  // A new table won't compile until it's listed here.
  State { sheets: _, volumes: _, chapters: _, merges: _, revised: _, rosters: _ } = self
  @sheets.remove(tx.user_id)
  _ = @volumes.remove_range(:under(tx.user_id))
  _ = @chapters.remove_range(:under(tx.user_id))
  _ = @merges.remove_range(:under(tx.user_id))
  _ = @revised.remove_range(:under(tx.user_id))
  _ = @rosters.remove_range(:under(tx.user_id))
}

pub fn State.remove_merge(edit self, volume_key: (Text, Text)) {
  @merges.remove(volume_key)
  _ = @revised.remove_range(:under(volume_key))
}

pub State is saved_state.Stored {
  keeps_members = true

  // This runs after every change. If a rule is broken, nothing is saved.
  fn rules(before: State, after: State, edit tx: Tx) {
    // A new table won't compile until it's listed here.
    State { sheets, volumes, chapters, merges, revised, rosters } = after
    press = tx.user_id

    only_own_rows = sheets.all_changes(
      before.sheets,
      (key, _, row) => is_own(press, key, row?.owner),
    )
      and volumes.all_changes(before.volumes, (key, _, row) => is_own(press, key.0, row?.owner))
      and chapters.all_changes(before.chapters, (key, _, row) => is_own(press, key.0, row?.owner))
      and merges.all_changes(before.merges, (key, _, row) => is_own(press, key.0, row?.owner))
      and revised.all_changes(before.revised, (key, _, row) => is_own(press, key.0, row?.owner))
      and rosters.all_changes(before.rosters, (key, _, row) => is_own(press, key.0, row?.owner))
    kept_only_own_rows = tx.keeps_rule("a press can change only its own rows", only_own_rows)
    proved require kept_only_own_rows

    commits_hold = volumes.all_changes(
      before.volumes,
      (key, was, _) => was is none or may_change(before, after, key),
    )
      and merges.all_changes(before.merges, (key, _, _) => may_change(before, after, key))
      and chapters.all_changes(
        before.chapters,
        (key, _, _) => may_change(before, after, (key.0, key.1)),
      )
      and revised.all_changes(
        before.revised,
        (key, _, _) => may_change(before, after, (key.0, key.1)),
      )
      and rosters.all_changes(before.rosters, (key, _, _) => may_change(before, after, key))
    kept_commits_hold =
      tx.keeps_rule("nothing in a volume changes while it stays committed", commits_hold)
    proved require kept_commits_hold

    // With these two, a revision stands for one state of a volume and the style, so a merge that
    // was worked out at an earlier one can't be saved.
    viewer = access.writer_for(tx)
    revisions_rise = volumes.all_changes(
      before.volumes,
      (key, _, _) => counts_change(viewer, before, after, key),
    )
      and chapters.all_changes(
        before.chapters,
        (key, _, _) => counts_change(viewer, before, after, (key.0, key.1)),
      )
      and merges.all_changes(
        before.merges,
        (key, _, row) => row is not none or counts_change(viewer, before, after, key),
      )
      and rosters.all_changes(
        before.rosters,
        (key, _, _) => counts_change(viewer, before, after, key),
      )
      and sheets.all_changes(before.sheets, (key, _, row) => if row is none {
        volumes.count_under(key) == 0
      } else {
        style_changes(viewer, after) > style_changes(viewer, before)
      })

    kept_revisions_rise =
      tx.keeps_rule("each edit or reopening raises the revision", revisions_rise)
    proved require kept_revisions_rise

    commits_are_current = merges.all_changes(
      before.merges,
      (key, _, row) => row is none
        or (viewer.peek(row, committed => committed.revision) is some(saved)
          and revision(viewer, before, key) == saved
          and revision(viewer, after, key) == saved),
    )
    kept_commits_are_current =
      tx.keeps_rule("a merge is saved only at the volume's revision", commits_are_current)
    proved require kept_commits_are_current

    tx.guard_rule(
      "a press has at most 500 volumes",
      volumes.count_under(press) <= max_volumes,
      message: "You have too many volumes.",
    )
  }
}

// A row that has just been removed has no `owner`.
fn is_own(press: Str, filed_under: Str, owner: Str?) -> Bool {
  filed_under == press and (owner else press) == press
}

fn may_change(before: State, after: State, volume_key: (Text, Text)) -> Bool {
  not (before.merges.has(volume_key) and after.merges.has(volume_key))
}

// Whether the volume's count of changes rises, unless it's being added or deleted.
fn counts_change(viewer: Viewer, before: State, after: State, volume_key: (Text, Text)) -> Bool {
  was = volume_changes(viewer, before, volume_key) else return true
  now = volume_changes(viewer, after, volume_key) else return true
  now > was
}

fn volume_changes(viewer: Viewer, state: State, volume_key: (Text, Text)) -> Int? {
  viewer.peek(state.volumes.get(volume_key), volume => volume.changes)
}

fn style_changes(viewer: Viewer, state: State) -> Int {
  viewer.peek(state.sheets.get(viewer.press()), saved => saved.changes) else 0
}

fn revision(viewer: Viewer, state: State, volume_key: (Text, Text)) -> i128? {
  i128(try volume_changes(viewer, state, volume_key)) + style_changes(viewer, state)
}
