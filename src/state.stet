// The stored data, and the rules that every change to it has to pass.
import server/attachments
import server/saved_state { Tx }
import server/store
import ./access
import ./names { Change, Platform }

pub data Build { file: attachments.File, uploaded_at: Moment }

pub type State { pub builds: store.Table<(Platform, Change), Build> = store.Table() }
pub State is store.Tables

pub const database = saved_state.Database<State>.new()

pub State is saved_state.Stored {
  keeps_files = true

  fn rules(before: State, after: State, edit tx: Tx) {
    // A new table won't compile until it's listed here.
    State { builds } = after
    is_maintainer = tx.role >= access.maintainer_role

    by_maintainer = builds.all_changes(before.builds, (_, _, _) => is_maintainer)
    tx.guard_rule("only maintainers add or remove builds", by_maintainer)

    never_replaced = builds.all_changes(before.builds, (_, was, now) => was is none or now is none)
    tx.guard_rule("a stored build is never replaced", never_replaced)
  }
}
