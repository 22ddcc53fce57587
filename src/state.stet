// The stored data, and the rules that every change has to follow. The tables are private, so routes
// reach them only through this module.
import server/saved_state { Tx }
import server/store
import ./protocol { Protocol }

pub type Label = Text where not it.is_blank() and it.size <= 200, "must have 1 to 200 bytes of text"

pub data Study { name: Label, lead_id: Text, protocol: Protocol }

pub type State { studies: store.Table<Text, Study> = store.Table() }
pub State is store.Tables

pub const database = saved_state.Database<State>.new()

pub State is saved_state.Stored {
  keeps_members = true

  fn rules(before: State, after: State, edit tx: Tx) {
    // A new table won't compile until it's listed here.
    State { studies } = after

    is_preset = studies.all_changes(before.studies, (_, old_study, new_study) => {
      old_study is none and new_study?.lead_id == tx.user_id
    })

    kept_preset = tx.keeps_rule("a study is made by its lead, and never changes", is_preset)
    proved require kept_preset
  }
}

// Returns the new study's id.
pub fn State.add_study(edit self, edit tx: Tx, name: Label, protocol: Protocol) -> Text {
  id = tx.new_id()
  @studies.insert(id, Study { name, lead_id: tx.user_id, protocol })
  id
}
