// What the server saves. Rows are held in memory, and each change is synced to a log on disk before
// the reply is sent.
import server/members
import server/saved_state
import server/store
import ../share/texts { UserName }
import ./records { GridBox }
import ./roles { Role }

// Everyone who is signed in may see all of these rows, so none is private.
pub type State {
  pub names: store.Table<Text, UserName> = store.Table(),  // by account id
  pub boxes: store.Table<Text, GridBox> = store.Table(),   // by code
}

pub State is store.Tables

pub const database = saved_state.Database<State>.new()

// Users sign in with an email address that they've shown is theirs. Their session is in a cookie.
pub const store_options: saved_state.Options = saved_state.Options {
  members: members.Options {
    token_transport: :cookie,
    names: :confirmed_emails,
    top_role: Role.manager.rank(),  // so that a manager who leaves can be removed by another
  },
}

pub State is saved_state.Stored {
  keeps_members = true
  keeps_jobs = true
  staff_role = Role.manager.rank()

  // This runs after every change, whichever mutation made it. If a rule is broken, nothing is
  // saved.
  fn rules(before: State, after: State, edit tx: saved_state.Tx) {
    State { names, boxes } = after
    is_manager = roles.is_manager(tx.role)

    only_own_name = names.all_changes(before.names, (id, _, _) => is_manager or id == tx.user_id)
    tx.guard_rule("only a manager can set someone else's name", only_own_name)

    boxes_stay = boxes.all_changes(before.boxes, (_, old_box, new_box) => {
      is_manager and (old_box is none or old_box?.kind == new_box?.kind)
    })

    tx.guard_rule("only a manager changes a box, and none is removed or resized", boxes_stay)
  }
}
