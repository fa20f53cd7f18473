// The withdrawn names, the latest first.
import extra/term_ui as ui
import ./app { App }
import ./names { NameId, Withdrawal }
import ./prompts

const columns = [
  ui.TableColumn { title: "Name" },
  ui.TableColumn { title: "State", width: :fixed(10) },
  ui.TableColumn { title: "Since", width: :fixed(11) },
  ui.TableColumn { title: "Asked for by" },
]

fn cell(withdrawal: Withdrawal, column: Size) -> Text {
  latest = withdrawal.restored else withdrawal.stamp
  match column {
    0 => withdrawal.name
    1 => if withdrawal.restored is none { "Withdrawn" } else { "Restored" }
    2 => latest.on.text()
    else => latest.by
  }
}

pub fn show(edit state: App) {
  surveyed = copy state.survey
  withdrawals = surveyed.records.withdrawals
  if ui.is_pressed(:char('w'), help: "withdraw a name") { state.prompt = prompts.withdraw_name() }
  if withdrawals.is_empty() {
    return ui.text(
      "No name is withdrawn. To withdraw an artist's, go to Artists. For a nickname, another spelling or somebody else's name, press w."
    )
  }

  state.lists.name_row = ui.table_list(
    "names",
    columns,
    withdrawals.size,
    state.lists.name_row,
    (row, column) => {
      ui.label(cell(withdrawals[withdrawals.size - 1 - row], column))
    },
  )

  at = withdrawals.size - 1 - state.lists.name_row
  selected = withdrawals[at]
  ui.separator()
  ui.text("{selected.full_name} was withdrawn {selected.stamp.on} by {selected.stamp.by}.")
  if selected.restored is none and ui.is_pressed(:char('r'), help: "restore") {
    state.prompt = prompts.restore_name(NameId(at), selected.name)
  }
}
