// The frame around every screen: the tabs, the latest notice, the keys and any open form.
import extra/term_ui as ui
import ./app { App }
import ./artists_screen
import ./closures_screen
import ./consent_screen
import ./documents_screen
import ./lists { Tab }
import ./look
import ./names_screen
import ./paintings_screen
import ./preview_screen
import ./prompts
import ./reuse_screen
import ./story_screen
import ./words_screen

const retry_interval = 5s

// This runs again after every key, so change the state only inside a handler, such as
// `if ui.is_pressed(…)`.
pub fn show(edit state: App) {
  // A notice stays until the next key, however long it takes to read.
  ui.intercept_keys(_ => {
    state.notice.clear()
    false
  })

  ui.column(height: :fill, padding: (1, 0), () => {
    if state.survey.records.is_on_hold { show_hold(edit state) }
    ui.column(height: :fill, () => show_screen(edit state))
    show_reminder(state)
    if not state.folder_problem.is_empty() { ui.text(state.folder_problem, style: look.bad) }
    is_unsettled = not state.folder_problem.is_empty() or not state.unrecorded.is_empty()
    if is_unsettled and ui.every("publish", retry_interval) { state.publish() }

    if not state.notice.is_empty() { ui.text(state.notice, style: look.caution) }
    if ui.is_pressed(:char('q'), help: "quit") { ui.quit() }
    ui.separator()
    ui.key_help()
  })

  prompts.show(edit state)
  state.screens.finish_move()
}

// This is at the top, where no form covers it.
fn show_hold(edit state: App) {
  ui.text(
    "On hold: the register was missing, or wasn't the one last saved here. No document can go out until the lost changes are entered again and confirmed.",
    style: look.bad,
  )
  if ui.is_pressed(:char('c'), help: "confirm and end the hold") {
    state.prompt = prompts.end_hold()
  }
}

fn show_reminder(state: App) {
  count = state.survey.standings.count(standing => standing.needs_replacing)
  if count > 0 {
    ui.label(
      "{count.with_noun("issued document needs", "issued documents need")} replacing. See Documents.",
      style: look.bad,
    )
  }

  if not state.unrecorded.is_empty() {
    ui.label(
      "{state.unrecorded.size.with_noun("document isn't", "documents aren't")} in the register. See Documents.",
      style: look.bad,
    )
  }
}

fn show_screen(edit state: App) {
  var shown = state.screens.take_shown() else return show_lists(edit state)
  match edit shown {
    :story(screen) => story_screen.show(edit state, edit screen)
    :consent(screen) => consent_screen.show(edit state, edit screen)
    :preview(screen) => preview_screen.show(edit state, screen)
    :reassign(screen) => artists_screen.show_reassign(edit state, edit screen)
    :reuse(screen) => reuse_screen.show_sources(edit state, edit screen)
    :same_answers(screen) => reuse_screen.show_same_answers(edit state, screen)
    :words(screen) => words_screen.show(edit state, edit screen)
    :entry(screen) => words_screen.show_entry(edit state, screen)
    :closing(screen) => closures_screen.show_closing(edit state, edit screen)
    :closures(screen) => closures_screen.show_list(edit state, edit screen)
    :closure(screen) => closures_screen.show_closure(edit state, screen)
  }

  state.screens.put_back(shown)
}

fn show_lists(edit state: App) {
  ui.row(
    gap: 1,
    () => for tab in Tab.all {
      ui.label(
        " {tab.key} {tab.title} ",
        style: if tab == state.lists.tab { look.chosen } else { look.plain },
      )
      if ui.is_pressed(:char(tab.key)) { state.lists.open_tab(tab) }
    },
  )

  ui.separator()
  match state.lists.tab {
    :paintings => paintings_screen.show(edit state)
    :artists => artists_screen.show(edit state)
    :documents => documents_screen.show(edit state)
    :names => names_screen.show(edit state)
  }
}
