// Asks whether to clear the open attic's work, and does so on a yes.
import widgets/dialog
import ./edits
import ./game
import ./history
import ./sheet { Sheet }

// Only Back and Forward can open another attic meanwhile, and the dialog takes those as a no.
pub action ask() {
  skip if running

  history.catch_up()
  if game.sheet == Sheet() { return }
  asked = game.level
  agrees = await dialog.confirm(
    "Clear your work on {asked.title()}?",
    detail: "Undo can bring it back, until you reload or leave this attic.",
    accept: "Start over",
    decline: "Keep my work",
    is_destructive: true,
  )

  if agrees and game.level == asked { edits.clear_sheet() }
}
