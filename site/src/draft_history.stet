// The earlier versions of each draft, for Undo. They're kept here so that they outlast its editor.
import extra/undo
import ./rules/captains { Captain }
import ./rules/desk { Line }

var histories = Map<Captain, undo.History<List<Line>>>()

pub fn record(captain: Captain, before: List<Line>) {
  @histories.get_or_insert(captain, undo.History<List<Line>>.new()).record(before)
}

pub fn can_undo(captain: Captain) -> Bool {
  @histories.get(captain) is some(history) and history.can_undo()
}

// Puts back the version that came before these lines, if there was one.
pub fn step_back(captain: Captain, edit lines: List<Line>) {
  if edit @histories.get(captain) is some(history) { history.undo(edit lines) }
}

pub fn clear() { @histories.clear() }
