test "she resumes at the first stage that lacks a star, or at the first if none does" {
  unfinished = each(0..=stages.size)
  editors = Map.of(originals, puzzle => {
    run = stages[puzzle.stage].targets[if puzzle.stage == unfinished { 1 } else { 2 }]
    (puzzle, Frozen.of(Editor.new(run)))
  })

  app = App.resume(
    Map.of(originals, puzzle => (puzzle, progress.scripts_of(editors[puzzle].value)))
  )
  expect app.puzzle == originals[unfinished % stages.size]
    and app.editors == editors
    and app.has_file
}
