test "she resumes at the first stage that lacks a star, or at the first if none does" {
  unfinished = each(0..=stages.size)
  editors = List.filled_by(stages.size, index => {
    Editor.new(stages[index].targets[if index == unfinished { 1 } else { 2 }])
  })

  app = App.resume(editors)
  expect app.stage_index == unfinished % stages.size and app.editors == editors and app.has_file
}
