// Whatever happens to the file during play, none of her work is lost when she quits. One session
// has a remix for each thing that she could have done, before and after that.
import json { Json }
import server/scenarios { HostProcess, read_file, write_file }
import ./progress { Scripts }
import ./puzzle { ListNumber }
import ./remix
import ./machine { on_machine, printed_scripts, resume }

with scenarios

type Start = untouched | listed | off_list
type Visit = stay_away | look | hop
type Mishap = nothing | removed | emptied | overwritten | backup_restored
type Ending = q | control_c | terminate

data History { list: ListNumber, start: Start, is_in_backup: Bool, early: Visit, late: Visit }

data SavedFile is Json { stages: Map<Text, Scripts> = Map(), off_list: Map<Text, Bool> = Map() }

const first_script = "...>>>>>"

fn every_history(late_visits: [Visit]) -> List<History> {
  var fair = List<ListNumber>
    .filled_by(200, index => index + 1)
    .filter(list => remix.judge(0, list) is :fair(_))
  var histories = List<History>()
  for start in Start.all {
    for is_in_backup in [false, true] {
      if is_in_backup and start is :untouched { continue }
      for early in Visit.all {
        for late in late_visits {
          histories.push(History { list: fair.remove(0), start, is_in_backup, early, late })
        }
      }
    }
  }

  histories
}

fn History.name(self) -> Text { "One Bad Apple #{@list}" }

fn History.hops(self) -> Size { [@early, @late].count(visit => visit is :hop) }

fn History.last_script(self) -> Text {
  "^".repeat(@hops()) + (if @start is :untouched { "........" } else { first_script })[@hops()..]
}

// No edit can beat this file's best scripts.
fn file_with(histories: [History]) -> List<u8> {
  var file = SavedFile {}
  for history in histories.filter(history => history.start is not :untouched) {
    :fair(stage) = remix.judge(0, history.list) else panic("it's unfair")
    file.stages[history.name()] = Scripts {
      current: first_script,
      best: stage.targets[2].letters(),
    }

    if history.start is :off_list { file.off_list[history.name()] = true }
  }

  json.encode(file).bytes
}

fn visit(process: HostProcess, list: ListNumber, kind: Visit) {
  if kind is not :stay_away { process.type_text("n{list}\r") }
  if kind is :hop { process.type_text("w") }
}

fn Mishap.strike(self, histories: [History]) {
  match self {
    :nothing => {}
    :removed => scenarios.remove_file("demo.json")
    :emptied => write_file("demo.json", "")
    :overwritten => write_file("demo.json", "hello")
    :backup_restored => {
      write_file("demo.json", file_with(histories.filter(history => history.is_in_backup)))
    }
  }
}

fn Ending.send(self, process: HostProcess) {
  match self {
    :q => process.type_text("q")
    :control_c => process.type_text("\x03")
    :terminate => process.signal(:term)
  }
}

table exit_code_after(ending: Ending, has_printed: Bool) -> Int {
  :terminate | _     => 143
  _          | true  => 1
  :control_c | false => 130
  :q         | false => 0
}

fn expect_kept(history: History, mishap: Mishap, file: SavedFile, lines: [Text]) {
  // A backup's script stands, unless she edits it afterwards.
  is_overruled = mishap is :backup_restored and history.is_in_backup and history.late is not :hop
  kept = if is_overruled { first_script } else { history.last_script() }
  own_lines = lines.filter(line => line.starts_with("{history.name()}: "))
  if kept == "........" or file.stages.get(history.name())?.current == kept {
    expect own_lines.is_empty()
  } else {
    expect own_lines.size == 1 and own_lines[0].contains(": script {history.last_script()}  best ")
    expect own_lines[0].ends_with("(off your list)")
      == (history.start is :off_list and history.hops() == 0)
  }
}

test "each remix that she has worked on ends up in the file, or is printed once" {
  set_time_limit(120s)
  (mishap, is_disk_full, ending) = (each(Mishap.all), each(false, true), each(Ending.all))
  histories = every_history(if each(false, true) { [:stay_away, :hop] } else { [:stay_away] })
  on_machine(files: [("demo.json", file_with(histories))], () => {
    process = resume()
    for history in histories { visit(process, history.list, history.early) }
    scenarios.wait(2s)
    mishap.strike(histories)
    if is_disk_full { scenarios.set_disk_fault(:full, optional: true) }
    for history in histories { visit(process, history.list, history.late) }
    scenarios.wait(100ms)  // A signal would overtake her keys.
    ending.send(process)

    exit_code = process.wait_for_exit(5s)
    lines = printed_scripts(process)
    expect exit_code == exit_code_after(ending, not lines.is_empty())
    expect lines.is_empty() or is_disk_full or mishap is :emptied | :overwritten
    file = json.decode<SavedFile>(read_file("demo.json") else "") catch _ { SavedFile {} }
    for history in histories { expect_kept(history, mishap, file, lines) }
  })
}
