// However the program ends, each stage and remix that she has worked on is saved or is printed.
import json
import server/scenarios { HostProcess, read_file, write_file }
import ./machine {
  on_machine, press, printed_lines, printed_scripts, quit, resume, save_perfect_scripts,
  save_three_remixes, screen, start, take_off,
}
import ./player { perfect_early_bird_7 }
import ./progress { Scripts }
import ./puzzle { RemixNumber }
import ./remix
import ./saved_file { SavedFile }

with scenarios

type Ending = q | control_c | terminate | hang_up | closed_terminal

fn Ending.send(self, process: HostProcess) {
  match self {
    :q => process.type_text("q")
    :control_c => process.type_text("\x03")
    :terminate => process.signal(:term)
    :hang_up => process.signal(:hup)
    :closed_terminal => {
      process.close_output()
      process.close_input()
    }
  }
}

// Each ending, with its exit code if the last save works, and if it fails.
const exit_codes: List<(Ending, Int, Int)> = [
  (:q, 0, 1),
  (:control_c, 130, 1),
  (:terminate, 143, 143),
]

// How many writes, syncs and other changes the disk has been asked for.
fn disk_changes() -> Int {
  var changes = 0
  scenarios.main_host().edit_disk(disk => changes = disk.changes_tried)
  changes
}

const printed_apple = "One Bad Apple: script ^.......  best ^......."
const printed_bird = "Early Bird #7: script {perfect_early_bird_7}  best {perfect_early_bird_7}"

// The last save has her last edit, and puts back what the file lacks.

test "her last edit is saved however the program is interrupted" {
  on_machine(() => {
    first = start()
    press(first, "\rwa", "stick ^<.")
    expect read_file("demo.json") is none  // The timer hasn't saved it yet.
    each(Ending.control_c, Ending.terminate, Ending.hang_up, Ending.closed_terminal).send(first)
    expect first.wait_for_exit(10s) is not none
    second = start()
    press(second, "1", "stick ^<.")
    expect screen(second).contains("your best 1000")
  })
}

test "Ctrl-C works in the box, and during a search" {
  on_machine(() => {
    process = start()
    process.type_text("\rwn{each("", "\r")}\x03")
    expect process.wait_for_exit(5s) == 130 and read_file("demo.json") is not none
  })
}

test "ending with no edit puts back a file that was removed" {
  on_machine(() => {
    save_perfect_scripts()
    first = resume()
    scenarios.remove_file("demo.json")
    (ending, exit_code, _) = each(exit_codes)
    ending.send(first)
    expect first.wait_for_exit(5s) == exit_code and printed_scripts(first).is_empty()

    second = resume()
    press(second, "1", "your best 1000")
    press(second, "3n", "#7      best 1900")
  })
}

test "with no work, quitting writes nothing, and doesn't mind what became of the file" {
  on_machine(() => {
    file = each("demo.json", "no-such-folder/demo.json")
    process = resume(file)
    contents: Str? = if file == "demo.json" { each(none, some("hello")) } else { none }
    if contents is some(text) { write_file(file, text) }
    before = disk_changes()
    process.type_text("\r\x1b[C")
    quit(process)
    expect read_file(file) == contents and disk_changes() == before
  })
}

test "if the file lacks nothing, quitting writes nothing" {
  on_machine(() => {
    save_perfect_scripts()
    by_hand = `{"stages": {"One Bad Apple": {"current": "^.......", "best": "........"}}}`
    if each(false, true) { write_file("demo.json", by_hand) }
    (contents, before) = (read_file("demo.json"), disk_changes())
    quit(resume())
    expect read_file("demo.json") == contents and disk_changes() == before
  })
}

// If the last save fails, her scripts are printed.

test "scripts that can't be saved at the end are printed" {
  on_machine(() => {
    process = start("no-such-folder/demo.json")
    process.type_text("\rwaq")
    expect process.wait_for_exit(5s) == 1
    expect process.terminal_output().contains("One Bad Apple: script ^<......  best ^.......")
  })
}

test "a remix's scripts are printed if they can't be saved" {
  on_machine(() => {
    process = start("no-such-folder/demo.json")
    process.type_text("\rn5\r...>>>>>n9\rq")
    expect process.wait_for_exit(5s) == 1
    expect process.terminal_output().contains("One Bad Apple #5: script ...>>>>>  best ...>>>>>")
    expect not process.terminal_output().contains("#9: script")
  })
}

test "a remix that she took off is printed if that can't be saved" {
  on_machine(() => {
    save_three_remixes()
    process = start()
    press(process, "", "FRAME 00/08")
    write_file("demo.json", "my notes")
    take_off(process, 7)
    press(process, "", "Not saved")
    process.type_text("q")
    expect process.wait_for_exit(5s) == 1
    scripts = "script {perfect_early_bird_7}  best {perfect_early_bird_7}"
    expect process.terminal_output().contains("Early Bird #7: {scripts}  (off your list)")
  })
}

test "scripts are printed in order of stage and number, and then the reason" {
  on_machine(() => {
    process = start("no/demo.json")
    press(process, "\r3n100\rwn7\ra3d", "stick >.")
    take_off(process, 100)
    process.type_text("1wq")
    expect process.wait_for_exit(5s) == 1
    expect printed_lines(process) == [
      "One Bad Apple: script ^.......  best ^.......",
      "Early Bird: script >...................  best >...................",
      "Early Bird #7: script <...................  best ....................",
      "Early Bird #100: script ^...................  best ....................  (off your list)",
      "attract: can't save your scripts, so they're printed above: "
        + `"no/demo.json": no such file or folder`,
    ]
  })
}

test "all her work is printed if the file is emptied or overwritten, or its folder is removed" {
  file = "games/demo.json"
  on_machine(files: [(file, `{}`)], () => {
    save_perfect_scripts(file)
    process = resume(file)
    contents: Str? = each(some(""), some("hello"), none)
    if contents is some(text) {
      write_file(file, text)
    } else {
      scenarios.remove_file(file)
      scenarios.main_host().edit_disk(disk => disk.folders.clear())
    }

    process.type_text("4aq")
    expect process.wait_for_exit(5s) == 1 and read_file(file) == contents
    windfall = "<".pad_end(22, '.')
    expect printed_scripts(process)
      == [printed_apple, printed_bird, "Windfall: script {windfall}  best {windfall}"]
  })
}

test "quitting with no edit prints all her work if the file is overwritten" {
  on_machine(() => {
    save_perfect_scripts()
    first = resume()
    take_off(first, 7)
    quit(first)

    second = resume()
    write_file("demo.json", "hello")
    second.type_text("q")
    expect second.wait_for_exit(5s) == 1 and read_file("demo.json") == "hello"
    expect printed_scripts(second) == [printed_apple, "{printed_bird}  (off your list)"]
  })
}

test "work that's put back is printed too, if it can't be synced" {
  on_machine(() => {
    save_perfect_scripts()
    process = resume()
    scenarios.remove_file("demo.json")
    scenarios.set_disk_fault(:error_after(each(0, 1)))
    process.type_text("q")
    expect process.wait_for_exit(5s) == 1
      and printed_scripts(process) == [printed_apple, printed_bird]
  })
}

// The last test tries every mishap with the file. One session has a remix for each thing that she
// could have done, before and after it.

type Start = untouched | kept | taken_off
type Visit = stay_away | look | hop
type Mishap = nothing | removed | emptied | overwritten | backup_restored

data History { number: RemixNumber, start: Start, is_in_backup: Bool, early: Visit, late: Visit }

const first_script = "...>>>>>"

fn every_history(late_visits: [Visit]) -> List<History> {
  var fair = List<RemixNumber>
    .filled_by(200, index => index + 1)
    .filter(number => remix.judge(0, number) is :fair(_))
  var histories = List<History>()
  for start in Start.all {
    for is_in_backup in [false, true] {
      if is_in_backup and start is :untouched { continue }
      for early in Visit.all {
        for late in late_visits {
          histories.push(History { number: fair.remove(0), start, is_in_backup, early, late })
        }
      }
    }
  }

  histories
}

fn History.name(self) -> Text { "One Bad Apple #{@number}" }

fn History.hops(self) -> Size { [@early, @late].count(visit => visit is :hop) }

fn History.last_script(self) -> Text {
  "^".repeat(@hops()) + (if @start is :untouched { "........" } else { first_script })[@hops()..]
}

// No edit can beat this file's best scripts.
fn file_with(histories: [History]) -> List<u8> {
  var file = SavedFile {}
  for history in histories.filter(history => history.start is not :untouched) {
    :fair(stage) = remix.judge(0, history.number) else panic("it's unfair")
    file.stages[history.name()] = Scripts {
      current: first_script,
      best: stage.targets[2].letters(),
    }

    if history.start is :taken_off { file.off_list[history.name()] = true }
  }

  json.encode(file).bytes
}

fn visit(process: HostProcess, number: RemixNumber, kind: Visit) {
  if kind is not :stay_away { process.type_text("n{number}\r") }
  if kind is :hop { process.type_text("w") }
}

fn Mishap.strike(self, histories: [History]) {
  match self {
    :nothing => {}
    :removed => scenarios.remove_file("demo.json")
    :emptied => write_file("demo.json", "")
    :overwritten => write_file("demo.json", "hello")
    :backup_restored => {
      write_file("demo.json", file_with(histories.filter(history => history.is_in_backup)))
    }
  }
}

fn expect_kept(history: History, mishap: Mishap, file: SavedFile, lines: [Text]) {
  // A backup's script stands, unless she edits it afterwards.
  is_overruled = mishap is :backup_restored and history.is_in_backup and history.late is not :hop
  script = if is_overruled { first_script } else { history.last_script() }
  own_lines = lines.filter(line => line.starts_with("{history.name()}: "))
  if script == "........" or file.stages.get(history.name())?.current == script {
    expect own_lines.is_empty()
  } else {
    expect own_lines.size == 1 and own_lines[0].contains(": script {history.last_script()}  best ")
    expect own_lines[0].ends_with("(off your list)")
      == (history.start is :taken_off and history.hops() == 0)
  }
}

test "each remix that she has worked on ends up in the file, or is printed once" {
  set_time_limit(120s)
  (mishap, is_disk_full) = (each(Mishap.all), each(false, true))
  (ending, code_if_saved, code_if_printed) = each(exit_codes)
  histories = every_history(if each(false, true) { [:stay_away, :hop] } else { [:stay_away] })
  on_machine(files: [("demo.json", file_with(histories))], () => {
    process = resume()
    for history in histories { visit(process, history.number, history.early) }
    scenarios.wait(2s)
    mishap.strike(histories)
    if is_disk_full { scenarios.set_disk_fault(:full, optional: true) }
    for history in histories { visit(process, history.number, history.late) }
    scenarios.wait(100ms)  // A signal would overtake her keys.
    ending.send(process)

    exit_code = process.wait_for_exit(5s)
    lines = printed_scripts(process)
    expect exit_code == if lines.is_empty() { code_if_saved } else { code_if_printed }
    expect lines.is_empty() or is_disk_full or mishap is :emptied | :overwritten
    file = json.decode<SavedFile>(read_file("demo.json") else "") catch _ { SavedFile {} }
    for history in histories { expect_kept(history, mishap, file, lines) }
  })
}
