// One copy of the program saves her work as she plays, and carries on from it the next time.
import server/scenarios { becomes_true, read_file, write_file }
import ./machine {
  numbers_in_box, on_machine, press, quit, resume, save_three_remixes, screen, start, take_off,
}
import ./player { perfect_early_bird_7 }

with scenarios

// The whole file, as the program writes it, if she has only worked on Early Bird #7.
fn file_with_bird(current: Str, is_off: Bool, time: Str) -> Text {
  """
    \{
      "stages": \{
        "Early Bird #7": \{
          "current": "{current}",
          "best": "{perfect_early_bird_7}"
        }
      },
      "off_list": \{
        "Early Bird #7": {is_off}
      },
      "changed_at": \{
        "Early Bird #7": "{time}"
      }
    }

    """
}

// Her scripts.

test "she carries on at her first unfinished stage" {
  on_machine(() => {
    first = start()
    press(first, "\rw2aa", "stick <<.")
    quit(first)

    second = start()
    press(second, "", "stick <<.")
    expect screen(second).contains("1★★★") and screen(second).contains("Dusty Boots")
  })
}

test "an edit is saved within a second, without quitting" {
  on_machine(() => {
    first = start()
    first.type_text("\rw")
    expect becomes_true(1s, () => read_file("demo.json") is not none)
    first.signal(:kill)
    press(start(), "", "1★★★")
  })
}

test "an edit is saved while the box is open" {
  on_machine(() => {
    start().type_text("\rn5\rwn")
    expect becomes_true(1s, () => read_file("demo.json") is some(saved) and saved.contains("#5"))
  })
}

test "a best script is saved even if she undoes it at once" {
  on_machine(() => {
    first = start()
    press(first, "\rwu", "your best 1000")
    quit(first)
    press(start(), "1", "your best 1000")
  })
}

test "a remix that she worked on is saved, and one that she only looked at isn't" {
  on_machine(() => {
    first = start()
    press(first, "\r3n7\r", "Early Bird #7 ═")
    press(first, "{perfect_early_bird_7}n2\r", "Early Bird #2 ═")
    quit(first)
    expect read_file("demo.json") is some(saved) and not saved.contains("#2")

    second = start()
    press(second, "", "One Bad Apple ═")
    press(second, "3n", "#7      best 1900")
    expect screen(second).contains("1 remix of")
    press(second, "\x1b8n", "Remix Saturday Night")
    expect not screen(second).contains("best 1900") and not screen(second).contains("remix of")
    press(second, "\x1b3n7\r", "your script 1900 flawless")
  })
}

// Her list.

test "a remix is still off after a restart, and the others are as they were" {
  on_machine(() => {
    first = start()
    press(first, "\r3n2\r<n4\r<n7\r{perfect_early_bird_7}4n2\r>", "stick >.")
    scenarios.wait(each(0s, 1s))
    take_off(first, 2)
    quit(first)

    second = start()
    expect numbers_in_box(second, 3) == ["4", "7"] and numbers_in_box(second, 4) == ["2"]
    press(second, "n2\r", "stick >.")
    press(second, "3n7\r", "your script 1900")
    press(second, "n2\r", "stick <...")
    quit(second)

    third = start()
    expect numbers_in_box(third, 3) == ["4", "7"]
    press(third, "n2\rw", "stick ^.")
    quit(third)
    expect numbers_in_box(start(), 3) == ["2", "4", "7"]
  })
}

test "taking a remix off is saved within a second, with the box still open" {
  on_machine(() => {
    save_three_remixes()
    first = start()
    press(first, "3n2x", "#2 is off your list.")
    scenarios.wait(1s)
    first.signal(:kill)
    expect numbers_in_box(start(), 3) == ["4", "7"]
  })
}

test "an edit that puts a remix back is dated after its x, even one from the future" {
  file = file_with_bird(perfect_early_bird_7, true, "2100-01-01T00:00:00Z")
  on_machine(files: [("demo.json", file)], () => {
    process = resume()
    expect not screen(process).contains("Press Enter to play")
      and numbers_in_box(process, 3).is_empty()
    press(process, "n7\rw", "stick ^<<.")
    quit(process)
    expect read_file("demo.json")
      == file_with_bird("^{perfect_early_bird_7[1..]}", false, "2100-01-01T00:00:00.001Z")
  })
}

// Files that can't be read or written.

test "a file that isn't ours is refused and left alone" {
  on_machine(files: [("demo.json", "my notes")], () => {
    expect start().wait_for_exit(5s) == 1 and read_file("demo.json") == "my notes"
  })
}

test "a file with a script of the wrong length is refused, with its stage's name" {
  file = `{"stages": {"One Bad Apple": {"current": "^", "best": "^"}}}`
  on_machine(files: [("demo.json", file)], () => {
    process = start()
    expect process.wait_for_exit(5s) == 1 and read_file("demo.json") == file
    expect process.terminal_output().trim()
      == "attract: that file doesn't hold valid progress: "
        + `a script doesn't fit the stage "One Bad Apple"`
  })
}

test "a save that fails is shown, and tried until it works" {
  on_machine(() => {
    process = start()
    press(process, "\r", "FRAME 00/08")
    write_file("demo.json", "my notes")
    press(process, "w", "Not saved")
    write_file("demo.json", `{}`)
    expect becomes_true(2s, () => not screen(process).contains("Not saved"))
    expect read_file("demo.json") is some(saved) and saved.contains("^.......")
  })
}

test "a failed save is shown in place of the hint, even while she watches a recorded run" {
  on_machine(() => {
    process = start("no/demo.json")
    process.type_text("\rw")
    scenarios.wait(1s)
    press(process, "t", "recording")
    expect screen(process).lines()[21].trim() == `Not saved: "no/demo.json": no such file or folder`
  })
}

test "an edit that's undone after its save failed doesn't stay in the file" {
  on_machine(() => {
    first = start()
    press(first, "\raaa", "stick <<<.")
    expect becomes_true(1s, () => read_file("demo.json") is not none)
    scenarios.wait(1s)

    // The new file takes the old one's place, and then the folder can't be synced.
    scenarios.set_disk_fault(:error_after(1))
    press(first, "\x1b[Hc", "Not saved")
    scenarios.set_disk_fault(:ok)
    press(first, "u", "stick <<<.")
    quit(first)
    press(start(), "", "stick <<<.")
  })
}
