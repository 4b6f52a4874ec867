// These tests run the real main as processes on a simulated machine, with a file for the scripts.
import server/scenarios { becomes_true, read_file, write_file }
import ./machine {
  back_up, numbers_in_box, on_machine, press, printed_lines, printed_scripts, quit, resume,
  save_perfect_scripts, save_three_remixes, screen, start, take_off,
}
import ./player { perfect_early_bird_7 }

with scenarios

test "she carries on at her first unfinished stage" {
  on_machine(() => {
    first = start()
    press(first, "\rw2aa", "stick <<.")
    quit(first)

    second = start()
    press(second, "", "stick <<.")
    expect screen(second).contains("1★★★") and screen(second).contains("Dusty Boots")
  })
}

test "an edit is saved within a second, without quitting" {
  on_machine(() => {
    first = start()
    first.type_text("\rw")
    expect becomes_true(1s, () => read_file("demo.json") is not none)
    first.signal(:kill)
    press(start(), "", "1★★★")
  })
}

test "two copies that share a file keep each other's stars" {
  on_machine(() => {
    first = start()
    second = start()
    press(first, "\rw", "1★★★")
    press(second, "\raaa2>>.>....<<<<>", "2★☆☆")
    first.type_text("q")
    second.type_text("q")
    expect first.wait_for_exit(5s) == 0 and second.wait_for_exit(5s) == 0
    press(start(), "", "1★★★  2★☆☆")
  })
}

test "a file that isn't ours is refused and left alone" {
  on_machine(files: [("demo.json", "my notes")], () => {
    expect start().wait_for_exit(5s) == 1 and read_file("demo.json") == "my notes"
  })
}

test "a save that fails is shown, and tried until it works" {
  on_machine(() => {
    process = start()
    press(process, "\r", "FRAME 00/08")
    write_file("demo.json", "my notes")
    press(process, "w", "Not saved")
    write_file("demo.json", `{}`)
    expect becomes_true(2s, () => not screen(process).contains("Not saved"))
    expect read_file("demo.json") is some(saved) and saved.contains("^.......")
  })
}

test "if she removes a damaged file, every stage is saved in the new one" {
  on_machine(() => {
    first = start()
    press(first, "\rw", "1★★★")
    expect becomes_true(1s, () => read_file("demo.json") is not none)
    write_file("demo.json", "my notes")
    press(first, "2aa", "Not saved")
    scenarios.remove_file("demo.json")
    quit(first)

    second = start()
    press(second, "2", "stick <<.")
    expect screen(second).contains("1★★★")
  })
}

test "an edit that's undone after its save failed doesn't stay in the file" {
  on_machine(() => {
    first = start()
    press(first, "\raaa", "stick <<<.")
    expect becomes_true(1s, () => read_file("demo.json") is not none)
    scenarios.wait(1s)

    // The new file takes the old one's place, and then the folder can't be synced.
    scenarios.set_disk_fault(:error_after(1))
    press(first, "\x1b[Hc", "Not saved")
    scenarios.set_disk_fault(:ok)
    press(first, "u", "stick <<<.")
    quit(first)
    press(start(), "", "stick <<<.")
  })
}

test "two copies that save one stage at once keep the better best script" {
  on_machine(() => {
    copies = [start(), start()]
    winner = each(0, 1)
    press(copies[winner], "\rwa", "your best 1000")
    press(copies[1 - winner], "\raaa", "your best 700")
    for process in copies { process.type_text("q") }
    for process in copies { expect process.wait_for_exit(5s) == 0 }
    press(start(), "1", "your best 1000")
  })
}

test "a best script is saved even if she undoes it at once" {
  on_machine(() => {
    first = start()
    press(first, "\rwu", "your best 1000")
    quit(first)
    press(start(), "1", "your best 1000")
  })
}

test "a remix that she worked on is saved, and one that she only looked at isn't" {
  on_machine(() => {
    first = start()
    press(first, "\r3n7\r", "Early Bird #7 ═")
    press(first, "{perfect_early_bird_7}n2\r", "Early Bird #2 ═")
    quit(first)
    expect read_file("demo.json") is some(saved) and not saved.contains("#2")

    second = start()
    press(second, "", "One Bad Apple ═")
    press(second, "3n", "#7      best 1900")
    expect screen(second).contains("1 remix of")
    press(second, "\x1b8n", "Remix Saturday Night")
    expect not screen(second).contains("best 1900") and not screen(second).contains("remix of")
    press(second, "\x1b3n7\r", "your script 1900 flawless")
  })
}

test "two copies keep each other's remixes, the last script and the better best one" {
  on_machine(() => {
    first = start()
    second = start()
    press(second, "\r", "FRAME 00/08")
    press(first, "\r3n7\r{perfect_early_bird_7}", "your best 1900")
    quit(first)
    press(second, "n5\r...>>>>>3n7\r...........>....>>>>", "your best 700")
    quit(second)

    third = start()
    press(third, "n", "#5      best 1000")
    press(third, "\x1b3n7\r", "stick ...........>....>>>>")
    expect screen(third).contains("your script 700") and screen(third).contains("your best 1900")
  })
}

test "looking at a remix doesn't undo another copy's edit of it" {
  file = `{"stages": {"One Bad Apple #5": {"current": "...>>>>>", "best": "........"}}}`
  on_machine(files: [("demo.json", file)], () => {
    first = start()
    second = start()
    press(second, "", "FRAME 00/08")
    script = each("<<<<<<<<", "........")
    press(first, "n5\r{script}", "FRAME 08/08")
    quit(first)
    press(second, "n5\r1w", "1★★★")
    quit(second)
    press(start(), "1n5\r", "stick {script}")
  })
}

test "a removed file gets back the remixes that she hasn't opened since the start" {
  file = `{"stages": {"One Bad Apple #5": {"current": "<.......", "best": "...>>>>>"}}}`
  on_machine(files: [("demo.json", file)], () => {
    first = start()
    press(first, "", "FRAME 00/08")
    scenarios.remove_file("demo.json")
    press(first, "a", "stick <.")
    quit(first)

    second = start()
    press(second, "n5\r", "your best 1000")
    expect screen(second).contains("stick <.......")
  })
}

test "an edit is saved while the box is open" {
  on_machine(() => {
    start().type_text("\rn5\rwn")
    expect becomes_true(1s, () => read_file("demo.json") is some(saved) and saved.contains("#5"))
  })
}

test "a remix is still off after a restart, and the others are as they were" {
  on_machine(() => {
    first = start()
    press(first, "\r3n2\r<n4\r<n7\r{perfect_early_bird_7}4n2\r>", "stick >.")
    scenarios.wait(each(0s, 1s))
    take_off(first, 2)
    quit(first)

    second = start()
    expect numbers_in_box(second, 3) == ["4", "7"] and numbers_in_box(second, 4) == ["2"]
    press(second, "n2\r", "stick >.")
    press(second, "3n7\r", "your script 1900")
    press(second, "n2\r", "stick <...")
    quit(second)

    third = start()
    expect numbers_in_box(third, 3) == ["4", "7"]
    press(third, "n2\rw", "stick ^.")
    quit(third)
    expect numbers_in_box(start(), 3) == ["2", "4", "7"]
  })
}

test "taking a remix off is saved within a second, with the box still open" {
  on_machine(() => {
    save_three_remixes()
    first = start()
    press(first, "3n2x", "#2 is off your list.")
    scenarios.wait(1s)
    first.signal(:kill)
    expect numbers_in_box(start(), 3) == ["4", "7"]
  })
}

test "a remix stays off if the file is removed, or replaced by an older one" {
  on_machine(() => {
    save_three_remixes()
    older = back_up()
    first = start()
    take_off(first, 2)
    scenarios.wait(1s)
    if each(true, false) {
      scenarios.remove_file("demo.json")
    } else {
      write_file("demo.json", older)
    }

    press(first, "1w", "1★★★")
    quit(first)

    second = start()
    expect numbers_in_box(second, 3) == ["4", "7"]
    press(second, "n2\r", "stick <...")
  })
}

test "another copy doesn't put a remix back by saving" {
  on_machine(() => {
    save_three_remixes()
    (first, second) = (resume(), resume())

    // It may have opened that remix, or edited and saved it, before it's taken off.
    second.type_text(each("", "3n2\r", "3n2\rw"))
    scenarios.wait(1s)
    take_off(first, 2)
    quit(first)
    press(second, "1w", "1★★★")
    quit(second)

    third = start()
    expect numbers_in_box(third, 3) == ["4", "7"]
    press(third, "1", "your best 1000")
  })
}

test "a change to its script in another copy puts it back, and the first leaves it on" {
  on_machine(() => {
    save_three_remixes()
    (first, second) = (resume(), resume())
    take_off(first, 7)
    scenarios.wait(1s)
    (keys, script) = each(("w", "^<<."), ("wu", "<<<."))
    press(second, "3n7\r{keys}", "stick {script}")
    quit(second)
    press(first, "1w", "1★★★")
    quit(first)

    third = start()
    expect numbers_in_box(third, 3) == ["2", "4", "7"]
    press(third, "n7\r", "stick {script}")
  })
}

test "taking a remix off keeps the script that another copy saved, even on a second try" {
  on_machine(() => {
    save_three_remixes()
    (first, second) = (resume(), resume())
    press(second, "3n2\r{perfect_early_bird_7}", "FRAME 20/20")
    quit(second)
    if each(true, false) { scenarios.set_disk_fault(:error_after(0)) }
    take_off(first, 2)
    scenarios.wait(1s)
    scenarios.set_disk_fault(:ok)
    quit(first)

    third = start()
    expect numbers_in_box(third, 3) == ["4", "7"]
    press(third, "n2\r", "stick {perfect_early_bird_7}")
  })
}

test "two copies that save at once keep both of their remixes off" {
  on_machine(() => {
    save_three_remixes()
    (first, second) = (resume(), resume())
    first.type_text("3n2x\x03")
    second.type_text("3n7x\x03")
    expect first.wait_for_exit(5s) == 130 and second.wait_for_exit(5s) == 130
    expect numbers_in_box(start(), 3) == ["4"]
  })
}

test "another copy doesn't hide a remix that she put back after the file was lost" {
  on_machine(() => {
    first = start()
    press(first, "\r3n7\r<", "stick <.")
    scenarios.wait(1s)
    backup = back_up()
    take_off(first, 7)
    quit(first)

    (editing, other) = (resume(), resume())
    if each(true, false) {
      scenarios.remove_file("demo.json")
    } else {
      write_file("demo.json", backup)
    }

    press(editing, "3n7\r{perfect_early_bird_7}", "your script 1900")
    quit(editing)
    is_edited = each(true, false)
    if is_edited { press(other, "1w", "1★★★") }
    quit(other)

    last = resume()
    press(last, "1", if is_edited { "your best 1000" } else { "your best -200" })
    press(last, "3n", "#7      best 1900")
  })
}

test "nor if the edit was undone, the clock went back, or that copy never knew of the x" {
  on_machine(() => {
    save_perfect_scripts()
    backup = back_up()
    unaware = resume()
    first = resume()
    take_off(first, 7)
    scenarios.wait(1s)
    is_aware = each(true, false)
    editing = if is_aware { resume() } else { unaware }
    if is_aware { scenarios.move_clock(-1h) }

    write_file("demo.json", backup)
    press(editing, "3n7\r{each("w", "wu")}1", "One Bad Apple ═")
    quit(editing)
    quit(first)
    expect numbers_in_box(resume(), 3) == ["7"]
  })
}

test "a failed save is shown in place of the hint, even while she watches a recorded run" {
  on_machine(() => {
    process = start("no/demo.json")
    process.type_text("\rw")
    scenarios.wait(1s)
    press(process, "t", "recording")
    expect screen(process).lines()[21].trim() == `Not saved: "no/demo.json": no such file or folder`
  })
}

// The whole file, as the program writes it, if she has only worked on Early Bird #7.
fn file_with_bird(current: Str, is_off: Bool, time: Str) -> Text {
  """
    \{
      "stages": \{
        "Early Bird #7": \{
          "current": "{current}",
          "best": "{perfect_early_bird_7}"
        }
      },
      "off_list": \{
        "Early Bird #7": {is_off}
      },
      "changed_at": \{
        "Early Bird #7": "{time}"
      }
    }

    """
}

test "an edit that puts a remix back is dated after its x, even one from the future" {
  file = file_with_bird(perfect_early_bird_7, true, "2100-01-01T00:00:00Z")
  on_machine(files: [("demo.json", file)], () => {
    process = resume()
    expect not screen(process).contains("Press Enter to play")
      and numbers_in_box(process, 3).is_empty()
    press(process, "n7\rw", "stick ^<<.")
    quit(process)
    expect read_file("demo.json")
      == file_with_bird("^{perfect_early_bird_7[1..]}", false, "2100-01-01T00:00:00.001Z")
  })
}

test "a file with a script of the wrong length is refused, with its stage's name" {
  file = `{"stages": {"One Bad Apple": {"current": "^", "best": "^"}}}`
  on_machine(files: [("demo.json", file)], () => {
    process = start()
    expect process.wait_for_exit(5s) == 1 and read_file("demo.json") == file
    expect process.terminal_output().trim()
      == "attract: that file doesn't hold valid progress: "
        + `a script doesn't fit the stage "One Bad Apple"`
  })
}
