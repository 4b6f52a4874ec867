// The file is removed during play, or replaced by a backup. The next save puts back what it lacks.
import server/scenarios { becomes_true, read_file, write_file }
import ./machine {
  back_up, numbers_in_box, on_machine, press, quit, resume, save_perfect_scripts,
  save_three_remixes, screen, start, take_off,
}
import ./player { perfect_early_bird_7 }

with scenarios

test "if she removes a damaged file, every stage is saved in the new one" {
  on_machine(() => {
    first = start()
    press(first, "\rw", "1★★★")
    expect becomes_true(1s, () => read_file("demo.json") is not none)
    write_file("demo.json", "my notes")
    press(first, "2aa", "Not saved")
    scenarios.remove_file("demo.json")
    quit(first)

    second = start()
    press(second, "2", "stick <<.")
    expect screen(second).contains("1★★★")
  })
}

test "a removed file gets back the remixes that she hasn't opened since the start" {
  file = `{"stages": {"One Bad Apple #5": {"current": "<.......", "best": "...>>>>>"}}}`
  on_machine(files: [("demo.json", file)], () => {
    first = start()
    press(first, "", "FRAME 00/08")
    scenarios.remove_file("demo.json")
    press(first, "a", "stick <.")
    quit(first)

    second = start()
    press(second, "n5\r", "your best 1000")
    expect screen(second).contains("stick <.......")
  })
}

test "a remix stays off if the file is removed, or replaced by an older one" {
  on_machine(() => {
    save_three_remixes()
    older = back_up()
    first = start()
    take_off(first, 2)
    scenarios.wait(1s)
    if each(true, false) {
      scenarios.remove_file("demo.json")
    } else {
      write_file("demo.json", older)
    }

    press(first, "1w", "1★★★")
    quit(first)

    second = start()
    expect numbers_in_box(second, 3) == ["4", "7"]
    press(second, "n2\r", "stick <...")
  })
}

test "another copy doesn't hide a remix that she put back after the file was lost" {
  on_machine(() => {
    first = start()
    press(first, "\r3n7\r<", "stick <.")
    scenarios.wait(1s)
    backup = back_up()
    take_off(first, 7)
    quit(first)

    (editing, other) = (resume(), resume())
    if each(true, false) {
      scenarios.remove_file("demo.json")
    } else {
      write_file("demo.json", backup)
    }

    press(editing, "3n7\r{perfect_early_bird_7}", "your script 1900")
    quit(editing)
    is_edited = each(true, false)
    if is_edited { press(other, "1w", "1★★★") }
    quit(other)

    last = resume()
    press(last, "1", if is_edited { "your best 1000" } else { "your best -200" })
    press(last, "3n", "#7      best 1900")
  })
}

test "an old x hides no later edit, even one that's undone, unaware of it or on a slow clock" {
  on_machine(() => {
    save_perfect_scripts()
    backup = back_up()
    unaware = resume()
    first = resume()
    take_off(first, 7)
    scenarios.wait(1s)
    is_aware = each(true, false)
    editing = if is_aware { resume() } else { unaware }
    if is_aware { scenarios.move_clock(-1h) }

    write_file("demo.json", backup)
    press(editing, "3n7\r{each("w", "wu")}1", "One Bad Apple ═")
    quit(editing)
    quit(first)
    expect numbers_in_box(resume(), 3) == ["7"]
  })
}
