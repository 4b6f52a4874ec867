// Two copies of the program share a file. The later save wins, and the better best script is kept.
import server/scenarios
import ./machine {
  numbers_in_box, on_machine, press, quit, resume, save_three_remixes, screen, start, take_off,
}
import ./player { perfect_early_bird_7 }

with scenarios

// Her scripts.

test "two copies that share a file keep each other's stars" {
  on_machine(() => {
    first = start()
    second = start()
    press(first, "\rw", "1★★★")
    press(second, "\raaa2>>.>....<<<<>", "2★☆☆")
    first.type_text("q")
    second.type_text("q")
    expect first.wait_for_exit(5s) == 0 and second.wait_for_exit(5s) == 0
    press(start(), "", "1★★★  2★☆☆")
  })
}

test "two copies that save one stage at once keep the better best script" {
  on_machine(() => {
    copies = [start(), start()]
    winner = each(0, 1)
    press(copies[winner], "\rwa", "your best 1000")
    press(copies[1 - winner], "\raaa", "your best 700")
    for process in copies { process.type_text("q") }
    for process in copies { expect process.wait_for_exit(5s) == 0 }
    press(start(), "1", "your best 1000")
  })
}

test "two copies keep each other's remixes, the last script and the better best one" {
  on_machine(() => {
    first = start()
    second = start()
    press(second, "\r", "FRAME 00/08")
    press(first, "\r3n7\r{perfect_early_bird_7}", "your best 1900")
    quit(first)
    press(second, "n5\r...>>>>>3n7\r...........>....>>>>", "your best 700")
    quit(second)

    third = start()
    press(third, "n", "#5      best 1000")
    press(third, "\x1b3n7\r", "stick ...........>....>>>>")
    expect screen(third).contains("your script 700") and screen(third).contains("your best 1900")
  })
}

test "looking at a remix doesn't undo another copy's edit of it" {
  file = `{"stages": {"One Bad Apple #5": {"current": "...>>>>>", "best": "........"}}}`
  on_machine(files: [("demo.json", file)], () => {
    first = start()
    second = start()
    press(second, "", "FRAME 00/08")
    script = each("<<<<<<<<", "........")
    press(first, "n5\r{script}", "FRAME 08/08")
    quit(first)
    press(second, "n5\r1w", "1★★★")
    quit(second)
    press(start(), "1n5\r", "stick {script}")
  })
}

// Her list.

test "another copy doesn't put a remix back by saving" {
  on_machine(() => {
    save_three_remixes()
    (first, second) = (resume(), resume())

    // It may have opened that remix, or edited and saved it, before it's taken off.
    second.type_text(each("", "3n2\r", "3n2\rw"))
    scenarios.wait(1s)
    take_off(first, 2)
    quit(first)
    press(second, "1w", "1★★★")
    quit(second)

    third = start()
    expect numbers_in_box(third, 3) == ["4", "7"]
    press(third, "1", "your best 1000")
  })
}

test "an edit in one copy puts back a remix that the other took off, and it stays on" {
  on_machine(() => {
    save_three_remixes()
    (first, second) = (resume(), resume())
    take_off(first, 7)
    scenarios.wait(1s)
    (keys, script) = each(("w", "^<<."), ("wu", "<<<."))
    press(second, "3n7\r{keys}", "stick {script}")
    quit(second)
    press(first, "1w", "1★★★")
    quit(first)

    third = start()
    expect numbers_in_box(third, 3) == ["2", "4", "7"]
    press(third, "n7\r", "stick {script}")
  })
}

test "taking a remix off keeps the script that another copy saved, even on a second try" {
  on_machine(() => {
    save_three_remixes()
    (first, second) = (resume(), resume())
    press(second, "3n2\r{perfect_early_bird_7}", "FRAME 20/20")
    quit(second)
    if each(true, false) { scenarios.set_disk_fault(:error_after(0)) }
    take_off(first, 2)
    scenarios.wait(1s)
    scenarios.set_disk_fault(:ok)
    quit(first)

    third = start()
    expect numbers_in_box(third, 3) == ["4", "7"]
    press(third, "n2\r", "stick {perfect_early_bird_7}")
  })
}

test "two copies that save at once keep both of their remixes off" {
  on_machine(() => {
    save_three_remixes()
    (first, second) = (resume(), resume())
    first.type_text("3n2x\x03")
    second.type_text("3n7x\x03")
    expect first.wait_for_exit(5s) == 130 and second.wait_for_exit(5s) == 130
    expect numbers_in_box(start(), 3) == ["4"]
  })
}
