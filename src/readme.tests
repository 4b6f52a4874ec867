// Keeps the example in README.md true.
import server/scenarios
import ./machine { on_machine, press, quit, screen, start }
import ./player { right }

with scenarios

const readme: [u8] = embed "../README.md"

test "the README's first demo leads to the screen that it shows" {
  on_machine(() => {
    process = start("demo.json")
    press(process, "\rw{right.repeat(3)}", "FRAME 04/08")
    indented = screen(process).lines().map(line => Text("    {line}".trim_end())).join("\n")
    expect readme.contains(indented)
    press(process, " ", "PERFECT! No script can score more than 1000.")
    quit(process)
  })
}
