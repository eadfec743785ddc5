// A few shell commands, for tests that meddle with a record during its run.
import file_details
import io
import server/scenarios { main_host }

// Does what these commands would do to the machine's files, up to one that can't be done.
pub fn shell(commands: Str) {
  main_host().run_function(
    () => {
      for line in commands.split(';') { run_line(line) }
    } catch io.Error { reason: :missing | :exists, .. } {}
  )
}

fn run_line(line: Str) {
  match line.words().list() {
    ["cp", from, to] => overwrite(to, io.read("./{from}"))
    [":", ">", file] => overwrite(file, [])
    ["echo", ">>", file] => io.open_to_write("./{file}").add("\n")
    ["head", "-1", from, ">", to] => overwrite(to, io.read_text("./{from}").lines()[0] + "\n")
    ["cat", from, "1<>", to] => io.open_to_write("./{to}").write_at(0, io.read("./{from}"))
    ["mv", from, to] => io.rename("./{from}", "./{to}")
    ["mv", "-b", from, to] => {
      io.rename("./{to}", "./{to}~")
      io.rename("./{from}", "./{to}")
    }
    ["ln", from, to] => file_details.make_hard_link("./{from}", "./{to}")
    ["rm", file] => io.remove("./{file}")
    else => panic("there's no such command")
  }
}

fn overwrite(name: Str, contents: [u8]) {
  file = io.open_to_write("./{name}")
  file.resize(0)
  file.write_at(0, contents)
}
