// A scene runs the real main on a simulated network, disk and clock, so a wait takes no time and a
// race can be repeated. This file starts the broker for the scenes in scenes/, which has a file for
// each subject, and tests `fingerprint`. AGENTS.md says which scenes to copy for a new command.
import server/scenarios { CommandResult, run_command }
import ./scenes/helpers { other_token, token }

with scenarios

fn run_server(program: concurrent fn() -> u8, scenario: fn()) {
  scenarios.run(
    program,
    settings: [
      "PUBLISHERS=press:{token},other:{other_token}",
      "serve",
      "--listen",
      "127.0.0.1:8090",
    ],
    scenario,
  )
}

pub fn with_server(scenario: fn()) { run_server(main, scenario) }

// This one has four places for editors.
pub fn with_small_server(scenario: fn()) { run_server(serve_twelve_connections, scenario) }

fn serve_twelve_connections() -> u8 {
  {
    :serve(given) = cli.read<Action>("rulings") else return 2
    serve(given.listen, listener.Options { ..session.options, max_connections: 12 })
  } catch _ {
    return 1
  }

  0
}

test "fingerprint prints a chapter's filter" {
  scenarios.run(main, autostart: false, () => {
    chapter = "She sent an e-mail."
    stdout = "{Filter.of_text(chapter).encode()}\n"
    expect run_command("fingerprint", input: chapter) == CommandResult { stdout }
  })
}

test "fingerprint refuses text in another encoding, whose words it would get wrong" {
  scenarios.run(main, autostart: false, () => {
    refusal = CommandResult { exit_code: 1, stderr: "the text isn't in UTF-8\n" }
    expect run_command("fingerprint", input: ['c', 'a', 'f', 0xe9]) == refusal
  })
}

const no_words = CommandResult { exit_code: 1, stderr: "the text has no words\n" }

const zero_byte = CommandResult {
  exit_code: 1,
  stderr: "the text has a zero byte, so it may be in UTF-16\n",
}

test "fingerprint refuses a text with no words or with a zero byte, whose filter would be useless" {
  scenarios.run(main, autostart: false, () => {
    for input in ["", " ... \n"] { expect run_command("fingerprint", input: input) == no_words }

    little_endian = "Two e-mails".bytes.flat_map(byte => [byte, 0])
    for input in [little_endian, "Two e-mails".bytes.flat_map(byte => [0, byte])] {
      expect run_command("fingerprint", input: input) == zero_byte
    }

    expect run_command("fingerprint", input: "Two\u{0}e-mails") == zero_byte
    stdout = "{Filter.of([229_650, 245_194, 143_795, 253_005]).encode()}\n"
    expect run_command("fingerprint", input: "a") == CommandResult { stdout }
  })
}
