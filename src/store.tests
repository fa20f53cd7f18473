// These tests run the real main on a simulated machine, to see what reaches its disk.
import extra/tui
import server/scenarios {
  HostProcess, becomes_true, power_loss, read_file, start_command, wait, write_file,
}
import ./keys { back }
import ./main as program
import ./register { ArtistId, IssueId }
import ./story { Kind }
import ./page

fn on_machine(scene: fn()) { scenarios.run(program.main, autostart: false, scene) }

fn screen(running: HostProcess) -> Text {
  var pane = tui.Pane.new(80, 24, 0)
  _ = pane.push(running.terminal_output().bytes)
  pane.frame(0).text()
}

// Types the keys, and waits for the screen to show the text.
fn press(running: HostProcess, keys: Str, expected: Str) {
  running.type_text(keys)
  expect becomes_true(5s, () => screen(running).contains(expected))
}

fn open_program() -> HostProcess {
  running = start_command("center", has_terminal: true)
  press(running, "", "quit")
  running
}

test "what the screen has accepted is still there after a power cut" with scenarios {
  on_machine(() => {
    press(open_program(), "2nMary Smith\r\r", "Mary Smith")
    power_loss()
    press(open_program(), "2", "Mary Smith")
  })
}

test "of two copies that start at once, only one gets the folder" with scenarios {
  on_machine(() => {
    copies = List.filled_by(2, _ => start_command("center", has_terminal: true))
    expect becomes_true(5s, () => copies.any(running => screen(running).contains("quit")))
    expect becomes_true(5s, () => copies.any(running => running.exit_code() == 1))
    expect copies.count(running => running.exit_code() is none) == 1
    expect copies.any(running => screen(running).contains("open in another window"))
  })
}

// A register that has no withdrawals, and a review that passed these.
fn with_review(passed: Str) -> Text {
  about = `"details":{"catalog_number":"1"}`
  wording = `{"kind":"listing","artist":{"name":"Tom"},"story":[],` + about + `}`
  review = `{"wording":` + wording + `,"stamp":{"by":"June","on":"2027-01-07"},"passed":` + passed
  `{"artists":[{"name":"Tom"}],"paintings":[{"artist":0,`
    + about
    + `,"reviews":[`
    + review
    + `}]}]}`
}

expect json.decode_saved<Register>(with_review(`[]`)).paintings[0].reviews.size == 1

// A register that has one artist, and a closure for the artist with this id.
fn with_closure(artist: Str) -> Text {
  `{"artists":[{"name":"Tom"}],"closures":[{"scope":"all_words","kinds":["listing"],`
    + `"stamp":{"by":"June","on":"2027-01-07"},"artist":`
    + artist
    + `}]}`
}

expect json.decode_saved<Register>(with_closure(`0`)).closures.size == 1

test "a register that's damaged, or from a later version, is left alone" with scenarios {
  saved = each(
    "",
    `{"artists":[{"name":`,
    `{"paintings":[{"artist":0,"details":{"catalog_number":"1"}}]}`,
    `{"artists":[],"exhibitions":[]}`,
    with_review(`[0]`),
    with_closure(`1`),
  )
  on_machine(() => {
    write_file("center/register.json", saved)
    running = start_command("center", has_terminal: true)
    expect running.wait_for_exit(5s) == 1
    expect screen(running).contains("can't read the register")
    expect read_file("center/register.json") == saved
  })
}

fn saved_register() -> Register {
  json.decode_saved<Register>(read_file("center/register.json") else panic("the register is gone"))
}

fn document_files() -> List<Text> {
  paths = scenarios.main_host().edit_disk(disk => disk.files.keys())
  paths.filter(path => path.contains("documents/")).sorted()
}

// Types the keys into a program that may be killed at any point, and then opens it afresh.
fn type_through_faults(running: HostProcess, keys: Str) {
  simulate(() => {
    running.type_text(keys)
    wait(1s)
  })

  if running.exit_code() is none { running.signal(:kill) }
  wait(1s)
}

// The program is at the story of a painting whose one passage may appear anywhere.
fn with_approved_story() -> HostProcess {
  running = open_program()
  press(running, "2nMary Smith\r\r\r27-001\r\r\r\r\raOne.\r\rthe artist\ryyy", "listing: yes")
  running
}

test "whatever fails while writing, no file is without its record, and none is partly written"
    with scenarios {
  on_machine(() => {
    type_through_faults(with_approved_story(), "pw\r\r")
    records = saved_register()
    expect records.paintings[0].story[0].decisions.size == 3
    expect document_files().is_empty() or records.issues.size == 1

    expect not screen(open_program()).contains("On hold")
    expect document_files().size == records.issues.size
    for at, issued in records.issues {
      expect read_file("center/documents/0001-certificate.html")
        == page.render(IssueId(at), issued).text()
    }
  })
}

test "whatever fails while writing, a start on another register clears it away, and only it"
    with scenarios {
  set_time_limit(120s)
  is_damaged = each(false, true)
  own = [".notes", ".notes.5f1c0e7a9b3d2468.saving~", ".0001-certificate.html.swp", "prices.txt"]
  on_machine(() => {
    running = with_approved_story()
    backup = read_file("center/register.json") else panic("the register is gone")
    for name in own { write_file("center/documents/{name}", "Ours.") }
    type_through_faults(running, "pw\r\r")
    write_file("center/register.json", if is_damaged { "" } else { backup })
    _ = start_command("center", has_terminal: true)
    wait(1s)

    // Without a register, nothing says that a finished certificate has become wrong.
    left = document_files()
      .map(path => Text(path.cut_last('/').1 else ""))
      .filter(name => not (is_damaged and name == "0001-certificate.html"))
    expect left.filter(name => not own.has(name)).is_empty()
    expect own.all(name => read_file("center/documents/{name}") == "Ours.")
  })
}

test "whatever fails while consent is withdrawn, the next start has no file with the passage"
    with scenarios {
  on_machine(() => {
    running = with_approved_story()
    press(running, "pw\r\r", "Wrote")
    press(running, "e\rJune\r", "Deciding: June")
    type_through_faults(running, "n")
    was_accepted = screen(running).contains("needs replacing")

    reopened = open_program()
    is_withdrawn = not saved_register().paintings[0].story[0].may_appear(:certificate)
    expect is_withdrawn or not was_accepted
    expect not screen(reopened).contains("On hold")
    expect document_files().is_empty() == is_withdrawn
    expect screen(reopened).contains("1 issued document needs replacing") == is_withdrawn
  })
}

test "whatever fails in a new folder's first start and first save, there's no hold" with scenarios {
  on_machine(() => {
    simulate(() => {
      running = start_command("center", has_terminal: true)
      wait(1s)
      if running.exit_code() is none { running.type_text("2nMary Smith\r\r") }
      wait(1s)
      if running.exit_code() is none { running.signal(:kill) }
    })

    wait(1s)
    expect not screen(open_program()).contains("On hold")
  })
}

test "whatever fails in the first start after a restore, the next one is held" with scenarios {
  on_machine(() => {
    running = with_approved_story()
    press(running, "pw\r\r", "Wrote")
    backup = read_file("center/register.json") else panic("the register is gone")
    press(running, "e\rJune\rn", "needs replacing")
    running.signal(:kill)
    write_file("center/register.json", backup)
    power_loss()
    simulate(() => {
      restored = start_command("center", has_terminal: true)
      wait(1s)
      if restored.exit_code() is none { restored.signal(:kill) }
    })

    wait(1s)
    expect screen(open_program()).contains("On hold") and document_files().is_empty()
  })
}

test "whatever fails while a file is set aside, it isn't lost, and the next start lists it"
    with scenarios {
  on_machine(() => {
    write_file("center/documents/0001-listing.html", "One.")
    power_loss()
    simulate(() => {
      running = start_command("center", has_terminal: true)
      wait(1s)
      if running.exit_code() is none { running.signal(:kill) }
    })

    wait(1s)
    expect screen(open_program()).contains("in the register. See Documents.")
    expect document_files().is_empty()
    expect read_file("center/unrecorded/0001-listing.html") == "One."
  })
}

// The keys lead from Artists to the change's form. `whole` is `stories_allowed` once it's made.
table Sweeping | keys: Str                | accepted: Str   | whole: Int {
  same_answers | "\r27-002\r\r\r\r\ru\ry" | "Gave the same" | 6
  close        | "sx123\r"                | "Closed for"    | 0
  reopen       | "sx123\rMay\rl\rr"       | "Closures for"  | 3
}

// Counts the documents, of every painting and kind, that would have a story.
fn stories_allowed(records: Register) -> Int {
  records.paintings_of(ArtistId(0)).sum(id => {
    Kind.all.count(kind => not records.wording(id, kind).story.is_empty())
  })
}

test "whatever fails, the same answers, a closure or a reopening is saved whole or not at all"
    with scenarios {
  set_time_limit(120s)
  change = each(Sweeping.all)
  on_machine(() => {
    running = with_approved_story()
    press(running, "pw\r\r", "Wrote")
    press(running, "{back}{back}2{change.keys}", "Esc cancel")
    before = saved_register()
    type_through_faults(running, "June\r")
    was_accepted = screen(running).contains(change.accepted)

    expect not screen(open_program()).contains("On hold")
    after = saved_register()
    expect if after == before { not was_accepted } else { stories_allowed(after) == change.whole }
    expect document_files().is_empty() == (stories_allowed(after) == 0)
  })
}
