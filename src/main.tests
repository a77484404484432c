// These tests run the real main on a simulated machine.
import file_details
import gzip
import tasks
import server/scenarios { CommandResult, check_all_or_nothing, check_concurrent, main_host }
import server/scenarios { read_file, read_file_bytes, run_command, write_file }

fn with_drive(scene: fn()) {
  scenarios.run(main, autostart: false, () => {
    write_file("drive/north/map", "12345")
    write_file("drive/north/camp/beds", "123")
    write_file("drive/south/list", "1234567")
    scene()
  })
}

// Runs a command that has to succeed, lets a minute pass, and returns what the command printed.
fn output(arguments: Str) -> Text {
  ran = run_command(arguments)
  expect (ran.exit_code, ran.stderr) == (0, "")
  _ = tasks.sleep(1m)
  ran.stdout
}

fn chmod(path: Path, mode: Int) {
  main_host().run_function(() => file_details.chmod(path, mode))
}

test "a survey is added to its file" with scenarios {
  with_drive(() => {
    expect output("survey drive --by ann -o s")
      == "4 folders listed, 0 refused.\ns now holds 1 survey.\n"
    chmod("drive/north", 0)
    expect output("survey drive --by bo -o s")
      == "2 folders listed, 1 refused.\ns now holds 2 surveys.\n"
  })
}

test "files combine to the same bytes in any order or grouping" with scenarios {
  with_drive(() => {
    for name in ["a", "b", "c"] { _ = output("survey drive --by {name} -o {name}") }
    expect output("combine a b c -o first") == "first now holds 3 surveys.\n"
    _ = output("combine c a c -o second")
    _ = output("combine b second -o second")
    expect read_file_bytes("first") == read_file_bytes("second")
  })
}

test "another kind of file is neither read nor overwritten" with scenarios {
  with_drive(() => {
    _ = output("survey drive --by ann -o a")
    command = each(
      "survey drive --by ann -o drive/north/map",
      "combine a -o drive/north/map",
      "combine a drive/north/map -o b",
    )
    stderr = "onepicture: \"drive/north/map\": this isn't a survey file\n"
    expect run_command(command) == CommandResult { exit_code: 1, stderr }
    expect read_file("drive/north/map") == "12345" and read_file("b") is none
  })
}

test "a missing folder exits with 1, and a mistake on the command line with 2" with scenarios {
  with_drive(() => {
    expect run_command("survey nowhere --by ann -o a")
      == CommandResult { exit_code: 1, stderr: "onepicture: \"nowhere\": no such file or folder\n" }
    expect run_command(
      each("", "survey drive -o a", "survey drive --by ' ' -o a", "combine -o a")
    ).exit_code == 2
  })
}

test "two runs that add to one file both get in" with scenarios {
  with_drive(() => {
    for name in ["a", "b"] { _ = output("survey drive --by {name} -o {name}") }
    check_concurrent("combine a -o all", "combine b -o all")
  })
}

test "a crash while saving leaves the old surveys or all of them" with scenarios {
  with_drive(() => {
    for name in ["a", "b"] { _ = output("survey drive --by {name} -o {name}") }
    check_all_or_nothing("combine a -o b")
  })
}

fn remove(path: Path) { main_host().run_function(() => io.remove_tree(path)) }

test "the inventory has the age and source of every part" with scenarios {
  with_drive(() => {
    _ = output("survey drive/north --by ann -o a")
    _ = output("survey drive/south --by bo -o b")
    chmod("drive/north", 0)
    remove("drive/south/list")
    write_file("drive/south/new\nline", "")
    _ = output("survey drive --by cy -o c")
    expect output(each("list a b c", "list c b a b")) == """
      STATE     SEEN  BY   BYTES  PATH
      folder  1m ago  cy       -  drive/
      folder  1m ago  cy       -  drive/north/  [listed by ann, 3m ago; refused cy]
      folder  3m ago  ann      -  drive/north/camp/
      file    3m ago  ann      3  drive/north/camp/beds
      file    3m ago  ann      5  drive/north/map
      folder  1m ago  cy       -  drive/south/
      gone    2m ago  bo       7  drive/south/list  [missing for cy, 1m ago]
      file    1m ago  cy       0  drive/south/new�line

      """
  })
}

test "following the report's advice closes the gap, until the listing grows old" with scenarios {
  with_drive(() => {
    _ = output("survey drive/north --by ann -o all")
    _ = output("survey drive/south --by bo -o all")
    before = output("report all")
    expect before.contains("4 folders, 3 files, 15 bytes")
      and before.contains("drive: never listed")
    expect before.contains("can probably cover 1 blind spot:\n    /here/drive  [")

    _ = output("survey drive --by ann -o all")
    after = output("report all --max-age 1h")
    expect after.contains("4 folders, 3 files, 15 bytes")
    expect after.ends_with("Blind spots\n  none\n\nWho should look next\n  none\n")
    expect output("report all --max-age 1m").contains("drive/south: last listed by ann, 2m ago")
    expect run_command(each("report all --people 0", "report all --max-age=-1s")).exit_code == 2
  })
}

test "an output that can't be saved is noticed before the walk" with scenarios {
  with_drive(() => {
    expect run_command("survey nowhere --by ann -o missing/a").stderr.contains("missing/a")
    expect run_command("survey nowhere --by ann -o a").exit_code == 1 and read_file("a") is none
  })
}

test "--since takes an age, or a time that the report printed" with scenarios {
  with_drive(() => {
    _ = output("survey drive/north --by ann -o all")
    _ = output("survey drive --by bo -o all")
    expect output("changes all --since 90s").contains("Then: 2 folders, 2 files, 8 bytes\n")
    expect output("changes all --since 0s").contains("Then: 4 folders, 3 files, 15 bytes\n")
    expect output("changes all --since 36000y").contains("Then: 0 folders, 0 files, 0 bytes\n")

    (_, some(line)) = output("report all").cut_text("  bo, ") else panic("Bo's survey is listed")
    expect output("changes all --since {line.cut(' ').0}").contains("Then: 2 folders, 2 files")
  })
}

test "a missing, negative or unreadable time is a mistake on the command line" with scenarios {
  with_drive(() => {
    _ = output("survey drive --by ann -o a")
    ran = run_command(
      "changes a {each("", "--since", "--since yesterday", "--since -1h", "--since=-1s")}"
    )
    expect (ran.exit_code, ran.stdout) == (2, "") and ran.stderr.contains("since")
  })
}

test "changes turns down a file that isn't a survey file" with scenarios {
  with_drive(() => {
    _ = output("survey drive --by ann -o a")
    stderr = "onepicture: \"drive/north/map\": this isn't a survey file\n"
    expect run_command("changes a drive/north/map --since 24h")
      == CommandResult { exit_code: 1, stderr }
  })
}

test "with no later survey there are no changes, and nothing has been checked again"
    with scenarios {
  scenarios.run(main, autostart: false, () => {
    write_file("drive/readme", "0123456789")
    write_file("drive/clinic/list", "abcde")
    expect output("survey drive --by ann --out ann.survey")
      == "2 folders listed, 0 refused.\nann.survey now holds 1 survey.\n"
    expect output("changes ann.survey --since 2100-01-01T00:00:00Z") == """
      Changes
        none

      Not checked again
        drive/  [2 folders]

      Totals
        Then: 2 folders, 2 files, 15 bytes
        Now: 2 folders, 2 files, 15 bytes

      """
  })
}

fn with_clinic(scene: fn()) {
  scenarios.run(main, autostart: false, () => {
    write_file("drive/readme", "0123456789")
    write_file("drive/clinic/list", "abcde")
    write_file("drive/clinic/patients/jones", "abc")
    write_file("drive/clinic/patients/year/smith", "abcd")
    write_file("drive/shelter/patients", "ab")
    write_file("drive/shelter/patients.txt", "abcdef")
    write_file("drive/shelter/Patients", "abcdefg")
    write_file("drive/.cache/thumb", "a")
    scene()
  })
}

test "skipped entries are left out of the file and the totals, and the report counts them"
    with scenarios {
  with_clinic(() => {
    expect output("survey drive --by ann --skip patients --skip .cache --out ann.survey")
      == "3 folders listed, 0 refused, 3 skipped.\nann.survey now holds 1 survey.\n"
    saved = gzip.decompress(read_file_bytes("ann.survey") else panic("it was saved"))
    for name in ["jones", "smith", "year", "thumb"] { expect not saved.contains(name) }
    expect output("report ann.survey").contains("drive: 3 folders listed, 0 refused, 3 skipped\n")
    expect output("changes ann.survey --since 2100-01-01T00:00:00Z") == """
      Changes
        none

      Not checked again
        drive/  [3 folders]

      Totals
        Then: 3 folders, 4 files, 28 bytes
        Now: 3 folders, 4 files, 28 bytes

      """
  })
}

test "the summary counts just what was skipped, and only with --skip" with scenarios {
  with_clinic(() => {
    expect output(
      "survey drive/clinic/patients --by bo --skip patients --skip clinic --skip j* --out bo.survey"
    ) == "2 folders listed, 0 refused, 0 skipped.\nbo.survey now holds 1 survey.\n"
    expect output(
      "survey drive --by cy --skip year --skip patients --skip patients --out cy.survey"
    ) == "4 folders listed, 0 refused, 2 skipped.\ncy.survey now holds 1 survey.\n"
    expect output("survey drive --by di --out di.survey")
      == "6 folders listed, 0 refused.\ndi.survey now holds 1 survey.\n"
  })
}

test "a name that no entry can have is a mistake on the command line" with scenarios {
  with_clinic(() => {
    skips = each("patients/", ".cache --skip ..", ".", "''", "/", "clinic/patients")
    ran = run_command("survey drive --by di --skip {skips} --out di.survey")
    expect (ran.exit_code, ran.stdout) == (2, "") and ran.stderr.contains("--skip")
    expect read_file_bytes("di.survey") is none
  })
}

test "a name that's skipped stays as others saw it, until it really isn't there" with scenarios {
  with_clinic(() => {
    _ = output("survey drive --by ann -o all")
    remove("drive/clinic/list")
    remove("drive/shelter/patients")
    _ = output("survey drive --by bo --skip patients -o all")
    expect output("changes all --since 90s") == """
      Changes
        gone  drive/clinic/list  [5 bytes; bo, 1m ago]
        gone  drive/shelter/patients  [2 bytes; bo, 1m ago]

      Not checked again
        drive/clinic/patients/  [2 folders]

      Totals
        Then: 6 folders, 8 files, 38 bytes
        Now: 6 folders, 6 files, 31 bytes

      """
  })
}

test "surveys that skip, and one that starts in what was skipped, add up" with scenarios {
  scenarios.run(main, autostart: false, () => {
    write_file("drive/readme", "0123456789")
    write_file("drive/clinic/rota", "abcde")
    write_file("drive/clinic/patients/jones", "abc")
    write_file("drive/clinic/patients/year/smith", "abcd")
    write_file("drive/teams/rota", "ab")
    write_file("drive/teams/camp/a", "a")
    expect output("survey drive --by ann --skip patients --out ann.survey")
      == "4 folders listed, 0 refused, 1 skipped.\nann.survey now holds 1 survey.\n"
    expect output("survey drive/clinic/patients --by ann --out ann.survey")
      == "2 folders listed, 0 refused.\nann.survey now holds 2 surveys.\n"
    expect output("survey drive/teams --by bo --skip camp --out bo.survey")
      == "1 folder listed, 0 refused, 1 skipped.\nbo.survey now holds 1 survey.\n"
    expect output("changes bo.survey ann.survey --since 2100-01-01T00:00:00Z") == """
      Changes
        none

      Not checked again
        drive/  [6 folders]

      Totals
        Then: 6 folders, 6 files, 25 bytes
        Now: 6 folders, 6 files, 25 bytes

      """
  })
}

test "two people's surveys are combined and compared, and each wrong use is turned down"
    with scenarios {
  scenarios.run(main, autostart: false, () => {
    write_file("drive/readme", "0123456789")
    write_file("drive/clinic/list", "0123456789".repeat(149))
    write_file("drive/clinic/stock/gauze", "abcdef")
    write_file("drive/teams/rota", "abcd")
    expect output("survey drive/clinic --by ann --out ann.survey")
      == "2 folders listed, 0 refused.\nann.survey now holds 1 survey.\n"
    expect output("survey drive/teams --by bo -o bo.survey")
      == "1 folder listed, 0 refused.\nbo.survey now holds 1 survey.\n"
    for files in ["bo.survey ann.survey bo.survey", "ann.survey"] {
      expect output("combine {files} --out all.survey") == "all.survey now holds 2 surveys.\n"
    }

    expect output("changes all.survey bo.survey --since 2100-01-01T00:00:00Z") == """
      Changes
        none

      Not checked again
        drive/  [4 folders]

      Totals
        Then: 4 folders, 3 files, 1.5 kB (1,500 bytes)
        Now: 4 folders, 3 files, 1.5 kB (1,500 bytes)

      """
    (command, exit_code, named) = each(
      ("combine all.survey --out drive/readme", 1, "readme"),
      ("report all.survey --people 0", 2, "people"),
      ("survey drive/teams/rota --by cy --out cy.survey", 1, "rota"),
    )
    ran = run_command(command)
    expect ran.exit_code == exit_code and ran.stdout == "" and ran.stderr.contains(named)
  })
}
