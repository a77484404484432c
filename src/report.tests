import system { FileTime }
import ./inventory
import ./samples { Folder, at, file, folder }
import ./survey { Entry, Permissions, Survey }

// A folder that only the members of one group may read.
fn for_group(group: Int, inode: Int) -> Folder {
  Folder { inode, outcome: :refused, permissions: Permissions { owner: 1, group, mode: 0o750 } }
}

fn member(name: Str, second: Int, group: Int, top: Folder) -> Survey {
  var taken = samples.survey(name, second, top, mount: "/mnt/{name}/drive")
  taken.by.groups.push(group)
  taken
}

// Ann lists the top. Bo and Cy have each surveyed one subfolder, and are in groups that Ann isn't.
fn relief() -> Picture {
  camp = folder(2, files: [("beds", file(9, 1500))])
  teams: List<(Text, Folder)> = [
    ("camp", camp),
    ("clinic", for_group(7, 3)),
    ("drugs", for_group(7, 4)),
    ("funds", for_group(8, 5)),
    ("staff", for_group(9, 6)),
  ]
  Picture.of([
    samples.survey("ann", 0, folder(1, teams)),
    member("bo", 60, 8, folder(1, [("camp", camp)], outcome: :passed)),
    member("cy", 120, 7, folder(1, [("camp", folder(2))], outcome: :passed)),
  ])
}

test "a whole report has its five sections, word for word" {
  expect render(relief(), at(600), 1, none) == """
    Surveys
      ann, 2027-01-15T08:00:00Z (10m ago), from ann-pc:/drive: 2 folders listed, 4 refused
      bo, 2027-01-15T08:01:00Z (9m ago), from bo-pc:/mnt/bo/drive: 1 folder listed, 0 refused
      cy, 2027-01-15T08:02:00Z (8m ago), from cy-pc:/mnt/cy/drive: 1 folder listed, 0 refused

    Picture
      drive/ is cy-pc:/mnt/cy/drive
      6 folders, 1 file, 1.5 kB (1,500 bytes)
      Oldest part: ann, 10m ago

    Contradictions
      drive/camp/beds: the drive recorded no change, so it may show people different things
        bo, 9m ago, saw a file of 1,500 bytes
        cy, 8m ago, found nothing

    Blind spots
      drive/clinic: never listed; refused ann
      drive/drugs: never listed; refused ann
      drive/funds: never listed; refused ann
      drive/staff: never listed; refused ann

    Who should look next
      cy, on cy-pc, can probably cover 2 blind spots:
        /mnt/cy/drive/clinic  [its permissions allow it]
        /mnt/cy/drive/drugs  [its permissions allow it]
        Survey from /mnt/cy/drive
      Asking more people (--people) would cover:
        drive/funds
      Nobody who has taken a survey is likely to get into these, so ask their owners:
        drive/staff  [user 1, group 9, mode 750]

    """
}

test "with room for more people, only those who add something are asked" {
  text = render(relief(), at(600), 3, none)
  expect text.count("can probably cover") == 2 and text.contains("/mnt/bo/drive/funds")
}

test "a survey from the future is pointed out" {
  expect render(relief(), at(0), 3, none).contains("cy's survey is dated 2m ahead")
  expect not render(relief(), at(60), 3, none).contains("is dated")
}

test "pieces that nothing joins are pointed out" {
  text = render(Picture.of(samples.in_turn([folder(1), folder(2)])), at(600), 3, none)
  expect text.contains("drive (2)/ is bo-pc:/drive\n  No overlap joins these 2 pieces.")
}

test "a folder that can only be passed through takes a survey for each side of it" {
  permissions = Permissions { owner: 1, group: 1, mode: 0o711 }
  inner: List<(Text, Folder)> = [("a", for_group(7, 3)), ("b", for_group(7, 4))]
  ann = samples.survey("ann", 0, Folder { ..folder(1, inner), permissions })
  cy = member("cy", 60, 7, Folder { ..samples.refused(1), permissions })
  expect render(Picture.of([ann, cy]), at(600), 3, none)
    .ends_with("    Survey from /mnt/cy/drive/a\n    Survey from /mnt/cy/drive/b\n")
}

test "nobody is sent below a folder that has just shut them out" {
  permissions = Permissions { owner: 1, group: 1, mode: 0o700 }
  shut = Folder { ..folder(3, outcome: :refused), permissions, changed: 5 }
  tops = [folder(3, [("2026", folder(4))]), shut].map(funds => {
    folder(1, [("drive", folder(2, [("funds", funds)]))], outcome: :passed)
  })

  surveys = List.filled_by(2, turn => samples.survey("ann", 10 * turn, tops[turn], mount: "/mnt"))
  expect render(Picture.of(surveys), at(600), 3, 0s).ends_with("""
    Who should look next
      ann, on ann-pc, can probably cover 1 blind spot:
        /mnt/drive  [has listed it before]
        Survey from /mnt/drive
      Nobody who has taken a survey is likely to get into these, so ask their owners:
        drive/funds  [user 1, group 1, mode 700]
        drive/funds/2026  [user 1, group 1, mode 755]

    """)
}

// Each line of `list` without its age, and with single spaces.
fn listed(picture: Picture) -> List<Text> {
  inventory.render(picture, at(600)).lines()[1..].map(line => {
    cells = line.words().list()
    "{cells[0]} {cells[3..].join(" ")}"
  })
}

fn reported(picture: Picture) -> Text { render(picture, at(600), 3, none) }

const readme = (Text("readme"), file(8, 10))
const payroll = (Text("payroll"), file(9, 100))

test "a removal in the same second as the last change is an ordinary one" {
  var surveys = samples.in_turn([folder(1, files: [readme, payroll]), folder(1, files: [readme])])
  surveys[1].by.host = surveys[0].by.host
  picture = Picture.of(surveys.map(taken => samples.in_whole_seconds(taken)))
  expect listed(picture).has("gone ann 100 drive/payroll [missing for bo, 9m ago]")
  expect reported(picture).contains("1 folder, 1 file, 10 bytes\n")
  expect reported(picture).contains("Contradictions\n  none\n")
}

// A map whose modification time is a whole second, and whose inode last changed at this time.
fn unzipped(inode: Int, changed: Int) -> List<(Text, Entry)> {
  var details = samples.details(inode, 100, changed)
  details.modified = FileTime.from_seconds(1_600_000_000)
  [("map", Entry { kind: :file, details })]
}

// Ann sees the map in the inbox, and then Bo surveys from the clinic and sees this one.
fn map_in_clinic(inode: Int) -> Text {
  before = folder(1, [("clinic", folder(2)), ("inbox", folder(3, files: unzipped(4, 0)))])
  clinic = folder(2, files: unzipped(inode, 5)).changed_at(5)
  reported(Picture.of(samples.in_turn([before, folder(1, [("clinic", clinic)], outcome: :passed)])))
}

test "an unzipped file that has moved counts once" {
  expect map_in_clinic(4).contains("3 folders, 1 file, 100 bytes\n")
  expect map_in_clinic(4)
    .contains("drive/inbox/map: also seen at drive/clinic/map, so it has probably moved\n")
}

test "a copy that kept its modification time counts as another file" {
  expect map_in_clinic(5).contains("3 folders, 2 files, 200 bytes\n")
  expect map_in_clinic(5).contains("Contradictions\n  none\n")
}

test "an entry that a server hides stays, until a listing shows that it has really gone" {
  (whole, hiding) = (folder(1, files: [readme, payroll]), folder(1, files: [readme]))
  picture = Picture.of(samples.in_turn([whole, hiding]))
  expect listed(picture).has("file ann 100 drive/payroll")
  expect reported(picture).contains("1 folder, 2 files, 110 bytes\n  Oldest part: ann, 10m ago\n")
  expect reported(picture).contains("drive/payroll: the drive recorded no change")

  removed = Picture.of(samples.in_turn([whole, hiding, hiding.changed_at(5)]))
  expect listed(removed).has("gone ann 100 drive/payroll [missing for cy, 9m ago]")
}

test "an old listing from a fast clock doesn't wipe out a newer file" {
  newer = folder(1, files: [readme, ("roster", file(9, 100))]).changed_at(5)
  picture = Picture.of([
    samples.survey("ann", 10, newer),
    samples.survey("bo", 86_400, folder(1, files: [readme])),
  ])
  expect listed(picture).has("file ann 100 drive/roster")
  expect reported(picture).contains("1 folder, 2 files, 110 bytes\n")
  expect reported(picture).contains("bo's survey is dated 23h ahead")
  expect reported(picture).contains("drive: the later look saw the older state")
}

// Only Ann may enter this.
fn private(take inner: Folder) -> Folder {
  Folder { ..inner, permissions: Permissions { owner: 5, group: 5, mode: 0o700 } }
}

fn drive_with(take folders: List<(Text, Folder)>, changed: Int) -> Folder {
  folder(1, folders, [readme]).changed_at(changed)
}

const ledger = (Text("ledger"), file(7, 100))

// Ann lists funds, and then Bo and she take turns to find the drive in these states.
fn after_funds(tops: [Folder], has_births: Bool = false) -> Picture {
  all = [drive_with([("funds", private(folder(2, files: [ledger])))], 0)] + tops
  Picture.of(List.filled_by(all.size, turn => {
    var taken = samples.survey(["ann", "bo"][turn % 2], 10 * turn, all[turn])
    if turn % 2 == 0 { taken.by.user = 5 }
    if not has_births {
      for edit visit in taken.visits { visit.created = none }
    }

    taken
  }))
}

fn with_money(take money: Folder) -> Folder {
  drive_with([("money", private(money).changed_at(6))], 5)
}

test "a folder that may have been renamed keeps what was seen in it" {
  picture = after_funds([with_money(folder(2, outcome: :refused))])
  expect listed(picture) == [
    "folder bo - drive/",
    "moved ann - drive/funds/ [may now be drive/money]",
    "folder bo - drive/money/ [never listed; refused bo]",
    "file bo 10 drive/readme",
    "folder ann - funds/",
    "file ann 100 funds/ledger",
  ]
  expect reported(picture).ends_with("""
    Picture
      drive/ is bo-pc:/drive
      funds/ may now be drive/money
      3 folders, 2 files, 110 bytes
      Oldest part: ann, 10m ago

    Contradictions
      none

    Blind spots
      drive/money: never listed; refused bo

    Who should look next
      ann, on ann-pc, can probably cover 1 blind spot:
        /drive/money  [its permissions allow it]
        Survey from /drive/money

    """)
}

test "a kept folder is gone once the folder that it may be has been listed" {
  whole = folder(2, files: [ledger, ("new", file(6, 5))])
  picture = after_funds([with_money(folder(2, outcome: :refused)), with_money(whole)])
  expect listed(picture)[1..3] == [
    "gone ann - drive/funds/ [missing for bo, 9m ago]",
    "gone ann 100 drive/funds/ledger [missing for bo, 9m ago]",
  ]
  expect reported(picture).contains("drive/ is ann-pc:/drive\n  2 folders, 3 files, 115 bytes\n")
}

test "a missing folder is gone if nobody was refused, or if birth times tell it from the new one" {
  (picture, counts) = each(
    (after_funds([drive_with([], 5)]), "1 folder"),
    (after_funds([with_money(folder(3, outcome: :refused))], has_births: true), "2 folders"),
  )
  expect reported(picture).contains("  {counts}, 1 file, 10 bytes\n  Entries that are gone: 2\n")
}

const anns_own = Permissions { owner: 1000, group: 1001, mode: 0o700 }

fn clinic_with(patients: Folder) -> Folder { folder(2, [("patients", patients)]) }

fn patients(permissions: Permissions = anns_own) -> Folder {
  year = folder(4, files: [("smith", file(9))])
  Folder { ..folder(3, [("2026", year)], [("jones", file(8))]), permissions }
}

fn beside_inbox(clinic: Folder) -> Folder { folder(1, [("clinic", clinic), ("inbox", folder(5))]) }

fn anns_skip(second: Int) -> Survey {
  samples.survey("ann", second, beside_inbox(clinic_with(patients()).skipping(["patients"])))
}

fn outsider(name: Str, second: Int, group: Int, top: Folder) -> Survey {
  var taken = member(name, second, group, top)
  taken.by.user = 2000
  taken
}

fn bos_refusal(permissions: Permissions = anns_own) -> Survey {
  shut = Folder { ..folder(3, outcome: :refused), permissions }
  outsider("bo", 0, 1002, beside_inbox(clinic_with(shut)))
}

fn just_inbox() -> Folder { folder(1, [("inbox", folder(5))], outcome: :passed) }

fn plan_for(take surveys: List<Survey>, max_age: Duration? = none) -> Text {
  text = render(Picture.of(surveys), at(600), 3, max_age)
  text.cut_text("Who should look next\n").1 else panic("every report has a plan")
}

test "nobody is sent to a folder that they skipped, even after they've surveyed elsewhere" {
  since = each<List<Survey>>([], [samples.survey("ann", 20, just_inbox())])
  surveys = [bos_refusal(), anns_skip(10)] + since
  expect reported(Picture.of(surveys)).contains("drive/clinic/patients: never listed; refused bo")
  expect plan_for(surveys) == """
      Nobody who has taken a survey is likely to get into these, so ask their owners:
        drive/clinic/patients  [user 1000, group 1001, mode 700; skipped by ann]

    """
}

test "a folder that someone skips goes to someone else who can reach it" {
  shared = Permissions { ..anns_own, mode: 0o750 }
  cy = outsider("cy", 20, 1001, just_inbox())
  expect plan_for([bos_refusal(shared), anns_skip(10), cy]) == """
      cy, on cy-pc, can probably cover 1 blind spot:
        /mnt/cy/drive/clinic/patients  [its permissions allow it]
        Survey from /mnt/cy/drive/clinic/patients

    """
}

test "nobody is given what's in a folder that they skip, though they listed that before" {
  top = folder(1, [("clinic", clinic_with(patients()))])
  skipping = folder(1, [("clinic", folder(2).skipping(["patients"]))])
  expect plan_for([samples.survey("ann", 0, top), samples.survey("ann", 10, skipping)], 0s) == """
      ann, on ann-pc, can probably cover 2 blind spots:
        /drive  [has listed it before]
        /drive/clinic  [has listed it before]
        Survey from /drive
      Nobody who has taken a survey is likely to get into these, so ask their owners:
        drive/clinic/patients  [user 1000, group 1001, mode 700; skipped by ann]
        drive/clinic/patients/2026  [user 1, group 1, mode 755; skipped by ann]

    """
}

test "someone is given a folder that they skipped once a later survey of theirs has tried it" {
  full = samples.survey("ann", 20, beside_inbox(clinic_with(patients())))
  expect plan_for([bos_refusal(), anns_skip(10), full], 0s) == """
      ann, on ann-pc, can probably cover 5 blind spots:
        /drive  [has listed it before]
        /drive/clinic  [has listed it before]
        /drive/clinic/patients  [has listed it before]
        /drive/clinic/patients/2026  [has listed it before]
        /drive/inbox  [has listed it before]
        Survey from /drive

    """
}
