import ./picture { Picture }
import ./samples { Folder, file, folder, refused }
import ./survey { Entry }

fn totals_of(tops: [Folder]) -> Totals { add_up(Picture.of(samples.in_turn(tops)).rows) }

test "an overlap counts once, at its latest size" {
  whole = folder(1, [("north", folder(2, files: [("map", file(3, 10))]))], [("list", file(4, 5))])
  expect totals_of([whole, whole, folder(2, files: [("map", file(3, 20))])])
    == Totals { folders: 2, files: 2, bytes: 25 }
}

test "an overlap counts once, even if one mount gives times less finely than the other" {
  whole = folder(1, [("north", folder(2, files: [("map", file(3))]))])
  var surveys = samples.in_turn([whole, whole])
  surveys[1] = samples.coarsened(surveys[1])
  expect add_up(Picture.of(surveys).rows) == Totals { folders: 2, files: 1, bytes: 10 }
}

test "an overlap counts once, even if one mount gives birth times and makes up its inode numbers" {
  tops = [0, 100].map(offset => {
    north = Folder { ..folder(2, files: [("map", file(offset + 3))]), inode: offset + 2 }
    Folder { ..folder(1, [("north", north)]), inode: offset + 1 }
  })

  expect totals_of(tops) == Totals { folders: 2, files: 1, bytes: 10 }
}

test "a file that was seen before and after a move counts once" {
  before = folder(1, [("a", folder(2, files: [("x", file(4))])), ("b", refused(3))])
  after = folder(1, [("a", refused(2)), ("b", folder(3, files: [("y", file(4))]))])
  expect totals_of([before, after]) == Totals { folders: 3, files: 1, bytes: 10, repeats: 1 }
}

test "a file that's gone doesn't count, or hide its new name" {
  renamed = folder(1, files: [("b", file(2))]).changed_at(5)
  expect totals_of([folder(1, files: [("a", file(2))]), renamed])
    == Totals { folders: 1, files: 1, bytes: 10 }
}

test "files that were seen only by name count with no size" {
  files: List<(Text, Entry)> = [("a", Entry { kind: :file }), ("b", Entry { kind: :link })]
  expect totals_of([folder(1, files: files, outcome: :names_only)])
    == Totals { folders: 1, files: 1, others: 1, unsized: 1 }
}

// How many files these sightings make. They share an inode number, a size and a modification time
// in whole seconds, and each has a number of links and the nanoseconds of its change time.
fn files_from(sightings: [(Int, Int)]) -> Int {
  files = List.filled_by(sightings.size, at => {
    var details = Details { ..samples.details(2), modified: FileTime.from_seconds(7) }
    (details.links, details.changed.subsecond_nanos) = sightings[at]
    ("{at}", Entry { kind: :file, details })
  })

  totals_of([folder(1, files: files)]).files
}

test "with times in whole seconds, only hard links are taken for one file" {
  expect files_from([(2, 0), (2, each(0, 5000))]) == 1
  expect files_from([(each(1, 2), 0), (1, each(0, 5000))]) == 2
}

test "a file that was modified on a whole second counts once, if its change times are finer" {
  expect files_from([(each(1, 2), 5000), (1, 9000)]) == 1
  expect files_from([(1, 9000), (2, 0), (2, 5000)]) == 1
}

test "huge sparse files don't overflow the total" {
  huge = Int.max_value()
  expect totals_of([folder(1, files: [("a", file(2, huge)), ("b", file(3, huge))])]).bytes
    == 2 * i128(huge)
}
