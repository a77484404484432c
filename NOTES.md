# Notes
There are no open questions about the spec. README.md explains the terms that are used here.

## Rules that must always hold
1. What someone didn't get to look at is never taken to be absent. Being refused entry never erases
   what someone else saw, and skipping an entry neither erases nor disputes it. A difference in who
   was let in, where they started or what they skipped is never reported as a change to the drive.
2. An entry is marked as gone only by a complete listing that began after it was last seen, or by a
   later sight of something else in its place. What was inside it goes with it. Neither counts if
   the folder's own change time shows that look to be no newer than a sighting.
3. The order in which surveys are combined never changes the result, and neither does giving one
   twice.
4. What several people saw counts once in the totals, wherever each of them started. So does a
   folder that's kept because it may have been renamed, and it stops being kept when the folders
   that it may be have been listed.
5. Every part of the inventory says who saw it, and when.
6. Nobody is sent to a folder that just refused them. Nobody is asked to look at or inside a folder
   that they skip, or to start there. Everyone who is asked to look closes a gap that those before
   them don't.
7. Surveying changes nothing on the drive, and saving never loses a survey that was already saved.
8. Every entry that has come, gone, moved or changed between the two inventories that `changes`
   compares is accounted for by exactly one line.
9. No name from inside a skipped folder reaches the survey file.

## Other rules
### Surveying
- Links are recorded and never followed, apart from those in the starting path. Mounts below the
  start are entered.
- Where the mount gives birth times, a refused folder has one too, unless its path is longer than
  the system allows, or a folder above it moves during the survey.
- A folder that changes while it's read is read up to three times. After that, its entries count as
  seen, and the listing isn't complete. Nor is one that met an error other than a refusal.
- A starting folder that can be read but not entered counts as refused, and gives no names.
- Names count as skipped even if the folder's other details were refused, or its listing is
  unfinished. A folder that can be read but not entered counts as listed if all of its entries are
  skipped.

### Telling which look is later
- Two looks whose times touch or overlap have no order, and a sighting outweighs an absence.
- The drive's times are compared to the microsecond, since mounts differ below that.
- A look is no newer than a sighting if the folder's change time in it is the same or earlier, and
  the folder held still for the sighting, which an unsettled or failed look can't show. Times that
  agree only to the whole second, because one is no finer, show nothing.
- An earlier change time is taken for another folder's, as when an older tree is moved into place,
  if the inode numbers differ, one of the looks has no birth time, and a folder above has changed
  since the sighting.
- Otherwise "later" is by the volunteers' own clocks, and no survey is set aside for its clock. So a
  fast clock's sighting may stand beside a newer folder of the same name.

### Matching folders
- Different birth times tell two folders apart on any mount. Different inode numbers alone don't.
- A folder with no birth time can be followed through a move only if its entries haven't changed.
  Otherwise its old contents go with its old name, unless it's kept.
- Such a folder isn't the last one that had its name if someone's look shows that a newer one had
  been born there by then. The move that brought that last one there parts the two only if the inode
  numbers differ, on mounts that seem to give the same ones.
- A look that comes between those at two folders of one name, and could be of either, goes by the
  newer one's birth time, then by which it shares a change time or more untouched entries with, and
  otherwise to the earlier.
- A mount that makes up inode numbers can't show a move. Its place is suggested by folders with most
  of the same entries, even if those are copies or links. Entries that either survey skipped are
  left out of that count.
- If a folder further up fits a mount's top as well as the one that contents suggest, it's chosen
  when the top has the name that leads down from it, and the suggested one hasn't. Other ties go to
  the survey that's nearest in order.

### Laying out the inventory
- A folder is where it was last seen, and takes its contents along. If overlapping looks found it in
  two places, it's in whichever it hasn't gone from. One that's moved during a survey and met twice
  counts twice, until another survey connects the two.
- When a name is seen and its details are refused, the earlier details stand, unless they're of a
  folder that has turned up elsewhere and the name may have been used again.
- A listing that was told to skip a name, and found nothing under it, shows that it isn't there.
- A piece that was visited after it went missing also goes when a later complete listing has
  something else in its old place. It stays while the folder that it was in is kept, and the listing
  that ends it counts as the first to miss it, in telling whether it may have been renamed.
- A survey started in such a piece if it started at or below its top, as or after that went missing.
- Sizes are apparent sizes, of regular files only.

### Keeping a folder that may have been renamed
- A listing of just names counts as a refusal here.
- A folder is seen when it's visited, or its name is seen or skipped. Seeing two at overlapping
  times makes neither one new.
- Birth times tell the two apart only if both have one. If the missing one had changed when it was
  last read, and that look gave no birth time, they don't tell it from a folder born by that change.
- It takes along all that was in it, apart from a folder that has been surveyed since. A refused
  folder in it hasn't gone, so it can keep another missing folder in turn.

### Reporting
- A contradiction is: overlapping looks that disagree; a difference with no change recorded by the
  drive; a later look at an older state; one thing in two places; or a survey dated over a minute
  ahead. It changes nothing in the inventory. Only the latest about each folder or name is shown.
- An entry that a change time keeps from being gone is a contradiction, whatever the inode numbers.
- A person is their `--by` name, with the user and groups of their latest survey. Their own last try
  at a folder decides if they can list it, then its mode bits, then whether the same permissions
  have always let them in elsewhere. They also have to be able to get there from the top of a mount
  that they've used.
- That try stops counting when the folder's permissions and its change time have both changed.
- A skip is its `--by` name's, on any machine or account. Any visit to the folder by a survey of
  theirs that began later ends it, even one that's refused or fails, but passing through doesn't.
- A skip covers whatever folder has that path in the inventory, such as a restored copy, and follows
  one that has moved from there, unless it's known to have left before the skip.
- A path in the plan is on the machine of the person's latest survey, unless it begins with a host.
  Another machine is only suggested if they had the same user and groups there.
- Whoever adds the most blind spots is picked next, with ties by name, so it may not be the fewest.

### Saying what has changed
- `--since` may be any age that `--max-age` takes, or any RFC 3339 time.
- An entry is in the same place if it has the same name in the same folder, wherever that folder is.
- A starting folder's place is known from the way down to it, so it can be `moved`. The folders
  above it weren't in the inventory, so they can only be new.
- Where earlier pieces turn out to be one, an entry that's in both is compared as it was last seen.
- A folder that moved and then went is `gone` from the place that it had then.
- A name whose kind or details weren't known is taken to be whatever has that name now.
- A file's name has also gone if something else has it: another kind, or a file with another inode
  number and another size, modification time or change time. Names that have gone are paired first.
- If nobody has missed an entry at its old place, and it has the same change time at the new one, it
  may be just another way to it (rule 1). Then it has moved only if two surveys saw it, and either
  an earlier listing lacked the new place, or its two folders may be one that has no birth time.
- An earlier listing doesn't make an entry `added` if any sighting is no newer than it, apart from
  one that the listing itself shows to be out of date.
- A `gone` line gives the sizes that were known then. Sizes in Changes are exact numbers of bytes.
