# Notes

## Open questions
- Some file servers hide the entries that a user can't read, and report no error. Such a listing
  looks complete, so it marks those entries as gone. If the folder's change time shows that nothing
  was removed, that's reported as a contradiction. Should the entries stay in the totals then?
- "Later" is judged by the volunteers' own clocks. A clock that's evidently wrong is reported, and
  not corrected. Should its survey be set aside?

## Rules that must always hold
1. Being refused entry never erases what someone else saw.
2. An entry is marked as gone only by a complete listing that began after it was last seen, or by a
   later sight of something else in its place. What was inside it goes with it.
3. The order in which surveys are combined never changes the result, and neither does giving one
   twice.
4. What several people saw counts once in the totals, wherever each of them started.
5. Every part of the inventory says who saw it, and when.
6. Nobody is sent to a folder that just refused them, and everyone who is asked to look closes a gap
   that those before them don't.
7. Surveying changes nothing on the drive, and saving never loses a survey that was already saved.
