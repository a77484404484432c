#!/bin/sh
# Runs the built program, $PROGRAM, on real folders that are listed, then changed in every
# combination of ways, and then shut. What was seen in each has to be wherever it really is.
. "$(dirname "$0")/common.sh"
need_refusals
need_birth_times

survey() { $limited "$PROGRAM" survey "$2" --by "$1" --out "$case/all" > /dev/null; }

# The pauses give each change a time of its own.
try() {
  case="$place-$change-$mode-$start"
  drive="$case/drive"
  mkdir -p "$drive/old/inner" "$drive/other"
  touch "$drive/old/seen" "$drive/old/inner/seen"
  survey ann "$drive"
  sleep 0.02

  folder="$drive/$place"
  [ "$place" = old ] || mv "$drive/old" "$folder"
  case $change in
    add) touch "$folder/unseen" ;;
    backdate) touch -d 2020-01-01 "$folder" ;;
    replace) rm -r "$folder" && mkdir -p "$folder/inner" ;;
  esac
  (cd "$case" && find drive -name seen | sort) > "$case/there"

  chmod "$mode" "$folder"
  survey bo "$drive"
  [ "$start" = top ] || survey cy "$folder/$start"
  "$PROGRAM" list "$case/all" | awk '$1 == "file" { print $6 }' | sort > "$case/shown"
  diff "$case/there" "$case/shown" || { echo "wrong files for $case"; failed=1; }
}

failed=0
for place in old new other/new; do
  for change in none add backdate replace; do
    for mode in 000 100 300; do
      start=top && try
      [ $mode = 000 ] || { start=inner && try; }
    done
  done
done
exit $failed
