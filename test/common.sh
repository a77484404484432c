# What the scripts in this folder share. Each starts in an empty folder, with the built program's
# path in $PROGRAM. This file has no #! line, so that it isn't run as a test.
set -eu
top=$(pwd)

skip_script() { echo "$1" > "$SKIP_FILE"; exit 0; }

# After this, a command that's run with $limited before it can be refused. Root never is, so it
# gives up the capabilities that override permissions. Shut folders are opened again at the end.
need_refusals() {
  limited=""
  if [ "$(id -u)" = 0 ]; then
    limited="setpriv --bounding-set=-dac_override,-dac_read_search"
    $limited true || skip_script "root can't be made subject to permissions here"
  fi
  trap 'chmod -R u+rwx "$top"' EXIT
}

need_birth_times() {
  [ "$(stat -c %W .)" != 0 ] || skip_script "this file system gives no birth times"
}

run() { "$PROGRAM" "$@" > out; }

# These check the file `out` against an extended regular expression.
has() { grep -qE -- "$1" out || fail_with "expected /$1/"; }
lacks() { if grep -qE -- "$1" out; then fail_with "didn't expect /$1/"; fi; }
fail_with() { echo "$1 in:"; head -100 out; exit 1; }

# Rewrites a survey file with a sed script, so that it stands for another mount or server.
edit() { zcat "$1" | sed -E "$2" | gzip > edited && mv edited "$1"; }
