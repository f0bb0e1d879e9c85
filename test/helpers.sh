# The shell tests start with this. It leaves README.md's sample in the files `contacts` and `notes`.
set -eu
umask 0  # so that only the program can make an export private

python3 -B "$(dirname "$0")/../legacy/make_sample.py" contacts notes

# exits CODE ARGUMENT...
# Runs the built program, $PROGRAM, and leaves what it printed in the files `summary` and `error`.
exits() {
  wanted=$1
  shift
  code=0
  "$PROGRAM" "$@" > summary 2> error || code=$?
  test "$code" = "$wanted" || { echo "$* exited with $code"; cat error; exit 1; }
}
