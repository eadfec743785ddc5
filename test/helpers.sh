# Shared by the scripts, which run the built program, $PROGRAM, in an empty folder.
demo=$(dirname "$0")/../demo

# Starts the pretend devices at $URL, with these options. They stop when the script ends.
start_bench() {
  mkfifo bench_output
  python3 "$demo/bench.py" "$PORT" "$@" > bench_output &
  bench=$!
  trap 'kill $bench' EXIT
  read -r _ < bench_output
}

# Runs a file of plans, saves what's printed in the files out and err, and checks the exit code.
expect_exit() {
  code=0
  "$PROGRAM" "$2" --oven "$URL" --magnetometer "$URL" > out 2> err || code=$?
  if [ "$code" != "$1" ]; then
    echo "$2: expected exit code $1, but got $code: $(tail -n 5 err)"
    exit 1
  fi
}

expect_text() {
  grep -qF -- "$2" "$1" || { echo "expected '$2' in $1, but got: $(cat "$1")"; exit 1; }
}
