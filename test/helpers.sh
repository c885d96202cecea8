# What the scripts in this folder share. It has no #! line, so it isn't run as a test.

# check CODE ARGUMENT...
# Runs the checker with just these arguments, with its output in out and err, and insists on CODE.
check() {
  expected=$1
  shift
  code=0
  "$PROGRAM" "$@" >out 2>err || code=$?
  if [ "$code" != "$expected" ]; then
    echo "exit code $code, and not $expected, from: $*"
    cut -c 1-200 out err | head -n 40
    exit 1
  fi
}

# check_all_gone CASE
# Insists that the file pids lists some processes, and that none of them is still running.
check_all_gone() {
  [ -s pids ]
  for pid in $(cat pids); do
    if kill -0 "$pid" 2>/dev/null; then
      echo "process $pid was left running, with: $1"
      exit 1
    fi
  done
}
