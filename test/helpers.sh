# What the scripts share. This has no #! line, so it isn't run as a test.

# Runs a command that has to set something aside.
sets_aside() {
  code=0
  "$PROGRAM" "$@" > /dev/null || code=$?
  [ "$code" = 1 ]
}

# Waits up to a minute for this line in the file named replies.
wait_for_reply() {
  timeout 60 sh -c "until grep -qx '$1' replies; do sleep 0.01; done" ||
    { echo "never got '$1'"; exit 1; }
}
