#!/bin/sh
# A report that can't be written must never look like a verdict.
if [ ! -w /dev/full ]; then
  echo "there's no /dev/full" > "$SKIP_FILE"
  exit 0
fi

for load in 3,2 9,9; do
  printf 'outline 0,0 6,0 6,4 0,4\nload a %s\n' "$load" | "$PROGRAM" - > /dev/full 2> errors
  [ $? -eq 3 ] && grep -q "the report is incomplete" errors || exit 1
done

# Descriptor 4 is a pipe whose reader has gone. A parent may leave that signal on or ignore it.
mkfifo pipe && exec 3<> pipe 4> pipe 3<&- || exit 1
for handler in - ''; do
  trap "$handler" PIPE
  printf 'outline 0,0 6,0 6,4 0,4\n' | "$PROGRAM" - >&4 2> errors
  code=$?
  if [ $code -ne 3 ] || [ -s errors ]; then
    echo "a closed pipe gave $code: $(cat errors)"
    exit 1
  fi
done
