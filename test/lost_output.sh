#!/bin/sh
# A report that can't be written must never look like a verdict.
if [ ! -w /dev/full ]; then
  echo "there's no /dev/full" > "$SKIP_FILE"
  exit 0
fi

for load in 3,2 9,9; do
  printf 'outline 0,0 6,0 6,4 0,4\nload a %s\n' "$load" | "$PROGRAM" - > /dev/full 2> errors
  [ $? -eq 3 ] && grep -q "the report is incomplete" errors || exit 1
done
