#!/bin/sh
# Runs the built program, $PROGRAM, in an empty folder.
set -eu

"$PROGRAM" > printed.svg
"$PROGRAM" --out saved.svg
cmp printed.svg saved.svg
python3 -c 'import xml.dom.minidom as dom; dom.parse("saved.svg")'

"$PROGRAM" --help | grep -q usage
