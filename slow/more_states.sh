#!/bin/sh
# Prints more states of the page than the gate has time for. Run it from the project's top.
set -e
stet build
export SITE=site/tmp/site
test/every_word.mjs 1 16
test/every_sheet.mjs 1 16
