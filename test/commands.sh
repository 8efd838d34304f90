#!/bin/sh
# A command is kept apart from the audit's own streams.
set -eu
. "$(dirname "$0")/fixture.sh"

# It gets no input.
echo hello > input
audit 0 'build/tool pause; ! read line' < input
