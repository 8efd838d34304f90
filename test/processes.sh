#!/bin/sh
# Processes are followed however they come and go.
set -eu
. "$(dirname "$0")/fixture.sh"

# Threads and daemons are followed.
audit 1 'build/tool leave-to-thread "usr/bin/helper pause"' 'build/tool daemonize pause open usr/share/words pause'
expect_section Undeclared 'helper words'

# Files and processes that vanish in the middle of a sample are neither errors nor hidden.
echo words > declared
burst='for i in $(seq 300); do /bin/true; (sleep 0.001 &); done'
audit 0 'build/tool churn usr/share/words' "build/tool run '($burst) & ($burst) & wait'"
