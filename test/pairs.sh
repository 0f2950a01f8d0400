#!/bin/sh
# Each of 300,000 members is paired with the one head among 300,000 staff, in a second or two.
set -eu
. "$(dirname "$0")/helpers.sh"

import_school
import_members_and_staff

timeout 20 "$PROGRAM" start -w M0,T0 -r M0,T1 -r M0,T2 --max-size 3 > out
grep -q "size 3, 300,000 rows" out
