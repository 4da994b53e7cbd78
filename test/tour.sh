#!/bin/sh
# Plans the tour in bench/. The plans were recorded from the program before it was tuned. A count
# of trials adds up every shortlist on the way, so it shows a change that the plan itself might not.
set -eu

here=$(dirname "$0")
python3 "$here/../bench/make_tour.py" tour
sh "$here/../bench/tour.sh" tour > sheets
{ grep -E '^(Quickest|No plan|Ran|exit)' sheets | sed 's|, following.*||'; cksum < sheets; } > answers
diff "$here/tour/answers.txt" answers
