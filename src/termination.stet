// Proves that the search and the check end, with any lab that answers each call. The program
// doesn't use this file. The line below can't go in main's, since the real lab starts tasks.
//
// It leaves out a loop that waits and has no `decreases`, so give one to each `while` in the
// search.
must terminate

import search/check { CheckedFindings, search_and_check }
import search/measure { Plan }

pub fn search_ends(plan: Plan) -> CheckedFindings { search_and_check(plan) }
