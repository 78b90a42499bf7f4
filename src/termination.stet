// Proves that the search, the check and the rounds of --all end, with any lab that answers each
// call. The program doesn't use this file. The line below can't go in main's, since the real lab
// starts tasks.
//
// It leaves out a loop that waits and has no `decreases`, so give one to each `while` in the
// search.
must terminate

import search/check { CheckedFindings, search_and_check }
import search/measure { Plan }
import search/survey { MaxRounds, Survey, find_all }

pub fn search_ends(plan: Plan) -> CheckedFindings { search_and_check(plan) }
pub fn survey_ends(plan: Plan, max_rounds: MaxRounds) -> Survey { find_all(plan, max_rounds) }
