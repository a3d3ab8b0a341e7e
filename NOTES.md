# Notes

## Rules that must always hold
1. A penalized score is never below zero, or above the raw score.
2. Work that's handed in within the grace window loses nothing.
3. A student with an extension is judged by the extended deadline, and never by the original.
4. Nobody loses more than the course's cap, except after the final cutoff, where the score is zero.
5. No grade is posted until the comment that explains it has been accepted, and a sign-in page
   accepts nothing.
6. A dry run changes nothing, and a real run doesn't post a grade that's already there.
7. When the learning system asks for a wait, it gets no call until the wait is over. This need only
   hold for runs that don't overlap and aren't killed.
8. When it's known which submission the teacher scored, that score is never applied to another.
9. While the learning system is up, some students' 500s never keep the others from their grades.
10. Under one policy, a student's recorded free late days never total more than `per_student`,
    whatever order the assignments are synced in and whatever fails. This need only hold for runs
    that don't overlap and aren't killed.
11. No grade is posted with a free day that an accepted comment doesn't record.
12. Free days never lower a score.
13. The time zone never changes a score, or the free days used.
14. Each time in a comment is what the named zone's clocks showed at that moment, summer or winter,
    wherever the syncer runs.
15. No grade that's posted is lower than the student would have got without their extensions, given
    the same free days available.
16. A run that starts after another has exited by itself sees every post that the other had
    accepted, if the learning system saves each within 30 s.

## Other rules
SPEC.md and README.md give the rest.

### The input
- A policy whose grace window ends after its cutoff is refused, since rules 2 and 4 would conflict.
- A `time_zone` or a `free_late_days` of null is the same as none, and the list of assignments may
  be empty.
- Ids and zones' names are compared exactly. So `--assignment Essay1` isn't listed by `essay1`,
  `america/new_york` is refused, and an old name such as `US/Eastern` is accepted, but counts as
  another zone.
- An id is unusable just when the HTTP client won't send it: it's empty, or a server could read a
  part of it as `.`, `..` or a NUL, as with `..;a`, `%2e` and `%00`. A student who has such an id in
  the learning system, but no row in the scores, is skipped like any other.
- What this run doesn't use is checked too: an id or a `submitted_at` beside a blank score, an id in
  the policy's list, and two columns of the same name.
- A `submitted_at` needs its seconds, and an offset such as `Z` or `-05:00`. In a misspelling of its
  heading, a tab, a line break or a no-break space counts as a space.
- A student who's listed twice, in the scores or in any fetched submissions, stops the run before
  any post. So does an assignment with no deadline, but the others that share its free days need
  none.
- `--dry-run` makes no difference to `--balances`.

### The score
- Raw scores only come from the teacher's file, and it wins: a grade that was changed by hand in the
  learning system is overwritten. To keep it, leave that student's score blank.
- A raw score may be above the possible points, as extra credit.
- Work that comes exactly at the end of the grace window, a late day or the cutoff is inside it.
- A deduction is rounded down to a hundredth of a point, in the student's favor.
- Free days depend on lateness alone, even if they save no points, as with a raw score of 0 or an
  assignment that's worth 0 points.
- Work that met an early extension is given that as its deadline in the comment. The line for work
  that missed one gives whole seconds, so its two times can look the same.

### Earlier comments
- A grade that's still to be posted goes without a new comment just when the syncer's latest is the
  same, word for word, apart from the free days left. So an older one that lacks "The deadline was
  after the clocks went back." is replaced then, but not while the student is unchanged.
- Scoring a resubmission posts nothing if its grade is already there, and it uses the free days that
  are recorded. The latest comment then still gives the earlier time, so the student needs attention
  again if their `submitted_at` is cleared.
- A comment's submission time is read back in the zone that the comment names. If a later build
  has other rules for that zone at that time, the student needs attention until `submitted_at` is
  given.
- A comment's "Free late days" sentence counts even if words were added after it, and of two such
  sentences the last counts. Days that it gives back are available at once, even if its grade is
  then refused.
- If the token's owner is listed in an assignment's submissions, they're taken for a student, and
  none of their comments there count as the syncer's. A comment may then be repeated, a wrong one
  isn't corrected, no free days are recorded, and only the scores file can say which submission was
  scored.

### Failures and other runs
- The waits between a call's tries double from 1 s, or are as long as Retry-After asks if that's
  longer. A date there is measured from the reply's Date header, or without one, from the teacher's
  clock.
- A comment may have been saved after a timeout, a 500 or a reply that broke off, and its grade then
  waits for the next run.
- A 2xx whose body is only spaces, breaks off or is over 16 MiB accepts nothing, and its post
  "wasn't confirmed".
- The failures that count toward three in a row are an outage, a slow-down that doesn't end, a
  refused token and a 2xx that accepts nothing. A rejected post only affects its own student.
- Only a post's last try can call for the further fetch, which is made even if nobody is left. It
  fetches the assignment alone, and a sign-in page isn't a success. After a success, the run counts
  afresh.
- A run goes by what it fetched at the start. An extension or a resubmission that comes meanwhile is
  left to the next run.
- A post that's saved more than 30 s late, or after its run was killed, can undo the next run's.
  Nothing stops runs from overlapping either, and they may each post the same comment, or both exit
  with 0 and leave one's grade under the other's comment. A further run mends the grade.
