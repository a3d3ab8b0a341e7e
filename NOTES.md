# Notes

## Rules that must always hold
1. A penalized score is never below zero, or above the raw score.
2. Work that's handed in within the grace window loses nothing.
3. A student with an extension is judged by the extended deadline, and never by the original.
4. Nobody loses more than the course's cap, except after the final cutoff, where the score is zero.
5. No grade is posted until the comment that explains it has been accepted, and a sign-in page
   accepts nothing.
6. A dry run changes nothing, and a real run doesn't post a grade that's already there.
7. When the learning system asks for a wait, it gets no call until the wait is over. This need only
   hold for runs that don't overlap and aren't killed.
8. When it's known which submission the teacher scored, that score is never applied to another.
9. While the learning system is up, some students' 500s never keep the others from their grades.
10. Under one policy, a student's recorded free late days never total more than `per_student`,
    whatever order the assignments are synced in and whatever fails. This need only hold for runs
    that don't overlap and aren't killed.
11. No grade is posted with a free day that an accepted comment doesn't record.
12. Free days never lower a score.
13. The time zone never changes a score, or the free days used.
14. Each time in a comment is what the named zone's clocks showed at that moment, summer or winter,
    wherever the syncer runs.
15. No grade that's posted is lower than the student would have got without their extensions, given
    the same free days available.
16. A run that starts after another has exited by itself sees every post that the other had
    accepted, if the learning system saves each within 30 s.

## Other rules
- Raw scores only come from the teacher's file. They're never read back from the learning system,
  where a second run would take a penalized grade for a raw one.
- The daily penalty and the cap are percentages of the possible points, so an assignment that's
  worth 0 points has no penalty before the cutoff.
- The grace window doesn't move the deadline. Once it's missed, late days count from the deadline.
- An extension moves the final cutoff, so work that meets an extension is never given a zero.
- Of several extensions for one student, the latest date counts. One that's earlier than the
  assignment's deadline is still the deadline in the comment for work that met it.
- The line for a missed early extension gives whole seconds, so its two times can look the same.
- A late day is 24 hours, whatever the local clocks do. Comments give their times in the policy's
  `time_zone`, or in UTC without one.
- A `time_zone` of null is the same as none. Names are compared exactly, so `america/new_york` is
  refused, and an old name such as `US/Eastern` is accepted and counts as another zone.
- Adding, changing or removing `time_zone` posts nothing for a student who's otherwise unchanged. A
  grade that's still to be posted gets a new comment first if the latest one names another zone.
- When the clocks show a time twice, a comment means the first, unless it says "You submitted after
  the clocks went back." of the work, or "The deadline was after the clocks went back." of the
  student's deadline, extended or not.
- An older comment that lacks the deadline's sentence stays if the student is otherwise unchanged. A
  grade that's still to be posted gets a new comment first.
- A comment's submission time is read back in the zone that the comment names. If a later build
  has other rules for that zone at that time, the student needs attention until `submitted_at` is
  given.
- A time that would fall outside the years 0 to 9999 in the zone is given in UTC, and says so.
- Work that comes exactly at the end of the grace window, a late day or the cutoff is still inside it.
- A policy whose grace window ends after its cutoff is refused, since rules 2 and 4 would conflict.
- A deduction is rounded down to a hundredth of a point, in the student's favor.
- A raw score may be above the possible points, as extra credit.
- On-time work gets a comment too, which says that nothing was deducted.
- A student with a raw score but no submission gets no grade, and needs attention. Missing work is
  never given a zero.
- Scoring a resubmission posts nothing if its grade is already there, and it uses the free days that
  are recorded. The latest comment then still gives the earlier time, so the student needs attention
  again if their `submitted_at` is cleared.
- A `submitted_at` cell is checked even beside a blank score. It needs its seconds, and an offset
  such as `Z` or `-05:00`.
- In a misspelled `submitted_at` heading, a tab, a line break or a no-break space counts as a space.
- An id is unusable just when the HTTP client won't send it: it's empty, or a server could read a
  part of it as `.`, `..` or a NUL, as with `..;a`, `%2e` and `%00`. It's refused even beside a
  blank score, or in a list that this run doesn't use. A student who has such an id in the learning
  system, but no row in the scores, is skipped like any other.
- A student who's listed twice, in the scores or in the submissions, stops the run before any post.
  So does an assignment with no deadline. Of the other assignments that share its free days, only
  the submissions are fetched, so they need no deadline, but can't list a student twice either.
- A scores file with two columns of the same name is refused, even if they'd be ignored.
- A page with no `next` is the last, as if it were null.
- The scores file wins: a grade that was changed by hand in the learning system is overwritten. To
  keep it, leave that student's score blank.
- A comment isn't posted again if it's the syncer's latest one on that submission, or only differs
  from that in the free days left. So a refused grade goes alone if only "left" has changed.
- A comment's author is taken for a student if they're listed in that assignment's submissions. If
  the token's owner is listed, none of their comments count as the syncer's: a comment may then be
  repeated, a wrong one isn't corrected, no free days are recorded, and only the scores file can say
  which submission was scored.
- If the grade is unchanged, but the syncer's latest comment announces another, only a corrected
  comment is posted. On a listed assignment, that also happens if the free days used aren't those
  recorded.
- A comment's "Free late days" sentence still counts if words were added after it. Of two such
  sentences, the last counts.
- Free days depend on lateness alone, even if they save no points, as with a raw score of 0 or an
  assignment that's worth 0 points.
- Days that a comment gives back are available at once, even if its grade is then refused.
- A `free_late_days` of null is the same as none, and its list of assignments may be empty. Ids are
  compared exactly, so `--assignment Essay1` isn't listed by `essay1`.
- `--dry-run` makes no difference to `--balances`.
- A call is tried up to six times, with waits that double from 1 s, or as long as Retry-After asks
  if that's longer.
- A date in Retry-After is measured from the reply's Date header, or without one, from the teacher's
  clock.
- A run doesn't end until the last wait that it was asked for is over, so the next run keeps it too.
- The learning system is taken to save a write that it queued or didn't confirm within 30 s, or
  never. One that's saved later, or after its run was killed, can undo the next run's post until a
  further run.
- Overlapping runs aren't supported, and nothing stops them. They may each post the same comment, or
  both exit with 0 and leave one's grade under the other's comment until a further run.
- A run goes by what it fetched at the start. It misses an extension that's granted meanwhile, and
  the next run corrects that grade. A resubmission that comes meanwhile is noticed by the next run.
- A comment that may have been saved, as after a timeout, a 500 or a reply that broke off, isn't
  sent again in that run, and its grade waits for the next.
- After a 2xx whose body isn't empty or JSON, a comment or a grade "wasn't confirmed", and isn't
  sent again in that run. That includes a body that's only spaces, breaks off or is over 16 MiB.
- A post "wasn't confirmed" if any of its tries may have been saved, even if the last was refused.
- After three students in a row fail by an outage, a slow-down that doesn't end, a refused token or
  a 2xx that accepts nothing, the rest aren't tried. A rejected comment or grade only affects its
  own student.
- But if the last try for any of those three got a 5xx that isn't a slow-down, the run fetches the
  assignment again, even if nobody is left. That's one fetch of the assignment alone, without its
  extensions or submissions. If it succeeds, the run goes on and counts afresh. A sign-in page isn't
  a success.
