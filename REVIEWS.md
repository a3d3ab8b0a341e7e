# Reviews

## 2027-01-07, of 8a11ac2
**No bug found.** The built program was run against a fake learning system, over real sockets.

### What was tried
- **Scores and free days:** each edge of the grace window, a late day and the cutoff, and 720 random
  runs with extensions, rejected posts and changing zones. Every grade and balance matched a
  separate model. Each grade from 0 to 299.99 that was already there was left alone.
- **Time zones:** about 59,000 times in 598 zones, around each change of the clocks in 2023 to 2029
  and 2037 to 2040. All read back as the same work, and a resubmission an hour later was always
  noticed. 583 zones matched Python's zoneinfo. The other 15, in Canada, Cuba, Moldova and Morocco,
  differ at some dates. Python had IANA 2025b and the program has 2026f, so those are unconfirmed.
- **Input:** odd CSV, numbers, times, policies, ids, cursors and comments; a link, a pipe and a full
  disk.
- **Failures:** slow-downs, redirects, sign-in pages, and replies that were lost, cut short or late;
  three failures in a row of 14 kinds; and a kill followed by another run.
- **Size:** a dry run of 50,000 students, each with an extension, took 6 s.

### For the owner to decide
Each of these was seen, and could hurt a student. None breaks a written rule, and most are gaps that
README.md or NOTES.md names. The worst is first. They use README.md's policies, and a raw score of 90.

1. **A resubmission can still turn an on-time 90 into 0, with exit code 0.** Ann resubmits after the
   cutoff, and her old score is applied to the new work if:
   - her 90 was already in the learning system, and there's no `submitted_at`. She's `unchanged` in
     every earlier run, so she never gets a comment that gives the time. Should she get one?
   - she has no comment yet, and the column is headed `Submitted_At` or `submitted at`. It's ignored
     without a word, though `Score` is refused. Should a near miss be refused?
   - there's no `submitted_at`, and an observer has since written `Grade after the late policy: why
     is this 90?`. That counts as the syncer's latest comment, and also gives back her free days.
2. **If the token's owner is listed as a student, free days never run out.** Ann was two days late
   on all three essays, and got 90 for each: 6 free days of 3. `--balances` said `3 left`, every run
   exited with 0, and a further run commented again. Should the syncer warn of this?
3. **Any 2xx with JSON accepts a comment, even a 200 with `{"error": "not signed in"}`.** The grade
   was posted with no comment, and the next run said `unchanged`. Does your learning system ever
   answer like that?
4. **An extension that's earlier than the deadline counts.** One that was typed as 2026 for 2027
   gave on-time work 0, with exit code 0. Should that student need attention?
5. **There are three more ways to get more free days than `per_student`.** Deleting a comment let 2
   days be spent again. So did a comment that gave them back, whose grade was then refused. Two
   overlapping runs left `ann: 0 left (essay1 2, essay2 2)`, and both exited with 0.
6. **Three students in a row whose posts always lose the connection block everyone after them,** in
   every run, though the learning system is up. Only a 5xx leads to the further fetch.
7. **A call gets 10 s, which no page mentions and no option changes.** With submissions that took
   11 s to fetch, the run ended with 3 after six tries. Is that long enough for your largest class?
8. **A wrong grade can stand until a further run.** A 90 that was saved 45 s late replaced the next
   run's 70, under the comment for 70. An extension that was granted during a run was missed, so the
   student got 0. All of those runs exited with 0.
9. **A grade that was changed by hand is overwritten,** with no new comment. The line does say
   `(was 95)`.

### What's called proved
Five slips were planted together in a scratch copy, and `stet prove` still passed. README.md now
says that these parts are only tested:
- A comment announces 87.5 as 8750, swaps "used here" with "left", or calls every zone UTC. The
  claims write those with the same functions as the code.
- Every call goes to `essay1`, whichever assignment was asked for.
- Every failed comment is passed on as an outage that's in doubt, and never as a server error. Three
  students' 500s, or even rejections, would then stop the run. No claim joins what's proved of a
  reply to what's proved of the run.
