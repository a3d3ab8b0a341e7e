# Reviews

## 2027-01-07, second review, of 38bbbe2
**One bug found.** This review looked where the one below didn't, with the built program and a fake
learning system. The examples use README.md's policies, and 100 points due at 2027-01-01T12:00:00Z.

### Bug: a student gets 4 free days of 3 if comments are accepted with a 202 and saved soon after
- **Input:** the policy has `free_late_days`. Ann handed in essay1 and essay2 at
  2027-01-02T13:00:00Z, two days late, and both raw scores are 90. The learning system answers each
  comment with a 202 holding `{}`, and saves it 2 s later. Sync essay1, and when that run has
  exited, sync essay2, as a script would.
- **Right answer:** 90 and 80, and the balance `ann: 0 left (essay1 2, essay2 1)`. By NOTES.md's
  rule 10, her recorded days never total more than 3. These runs don't overlap and aren't killed,
  and the owner has said that a 202, which means that a post is only queued, accepts it.
- **What it did:** it posted 90 for both, and both runs exited with 0 and no warning. Both comments
  end `2 used here, 1 left.`, and the balance is `ann: 0 left (essay1 2, essay2 2)`. That stands
  until an essay is synced again. The days are right if the same late save is answered with a 504.
- **A wrong grade can stand too,** if grades are queued like that. An on-time 90 was in place, and a
  run posted a mistyped 9. A run straight after it, with 90 again, said `ann: unchanged` and exited
  with 0. She was left with 9.

### What was tried
- **Connections:** HTTPS with a trusted and an untrusted certificate, HTTP/1.0, chunks, a 103, idle
  connections that close, and an `LMS_URL` with a path or a query. The bug, HTTPS and the rate were
  also tried with the release build.
- **Waits:** Retry-After on a 200, a 403 and a 429 whose body stalls or breaks off, and with
  fractions and huge values. In a run of 83 calls, no second had more than 5.
- **Interruptions:** SIGINT, SIGTERM, SIGHUP and a 14 s suspension, each during a wait, a comment and
  a grade. Every student ended with one comment and the right grade. Closed outputs stopped nothing.
- **Input:** spreadsheets' exports, mistyped options, the largest numbers in a policy, and nulls and
  broken text in replies. Nothing panicked.
- **Changes between runs:** the class list, the deadline, the possible points and a comment's text.
- **Time zones:** 162,689 times in 598 zones, in 1970 to 2030, 2100, 2400 and 9000. All read back as
  the same work, and 576 zones matched Python's older database. Seven differ only before 1993. The
  other 15 are in Canada, Cuba, Moldova and Morocco, as below, and are still unconfirmed.
- **Size:** a dry run for 3,000 students on 40 listed assignments, with 21 comments on each
  submission, took 3 s.

### For the owner to decide
Each of these was seen, and isn't in the list below. The worst is first. Raw scores are 90 unless
it says otherwise. The runs in 1 to 4 and in 6 all exited with 0.

1. **Moving the class's deadline can give 0 to a student with an extension.** Ann's was to 3 January,
   and the deadline then moved to the 15th. She and Bo both submitted on the 14th. He got 90, and she
   got 0. That's gap 4 below, but needs no typing mistake. Should she need attention?
2. **An extension can be missed without a word,** so that work which met it gets 0. One was filed
   under `Ann` for `ann`. Another slipped between two pages, when an earlier one was removed during
   the fetch. Should an extension for nobody in the class be reported?
3. **A comment whose text is changed can lose its record.** When the learning system wrapped comments
   in `<p>`, Ann got 6 free days of 3, and a resubmission turned her 90 into 0. When it cut them to
   255 characters, she got 4. Editing `Nice work!` onto the front of one gave its days back too.
   Does your learning system keep a comment exactly as it was sent?
4. **A student who leaves the class list starts to count as the syncer.** Bo had copied Ann's comment
   onto her work, with `0 used here`. Once he was no longer listed, she got 5 free days of 3. Such a
   copy also let a grade go with no comment from the syncer. Can students comment on others' work?
5. **A comment can stay wrong while its student is `unchanged` or skipped.** Ann got an extension and
   a raw 80, and was still told that her 90 was lowered by 10 for being late. She was still told
   `90 out of 100` when the essay became worth 200. And after a new grade of 50 was refused and her
   score was left blank, she kept 90 under the comment for 50.
6. **A slip in the scores file is posted as it is.** A file that was cut short in `bo,80` gave Bo 8,
   and a raw 900 gave 880 out of 100. Should a score far above the possible points need attention?
7. **One student's data can stop the whole class,** with exit code 3: a comment whose `author` or
   `text` is null, a grade of `"EX"`, or comments that take a page over 16 MiB. README.md's API rules
   those out. Does your learning system?
8. **Waits can be long.** Each student whose grade always gets a 500 holds up the rest for 61 s, with
   nothing printed about the wait. A Retry-After that holds a Unix time starts a wait of 31 years.
9. **Two comments look wrong, though their grades are right.** Work that's 0.4 ms past the cutoff gets
   0, and its time is given as the cutoff itself. And nothing marks a deadline that falls in the
   repeated hour, so work from 01:45 can be called on time for 01:30.

## 2027-01-07, of 8a11ac2
**No bug found.** The built program was run against a fake learning system, over real sockets.

### What was tried
- **Scores and free days:** each edge of the grace window, a late day and the cutoff, and 720 random
  runs with extensions, rejected posts and changing zones. Every grade and balance matched a
  separate model. Each grade from 0 to 299.99 that was already there was left alone.
- **Time zones:** about 59,000 times in 598 zones, around each change of the clocks in 2023 to 2029
  and 2037 to 2040. All read back as the same work, and a resubmission an hour later was always
  noticed. 583 zones matched Python's zoneinfo. The other 15, in Canada, Cuba, Moldova and Morocco,
  differ at some dates. Python had IANA 2025b and the program has 2026f, so those are unconfirmed.
- **Input:** odd CSV, numbers, times, policies, ids, cursors and comments; a link, a pipe and a full
  disk.
- **Failures:** slow-downs, redirects, sign-in pages, and replies that were lost, cut short or late;
  three failures in a row of 14 kinds; and a kill followed by another run.
- **Size:** a dry run of 50,000 students, each with an extension, took 6 s.

### For the owner to decide
Each of these was seen, and could hurt a student. None breaks a written rule, and most are gaps that
README.md or NOTES.md names. The worst is first. They use README.md's policies, and a raw score of 90.

1. **A resubmission can still turn an on-time 90 into 0, with exit code 0.** Ann resubmits after the
   cutoff, and her old score is applied to the new work if:
   - her 90 was already in the learning system, and there's no `submitted_at`. She's `unchanged` in
     every earlier run, so she never gets a comment that gives the time. Should she get one?
   - she has no comment yet, and the column is headed `Submitted_At` or `submitted at`. It's ignored
     without a word, though `Score` is refused. Should a near miss be refused?
   - there's no `submitted_at`, and an observer has since written `Grade after the late policy: why
     is this 90?`. That counts as the syncer's latest comment, and also gives back her free days.
2. **If the token's owner is listed as a student, free days never run out.** Ann was two days late
   on all three essays, and got 90 for each: 6 free days of 3. `--balances` said `3 left`, every run
   exited with 0, and a further run commented again. Should the syncer warn of this?
3. **Any 2xx with JSON accepts a comment, even a 200 with `{"error": "not signed in"}`.** The grade
   was posted with no comment, and the next run said `unchanged`. Does your learning system ever
   answer like that?
4. **An extension that's earlier than the deadline counts.** One that was typed as 2026 for 2027
   gave on-time work 0, with exit code 0. Should that student need attention?
5. **There are three more ways to get more free days than `per_student`.** Deleting a comment let 2
   days be spent again. So did a comment that gave them back, whose grade was then refused. Two
   overlapping runs left `ann: 0 left (essay1 2, essay2 2)`, and both exited with 0.
6. **Three students in a row whose posts always lose the connection block everyone after them,** in
   every run, though the learning system is up. Only a 5xx leads to the further fetch.
7. **A call gets 10 s, which no page mentions and no option changes.** With submissions that took
   11 s to fetch, the run ended with 3 after six tries. Is that long enough for your largest class?
8. **A wrong grade can stand until a further run.** A 90 that was saved 45 s late replaced the next
   run's 70, under the comment for 70. An extension that was granted during a run was missed, so the
   student got 0. All of those runs exited with 0.
9. **A grade that was changed by hand is overwritten,** with no new comment. The line does say
   `(was 95)`.

### What's called proved
Five slips were planted together in a scratch copy, and `stet prove` still passed. README.md now
says that these parts are only tested:
- A comment announces 87.5 as 8750, swaps "used here" with "left", or calls every zone UTC. The
  claims write those with the same functions as the code.
- Every call goes to `essay1`, whichever assignment was asked for.
- Every failed comment is passed on as an outage that's in doubt, and never as a server error. Three
  students' 500s, or even rejections, would then stop the run. No claim joins what's proved of a
  reply to what's proved of the run.
