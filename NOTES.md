# Notes

## Open questions
SPEC.md leaves these open. Each has the answer that the program takes for now.

1. **Which learning system?** None is named, so the syncer speaks a small JSON API that README.md
   describes. It hasn't been tried against a real product, which would need its own src/lms.stet.
2. **Where do raw scores come from?** From the teacher's CSV file. They're never read back from the
   learning system, where a second run would take a penalized grade for a raw one.
3. **A percentage of what?** The daily penalty and the cap are percentages of the assignment's
   possible points, and not of the student's score.
4. **Does the grace window move the deadline?** No. Once it's missed, late days count from the
   deadline itself.
5. **Does an extension move the final cutoff?** Yes. The cutoff is a number of days after the
   student's own deadline, so work that meets an extension is never given a zero.
6. **What if an "extension" is earlier than the original deadline?** It still counts, since SPEC.md
   says never to count from the original. Of several extensions for one student, the latest date
   counts.

## Rules that must always hold
1. A penalized score is never below zero, or above the raw score.
2. Work that's handed in within the grace window loses nothing.
3. A student with an extension is judged by the extended deadline, and never by the original.
4. Nobody loses more than the course's cap, except after the final cutoff, where the score is zero.
5. No grade is posted until the comment that explains it has been accepted.
6. A dry run changes nothing, and a real run doesn't post a grade that's already there.
7. When the learning system asks for a wait, it gets no call until the wait is over.
