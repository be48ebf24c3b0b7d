# Notes

## Open questions
- **Does a resident who goes home keep their seniority?** SPEC.md only promises it "while busy
  elsewhere". Here they keep their ticket until the visit is over, so someone who comes back with a
  missing document, or who missed a call, goes ahead of everyone who first came after them.
- **Which errands does the town have?** SPEC.md lists none. The catalog is modeled on a typical
  move-in, and the town should check it before real use.

## Rules that must always hold
1. I'm never called to two windows at once, or to any window after I've left.
2. I keep my place in every queue while I'm busy elsewhere: once I'm free, nobody who came after me
   is called before me.
3. No errand of mine is called before all the documents that it needs exist.
4. A missing document holds up only the errands that depend on it.
5. If I come back with what my list says, I can finish, and the list has nothing that I don't need.
6. A stamp on my slip is never lost, and I never do an errand twice.
7. Only I and the staff can see my slip.
