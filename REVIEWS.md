# Reviews

## 2027-01-08, of d84bc41

### Bugs, worst first

**1. A full server refuses bans once it's restarted.**
- Input: start with `STET_MEMORY=4G`. Catalog a component of one file, and submit an app that has it.
  Have developers start 50 drafts each until one gets 507, which took about 570 drafts and 12
  accounts. Each draft lists 20,000 empty files, at the paths that Python writes as
  `f"node_modules/package{k//20}/" + "lib/"*20 + f"file{k}.js"`. Stop the server with SIGTERM, start
  it with the same settings, and send `PUT /components/:id/verdict` with `{"verdict":"banned"}`.
- Right answer: 200, listing the app, as a ban got just before the restart. Rule 11 in NOTES.md says
  that a ban works when the store is full, and README.md asks for 4 GB for that.
- What it did: 507 `memory`. The ban isn't saved, and the app's report has no banned file. It's the
  same 90 s later, and after another restart. Rejecting an app also worked before the restart, and now
  gets 507. Both work again with 5 GB.
- It can happen without a restart too. Developers filled the store with paths of about 1 KB, and a
  senior catalogued components of 5,000 files until that got 507 as well. Of the next 20 bans, two
  with reasons of 2,000 Chinese characters or emoji got 507, and their approved files stayed cleared.
  After a restart, 19 of 20 got 507, whatever the reason's length.

**2. An upload is acknowledged and thrown away if the stored copy is damaged.**
- Input: submit an app. In data/blobs, delete one of its files, cut it short or change a byte. As the
  same developer, start a new submission with that file, upload the right bytes, and submit it.
  Download the new submission's file as a reviewer.
- Right answer: the bytes that were just uploaded (rule 5), or else an error for the upload. The
  first app's download is right to fail once the disk has lost its file.
- What it did: the upload gets 204 and the submit 200, but the download gets 503, even after a
  restart. So that developer has no way to get those bytes to a reviewer, in any app. It takes a
  fault of the disk or the operator, and wrong bytes were never served.

### For the owner to decide

README.md or NOTES.md allows each of these, and each was tried.
- **Rejecting an app doesn't bring its files back for review if another version signs them.**
  Version 1 is accepted, and version 2, with the same files, is rejected. Version 3, with those files
  again, has nothing to read, and its report doesn't mention the rejection. A mix of two accepted
  versions has nothing to read either.
- **Staff can clear their own code.** A senior approved their whole app as a component, and a
  reviewer then accepted it with nothing to read. A reviewer can also join under a second name and
  accept that account's app. Their signatures still clear new versions after they lose the role.
- **Withdrawing frees no quota.** After 50 versions of 20,000 files, all withdrawn, a manifest of one
  file gets 409. That account can never submit again, and a new one has none of its signatures.
- **An admin can't be lowered,** even one who was made by mistake.
- **A full server can't report on the largest app.** With 4 GB, the report and the remaining files of
  20,000 of the longest paths get 503. With ordinary paths they work.

Earlier tickets settled that anyone may join, that one added byte escapes a ban, and that a stock
license is banned with its component. Those work as described.

### What else was tried, with no bug found

All of it ran against the built server. A full disk wasn't tried.
- README.md's example, odd queries and cursors, repeated JSON keys, and reused idempotency keys.
- About 2,300 odd file names, each uploaded, downloaded and signed.
- 6,000 random submissions, verdicts, decisions, withdrawals and reports against a separate model,
  with 12 restarts by SIGKILL. The queue and the bans' lists were read in small pages.
- 200 races of a withdrawal with an acceptance, 200 of a discard with an upload and a submit, and
  paging through 1,000 apps that were submitted together, many in the same millisecond.
- 20,000 uploads and their discard, the largest manifests in awkward Unicode, 500 versions of a
  20,000-file component, and a ban during 40 slow reports.
- The largest app inside 32 nested approved components. Accepting it took 3 s, and held up other
  writes for over 1 s, where README.md says under 1 s.
- A journal cut short, a second server on the same data, and a stored file replaced by a link. Each
  is refused with an error.
