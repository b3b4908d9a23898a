# Reviews

The three bugs below have since been fixed, and the admin who's named at a start can now lower another.

## 2027-01-08, of d84bc41

### Bugs, worst first

**1. A full server refuses bans once it's restarted.**
- Input: start with `STET_MEMORY=4G`. Catalog a component of one file, and submit an app that has it.
  Have developers start 50 drafts each until one gets 507, which took about 570 drafts and 12
  accounts. Each draft lists 20,000 empty files, at the paths that Python writes as
  `f"node_modules/package{k//20}/" + "lib/"*20 + f"file{k}.js"`. Stop the server with SIGTERM, start
  it with the same settings, and send `PUT /components/:id/verdict` with `{"verdict":"banned"}`.
- Right answer: 200, listing the app, as a ban got just before the restart. Rule 11 in NOTES.md says
  that a ban works when the store is full, and README.md asks for 4 GB for that.
- What it did: 507 `memory`. The ban isn't saved, and the app's report has no banned file. It's the
  same 90 s later, and after another restart. Rejecting an app also worked before the restart, and now
  gets 507. Both work again with 5 GB.
- It can happen without a restart too. Developers filled the store with paths of about 1 KB, and a
  senior catalogued components of 5,000 files until that got 507 as well. Of the next 20 bans, two
  with reasons of 2,000 Chinese characters or emoji got 507, and their approved files stayed cleared.
  After a restart, 19 of 20 got 507, whatever the reason's length.

**2. An upload is acknowledged and thrown away if the stored copy is damaged.**
- Input: submit an app. In data/blobs, delete one of its files, cut it short or change a byte. As the
  same developer, start a new submission with that file, upload the right bytes, and submit it.
  Download the new submission's file as a reviewer.
- Right answer: the bytes that were just uploaded (rule 5), or else an error for the upload. The
  first app's download is right to fail once the disk has lost its file.
- What it did: the upload gets 204 and the submit 200, but the download gets 503, even after a
  restart. So that developer has no way to get those bytes to a reviewer, in any app. It takes a
  fault of the disk or the operator, and wrong bytes were never served.

### For the owner to decide

README.md or NOTES.md allows each of these, and each was tried.
- **Rejecting an app doesn't bring its files back for review if another version signs them.**
  Version 1 is accepted, and version 2, with the same files, is rejected. Version 3, with those files
  again, has nothing to read, and its report doesn't mention the rejection. A mix of two accepted
  versions has nothing to read either.
- **Staff can clear their own code.** A senior approved their whole app as a component, and a
  reviewer then accepted it with nothing to read. A reviewer can also join under a second name and
  accept that account's app. Their signatures still clear new versions after they lose the role.
- **Withdrawing frees no quota.** After 50 versions of 20,000 files, all withdrawn, a manifest of one
  file gets 409. That account can never submit again, and a new one has none of its signatures.
- **An admin can't be lowered,** even one who was made by mistake.
- **A full server can't report on the largest app.** With 4 GB, the report and the remaining files of
  20,000 of the longest paths get 503. With ordinary paths they work.

Earlier tickets settled that anyone may join, that one added byte escapes a ban, and that a stock
license is banned with its component. Those work as described.

### What else was tried, with no bug found

All of it ran against the built server. A full disk wasn't tried.
- README.md's example, odd queries and cursors, repeated JSON keys, and reused idempotency keys.
- About 2,300 odd file names, each uploaded, downloaded and signed.
- 6,000 random submissions, verdicts, decisions, withdrawals and reports against a separate model,
  with 12 restarts by SIGKILL. The queue and the bans' lists were read in small pages.
- 200 races of a withdrawal with an acceptance, 200 of a discard with an upload and a submit, and
  paging through 1,000 apps that were submitted together, many in the same millisecond.
- 20,000 uploads and their discard, the largest manifests in awkward Unicode, 500 versions of a
  20,000-file component, and a ban during 40 slow reports.
- The largest app inside 32 nested approved components. Accepting it took 3 s, and held up other
  writes for over 1 s, where README.md says under 1 s.
- A journal cut short, a second server on the same data, and a stored file replaced by a link. Each
  is refused with an error.

## 2027-01-08, of dc9331b

A second look at the same code, where the review above didn't go. Its two bugs are still open.

### Bug

**With many banned files in the catalog, even a one-file app can't be reported on or accepted.**
- Input: start with `STET_MEMORY=4G`, and submit an app of just `main.js`. Catalog and ban 50
  components, each of 20,000 files with random SHA-256s, at `f"lib/p{k//20}/f{k}.js"`. Have developers
  start drafts of 20,000 empty files, at `f"src/p{k//20}/f{k}.js"`, until they're refused, which took
  about 840 drafts. Ask for the app's report and its remaining files, and accept it with `main.js`.
- Right answer: 200 for each, at once, as the same full server gives without those components. The app
  shares nothing with the catalog. README.md says that a report's time grows with the matches, and
  that other writes wait under 1 s for an acceptance. It sets no limit on the catalog.
- What it did: 503 for the report and the remaining files, and 507 for the acceptance, in both of two
  runs and after a restart. With 25 such components they worked until the restart, and then failed.
- A server that isn't full takes far more banned files to fail. These are for the same app, with
  `STET_MEMORY=12G` and no drafts. With 4 GB, the last row's errors came at 13 million.

  | Banned files | Report | Acceptance | A ban sent meanwhile waits |
  |-|-|-|-|
  | 5 million | 2.5 s | 1.3 s | 1.2 s |
  | 15 million | 8.8 s | 4.5 s | 4.3 s |
  | 17 million | 507 `over_memory` | 413 `over_memory` | 4.1 s |

  With the same 850 components approved instead, each took 0.3 s, and the ban didn't wait.

### For the owner to decide

- **One account can stop other people's uploads and downloads.** It opened 4,000 uploads to one draft,
  and sent a byte of each. Another developer's upload and a reviewer's download then got 503. At 2,000
  they worked, and reports and bans worked even at 9,000. That's with 4 GB and `ulimit -n` of 20,000.
- **A leaked password can't be changed, and an admin's works for good.** No route changes one or ends
  another's sessions. After a restart with a new `ADMIN_PASSWORD`, the old one works and the new one
  doesn't. A second admin, added by a new `ADMIN_NAME`, can't lower the first.
- **A full server may refuse a withdrawal,** with 507, so the wrong build stays in the queue. After a
  restart it also refused to catalog a component of one file, so a new threat couldn't be banned.
  README.md says only that new manifests are refused.
- **Staff can't tell whose app it is.** The queue and a ban's list give the developer's id, and no
  route gives a name for it.

### What else was tried, with no bug found

All of it ran against the built server. The 50 GiB quota and a clock that's set back weren't tried.
- Data saved by a780d0a, a8b8b5d and 9a6fe35, with old verdicts, signatures and paths that are now
  refused. It all carries over, and going back to those builds is refused without losing anything.
- Failed writes, syncs, opens and deletes, injected by strace, with 24 restarts. All 366 apps that
  were acknowledged kept their bytes and withdrawals. With the disk reported as full, uploads got 507
  and a ban worked. No real disk was filled.
- The real quota of 500,000 files, with 40 uploads racing for the last 10 places, and a kill right
  after a large discard.
- Python's and Go's libraries as an app of 14,000 files, with about 500 of their folders catalogued.
  Reports on renamed and altered copies agreed with a separate model, including the closest component.
- Every Unicode character that a path may have, uploaded, downloaded and signed, and 5,420 pairs of
  folders that differ only in case or form, which were all refused.
- Chunked, encoded and partial uploads, resumed downloads, and a stored file that was swapped or
  damaged in the middle, which gets an error or is cut short.
- Thirty of the largest manifests at once, oversized and stalled bodies, look-alike account names, a
  repeated decision after losing the role, and a logout followed by a kill.
