# App Bundle Review Triage

This HTTP service saves an app store's reviewers from reading the same code twice. Developers upload
their apps file by file, and senior reviewers keep a catalog of third-party components. The service
finds those components in each app, under any folder name, and shows reviewers only the files that
still need attention. Banning a component lists every app that contains it.

## Running it

    stet build
    ADMIN_NAME=admin ADMIN_PASSWORD='a long password' tmp/main

The server listens on 127.0.0.1:8080 and keeps everything in data/. `HOST`, `PORT` and `DATA` change
those. Give it at least 4 GB of memory (`STET_MEMORY`). Control who can reach it, because anyone who
can may join, and a stranger with enough accounts could fill it.

In another terminal, this submits an app, approves one of its folders and asks what's left to review.
It needs bash, curl and jq.

```sh
api() { curl -sS --fail-with-body -H "Authorization: Bearer $1" "127.0.0.1:8080$2" "${@:3}"; }
sum() { sha256sum "$1" | cut -c1-64; }
ann=$(curl -sS 127.0.0.1:8080/join --json '{"name":"ann","password":"ann password"}' | jq -r .token)
admin=$(curl -sS 127.0.0.1:8080/login --json '{"name":"admin","password":"a long password"}' | jq -r .token)

# Ann lists her app's files, uploads them and submits it.
cd "$(mktemp -d)" && mkdir sdk && echo 'start()' > main.js && echo 'draw()' > sdk/map.js
files='{"main.js":"'$(sum main.js)'","sdk/map.js":"'$(sum sdk/map.js)'"}'
app=$(api $ann /submissions --json '{"app":"maps","version":"1.0","files":'$files'}' | jq -r .id)
for path in main.js sdk/map.js; do api $ann /submissions/$app/files/$path -T $path; done
api $ann /submissions/$app/submit -X POST | jq -r .status

# The admin catalogs sdk/, approves it and reads the app's report.
sdk=$(api $admin /reviews/$app/components --json '{"name":"MapKit","version":"2","folder":"sdk/"}' | jq -r .id)
api $admin /components/$sdk/verdict -X PUT --json '{"verdict":"approved"}' | jq -r .component.verdict
api $admin /reviews/$app | jq -c '.counts, .needs_review'
```
```text
waiting
approved
{"cleared":1,"banned":0,"needs_review":1}
["main.js"]
```

The admin can then download what's left and accept the app, and later ban the component.

```sh
api $admin "$(api $admin /reviews/$app/remaining | jq -r '.files[0].url')"
api $admin /reviews/$app/decision -X PUT --json '{"status":"accepted","reviewed":["main.js"]}' | jq -r .submission.status
api $admin /components/$sdk/verdict -X PUT --json '{"verdict":"banned"}' | jq -c '[.apps[].submission.app]'
```
```text
start()
accepted
["maps"]
```

## How a review works

**A component gets a verdict,** which is `pending`, `approved` or `banned`. An app's report calls a
copy of a component `whole`, `partial` if it only lacks files, or `altered` if a file is changed or
extra. A whole copy of an approved component is cleared. Reports use the catalog as it is now, so a new
verdict applies to earlier apps too.

**An app gets a decision.** It starts as a `draft`, and once submitted it's `waiting` until a reviewer
makes it `accepted` or `rejected`, or its developer makes it `withdrawn`. A reviewer who accepts an app
signs the files that they read. Those files are then cleared in the app's other versions too, so an
update shows only what's new. A verdict or a decision has a `ruling`, which says who, when and why.

**A ban covers the contents of each of the component's files,** in any app and under any name, unless
the file is empty. So a stock license in a banned component is banned everywhere, even where it's
approved or signed. To ban less, catalog just the offending files and ban those, and set the larger
component back to `pending`.

NOTES.md has the exact rules, including the refusals.

## Routes

Everyone joins as a developer. The roles above that are reviewer, senior and admin, and each can do
all that those below it can.

| Who | Route | What it does |
|-|-|-|
| Anyone | `GET /healthz` | Answers `ok` |
| | `POST /join`, `POST /login` | Takes `name` and `password`, and returns `id` and `token` |
| Developer | `POST /logout` | Ends the session |
| | `POST /submissions` | Starts a draft from a manifest: `app`, `version` and `files`, which maps paths to SHA-256s |
| | `GET /submissions`, `GET /submissions/:id` | Shows their own submissions, each with its `status`. One by itself also has its `missing` files and the latest decision's `reason` |
| | `PUT /submissions/:id/files/PATH` | Uploads a file. Bytes that they've uploaded before aren't needed again |
| | `POST /submissions/:id/submit` | Submits a complete draft, for good |
| | `POST /submissions/:id/withdraw` | Withdraws an app that's `waiting`, for good, and returns its summary |
| | `DELETE /submissions/:id` | Discards a draft |
| Reviewer | `GET /reviews` | Lists the submitted apps that aren't withdrawn, latest first. With `status`, it lists those that are `waiting`, `accepted`, `rejected` or `withdrawn` |
| | `GET /reviews/:id` | Gives the report: `status`, `ruling`, `counts`, `components`, `banned`, `needs_review` and `signed` |
| | `PUT /reviews/:id/decision` | Sets `status` to `accepted`, `rejected` or `waiting`, with an optional `reason`. An acceptance signs the paths in `reviewed`. Returns `submission` and `ruling` |
| | `GET /reviews/:id/remaining` | Lists the `files` that need review, each with its `path`, `size`, `sha256` and a `url` to download it |
| | `GET /reviews/:id/files/PATH` | Downloads any one file |
| | `GET /reviews/:id/components/:component_id?folder=sdk/` | Says which files there are identical, changed, missing or extra |
| | `GET /components`, `GET /components/:id` | Shows the catalog, oldest first |
| | `GET /components/:id/apps` | Lists the submitted `apps` that a ban of it covers, each with its count of `matching_files`, and their `total` |
| Senior | `POST /components` | Catalogs `name`, `version` and `files`, with paths from the component's own folder |
| | `POST /reviews/:id/components` | Does the same from a `folder` of a submitted app |
| | `PUT /components/:id/verdict` | Sets `verdict`, with an optional `reason`. A ban also returns the first page of the component's `apps` |
| Admin | `PUT /members/:id/role` | Sets a member's `role` |

Submissions, reviews, components and a component's apps come in pages. Each of those four lists takes
a `limit`, and a `from`, which is the previous page's `next`. That's null on the last page. A `from`
that no page gave gets the first page.

## Limits

| What | Limit | Past it |
|-|-|-|
| A name or a version of an app or a component | 1 to 200 characters | 400 |
| A reason | 2,000 characters | 400 |
| The files of an app or a component | 1 to 20,000 | 400 `file_count` |
| The JSON that lists them | 64 MiB | 413 |
| A path | 1,024 bytes and 32 parts | 400 |
| One name in a path | 255 bytes | 400 `path_reserved` |
| One file | 2 GiB | 413 |
| A developer's uploads | 50 GiB | 403 `over_quota` |
| | 500,000 files | 507 `too_many_files` |
| The files in all of a developer's manifests | 1,000,000 | 409 |
| A developer's drafts and submitted apps together | 10,000 | 409 `too_many_submissions` |
| The `limit` of a component's apps | 1 to 10,000, and 10,000 by default | 400 |
| The `limit` of the other three lists | 1 to 200, and 50 by default | 400 |
| A report, a decision or a page of a component's apps | 60 s and 1 GiB | The request is stopped |

Only discarding a draft frees any quota, and nobody can remove an account or a submitted app. One
account may take over 1 GB of memory, since each listed file takes about 200 bytes, or over 1 KB with
the longest path. Thousands of stalled uploads from one account can make others' uploads and downloads
get 503.

A report's time grows with the matches between the app and the catalog. A license that's in 20,000
folders and 2,000 components takes about 1 s, or up to 40 s with the worst paths. Catalogued files that
the app lacks add about 0.02 s a million. An acceptance takes about as long as the report, and other
writes wait for its last check. That takes under 1 s for the largest app, and took 4 s in the worst
case that was tried.

## When the server is full

A ban works whoever filled the server, before and after a restart. For that, everything else that adds
data gets 507 sooner. Reading, signing in, discarding a draft and giving out roles aren't held back.

| Memory in use | What gets 507 `memory` from then on |
|-|-|
| 62% of `STET_MEMORY` | New manifests |
| 64% | Uploading, submitting, withdrawing and joining |
| 68% | Components of over 100 files, and acceptances that sign over 100 |
| 70% | All other components, decisions and verdicts, apart from bans |

The first three rows also get 507 `full` while the disk has less free than one and a half times the
journal, which is the files directly in data/. After a crash the store saves nothing until it has
copied that. So if something else fills the disk, free that much before you restart.

So where developers filled the server, staff can still reject an app, catalog one file and ban it. But
a full server may refuse a withdrawal, or a large app's report, remaining files or acceptance. What's
left holds some 10,000 bans with the longest reason in 4 GB. If a ban's whole reason doesn't fit in
the memory or on the disk, the ban is saved with the first 200 bytes.

Give the server at least 4 GB, since 10,000 apps with the longest names make a page of 26 MB. If that
doesn't fit, the ban is saved but gets 500, and its list has to be read with a smaller `limit`.

**Data that an earlier release filled needs more memory,** since that one stopped at 75%. Give it a
quarter more, such as 5 GB in place of 4, or a half more if it's mostly the catalog. Back up data/
before you upgrade, since an earlier release can't be relied on to open it afterwards.

## Recovering

**If an admin's password leaks,** replace the admin. Passwords can't be changed, and a new
`ADMIN_PASSWORD` does nothing to an account that exists.
1. Restart with a new `ADMIN_PASSWORD`, and an `ADMIN_NAME` that no account has. Check that you can
   sign in with them. If you can't, someone had taken the name, so restart with another.
2. Get the old admin's `id`, which `POST /login` returns for the leaked password.
3. As the new admin, send `{"role":"developer"}` to `PUT /members/:id/role`. That applies from the
   account's next request, in all of its sessions. Naming it again doesn't bring the role back.
4. Do the same for each account that the intruder gave a role. No route lists the members, but the
   log has the caller and the `id` of each call to that route.
5. Check the verdicts and decisions whose `ruling.by` is one of those accounts, since they still stand.

**If the disk loses or damages a stored file,** its download gets 503 or is cut short. `missing`
doesn't notice. Have the file's developer start a draft that lists the same contents, and upload the
file even though it isn't missing. That mends it in all of their apps, and counts once toward their
quotas. They can then submit the draft or discard it.

## What's proved and what's tested

`stet prove --thorough` checks the proofs, and `stet test --thorough --scripts` runs the tests and the
scripts in test/. The scripts in slow/ try the server at its real limits, and need up to 12 GB. Run
each by hand in an empty folder, with the built server's path in `PROGRAM` and a free port in `PORT`.

**These are proved of reports and of a ban's list,** for any app, catalog and decisions:
- A file is cleared exactly when it isn't banned, and either is in an exact copy of an approved
  component, or is signed, with the same path and contents, in an accepted version of the same
  developer's same app. The report's `signed` has just the files that only a signature clears, each
  with the lowest id of the versions that sign it.
- A file is banned exactly when it isn't empty and a banned component has its contents. The report
  names such a component, and the file's path there.
- Each of the app's files is counted once, as cleared, banned or needing review.
- Every whole copy of a component is reported, and any other that's reported has an unchanged file that
  isn't empty. Each is rightly called whole, partial or altered, with the right counts of files, and a
  comparison lists just those files.
- A page of a ban's list has exactly the affected apps between its `from` and its `next`, with the
  right counts. Following `next` gives every app that was affected at the first page, and none twice,
  whatever is submitted or discarded meanwhile.
- The files that are catalogued from a folder are exactly the files in it.

**These are proved of the saved data, for every route.** The server also checks them at each change.
- Only its developer changes a draft or an upload, or withdraws an app, which has to be waiting.
- An app is submitted only once all of its files are uploaded, and then never changes or disappears.
- An upload is kept under its own SHA-256, for as long as one of its developer's submissions lists it.
- Only a senior or an admin changes the catalog. A component is never removed, and keeps its files.
- Only a reviewer or above decides on an app, and only on one that another account submitted.
- A withdrawn app stays withdrawn, and no decision on it is saved afterwards.

**These are proved for every route too,** but aren't checked again as the server runs:
- When an acceptance is saved, the app has no banned file and none left to review.
- No new submission leaves its developer with over 10,000.
- In data that starts out empty, every submitted file has an upload on record, no two components have
  the same files, and no withdrawal hides an acceptance or a rejection.

**These are proved of who may see and do what:**
- What a developer is shown of a submission doesn't depend on the catalog, or on other developers'
  submissions, uploads, withdrawals or decisions. Nor do the checks on whether they may upload, submit,
  discard or withdraw, or are at the cap. Of a decision on their own app, they learn only the status
  and the reason. Their list has only their own submissions.
- The checks on access let a developer add a submission while under the cap, reach their own, submit a
  complete draft and withdraw a waiting app. They let a reviewer reach any submitted app, and decide on
  any but their own.
- Only staff reach the routes that read the queue, reports, submitted files or the catalog.
- Only an admin may give out roles. Only the admin whom `ADMIN_NAME` names gets the permission to lower
  an admin, and never for their own account.

**These are only tested:**
- Each route calls the proved functions with the real caller, saves a valid request and writes the
  right reply, including its statuses, the queue and downloads.
- The verdict in use is the latest one that a senior gave, so that a new ban reaches reports and blocks
  acceptances. The oldest banned component is the one that's named, and a ban of nothing is refused.
- Partial and altered copies are found, and the closest is chosen. An acceptance signs just the listed
  paths, and is refused only when it should be. Both are compared with plain models.
- Paths are refused as they should be, by a plain model and not on real Windows or Mac disks.
- A developer's whole replies, including paging, other quotas and new ids, are the same with and
  without someone else's secret. Nothing covers how long a reply takes or a full disk, and anyone can
  learn that an account's name is taken.
- The roles are in the right order, and staff means reviewers and above. `ADMIN_NAME` finds the right
  admin, and no other can lower one.
- The quotas on uploads are enforced, which is tried with smaller ones. It's proved that the store is
  given the real ones. The quota on listed files is checked at each change.
- The saved files are private, the data outlasts crashes and races, a new upload mends a damaged copy,
  the largest requests fit in time and memory, and a ban works on a full server.

The proofs trust sign-in to say who is calling and in what role, and the storage library to hash and
keep each file's bytes. They take files with the same SHA-256 to be the same.
