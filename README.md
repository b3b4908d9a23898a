# App Bundle Review Triage

An HTTP service that stores submitted apps file by file, recognizes components that have been
reviewed before, and shows reviewers only what still needs their attention.

## Running it

    stet build
    ADMIN_NAME=admin ADMIN_PASSWORD='a long password' tmp/main

It listens on 127.0.0.1:8080 (`HOST`, `PORT`) and keeps everything in data/ (`DATA`), where the
machine's other users can't read it. Files are on disk. Manifests, signatures and the catalog are also
in memory, at about 200 bytes for each file that they list, or over 1 KB if it has the longest path.

Control who can reach it. Anyone who can may join, and quotas are for each account. One account may
take over 1 GB of memory and 50 GiB of disk, and nobody can remove it or its apps. So a stranger with
enough accounts could fill the server, and stop all new submissions. Thousands of stalled uploads from
one account can make others' uploads and downloads get 503.

With the server running, this submits an app, approves one of its folders, fetches what's left and
accepts the app. It then submits an update, withdraws it, and bans that folder's component. It needs
bash, curl and jq.

```sh
api() { curl -sS --fail-with-body -H "Authorization: Bearer $1" "127.0.0.1:8080$2" "${@:3}"; }
sum() { sha256sum "$1" | cut -c1-64; }
ann=$(curl -sS 127.0.0.1:8080/join --json '{"name":"ann","password":"ann password"}' | jq -r .token)
admin=$(curl -sS 127.0.0.1:8080/login --json '{"name":"admin","password":"a long password"}' | jq -r .token)

mkdir -p app/sdk && echo 'start()' > app/main.js && echo 'draw()' > app/sdk/map.js
app=$(api $ann /submissions --json '{"app":"maps","version":"1.0","files":{
  "main.js":"'$(sum app/main.js)'","sdk/map.js":"'$(sum app/sdk/map.js)'"}}' | jq -r .id)
for path in main.js sdk/map.js; do api $ann /submissions/$app/files/$path -T app/$path; done
api $ann /submissions/$app/submit -X POST

sdk=$(api $admin /reviews/$app/components --json '{"name":"MapKit","version":"2","folder":"sdk/"}' | jq -r .id)
api $admin /components/$sdk/verdict -X PUT --json '{"verdict":"approved"}'
api $admin /reviews/$app   # sdk/map.js is cleared

api $admin /reviews/$app/remaining | jq -r '.files[] | .url, .path' |
  while read -r url && IFS= read -r path; do
    api $admin "$url" --create-dirs -o "review/$path"   # just review/main.js
  done

api $admin /reviews/$app/decision -X PUT --json '{"status":"accepted","reviewed":["main.js"]}'
api $ann /submissions/$app   # accepted

echo 'help()' > app/help.js
update=$(api $ann /submissions --json '{"app":"maps","version":"1.1","files":{"help.js":"'$(sum app/help.js)'",
  "main.js":"'$(sum app/main.js)'","sdk/map.js":"'$(sum app/sdk/map.js)'"}}' | jq -r .id)
api $ann /submissions/$update/files/help.js -T app/help.js
api $ann /submissions/$update/submit -X POST
api $admin '/reviews?status=waiting'   # just the update
api $admin /reviews/$update   # main.js is signed, so just help.js needs review

api $ann /submissions/$update/withdraw -X POST
api $admin /reviews   # just the first version
api $admin '/reviews?status=withdrawn'   # just the update

api $admin /components/$sdk/verdict -X PUT --json '{"verdict":"banned","reason":"tracks users"}'
```

## Routes

Everyone joins as a developer. The roles above that are reviewer, senior and admin, and each can do
all that those below it can.

| Who | Route | What it does |
|-|-|-|
| Anyone | `POST /join`, `POST /login` | Takes `name` and `password`, and returns `id` and `token` |
| Developer | `POST /logout` | Ends the session |
| | `POST /submissions` | Starts a draft from a manifest: `app`, `version` and `files`, which maps paths to SHA-256s |
| | `GET /submissions`, `GET /submissions/:id` | Their own submissions, each with its `status`. One shows which files are `missing`, and the latest decision's `reason` |
| | `PUT /submissions/:id/files/PATH` | Uploads a file. Bytes that they've uploaded before aren't needed again |
| | `POST /submissions/:id/submit` | Submits a complete draft, for good |
| | `POST /submissions/:id/withdraw` | Withdraws an app that's `waiting` from review, for good |
| | `DELETE /submissions/:id` | Discards a draft |
| Reviewer | `GET /reviews` | Submitted apps that aren't withdrawn, latest first. With `status`, only those that are `waiting`, `accepted`, `rejected` or `withdrawn` |
| | `GET /reviews/:id` | The report: `status`, `ruling`, `counts`, `components`, `banned`, `needs_review` and `signed` |
| | `PUT /reviews/:id/decision` | Sets `status` to `accepted`, `rejected` or `waiting`, with an optional `reason`. An acceptance signs the paths in `reviewed`. Returns `submission` and `ruling` |
| | `GET /reviews/:id/remaining` | The `files` that need review, each with its `path`, `size`, `sha256` and a `url` to download it |
| | `GET /reviews/:id/files/PATH` | Downloads any one file |
| | `GET /reviews/:id/components/:component_id?folder=sdk/` | Which files there are identical, changed, missing or extra |
| | `GET /components`, `GET /components/:id` | The catalog |
| | `GET /components/:id/apps` | The submitted `apps` that have one of its files that isn't empty, with `total` and `next`. `matching_files` says how many each has |
| Senior | `POST /components` | Catalogs `name`, `version` and `files`, with paths from the component's own folder |
| | `POST /reviews/:id/components` | The same, from a `folder` of a submitted app |
| | `PUT /components/:id/verdict` | Sets `verdict` to `approved`, `banned` or `pending`, with an optional `reason`. A ban returns the first 10,000 `apps`, with `total` and `next` |
| Admin | `PUT /members/:id/role` | Sets a member's `role`. Only the admin whom `ADMIN_NAME` names at this start lowers an admin, and never themselves. Others get 403 `outranked` |

The four paged lists take `limit`, and `from`, which is the previous page's `next`. That's null on
the last page. A component's list takes a `limit` of 1 to 10,000, which is also its default, and a
ban's `next` works on it. Its apps are in the order that their drafts were started, and `total` is how
many match now. So an older draft that's submitted between pages may be counted, but not be listed
until you start again.

In a report, a component is `whole`, `partial` if it only lacks files, or `altered` if a file is
changed or extra. Reports use the catalog as it is now, so a new verdict applies to earlier apps too.

A submission is a `draft`, and is then `waiting` until a reviewer decides on it or its developer
withdraws it. Any decision can be replaced, unless the app has since been withdrawn. These decisions
are refused, in this order, and change nothing:
- A draft or an unknown app: 404.
- The reviewer's own app: 403 `own_app`.
- Another status, a path that the app lacks, or any path without `accepted`: 400.
- A withdrawn app: 409 `withdrawn`.
- Accepting an app with a banned file: 409 `has_banned_files`.
- Accepting one that would still have a file to review: 409 `files_unreviewed`.

The last two name one such file in `field`, as in `files.util.js`.

Withdrawing an app returns its summary, with the status `withdrawn`. Doing it again changes nothing.
An unknown id or someone else's app gets 404, whatever the caller's role. A draft, or an app that's
accepted or rejected, gets 409 `cannot_withdraw`. A withdrawn app can't be submitted again, but its
developer may start a new one with the same name, version and files. Withdrawing frees no quota.

While a submission is accepted, each file that's signed in it is cleared there, and in the
developer's other submissions with exactly the same `app`, if it has the same path and contents and
isn't banned. A report's `signed` lists the files that only a signature clears, each with its `path`
and the `submission_id` where it was signed. Rejecting that submission brings them back for review
in every version, though no other version's status changes.

Signatures go file by file. So an update that only removes signed files, or mixes them from several
accepted versions, leaves nothing to read, though nobody has seen those files together. It still
waits until someone accepts it.

A ban covers the contents of each of the component's files, in any app and under any name. Only
empty files, of zero bytes, are spared: they're cleared inside an exact copy of an approved
component or by a signature, and otherwise need review. So a stock license in a banned component is
banned in every app that has it, even inside an approved component, and so is a file that an approved
version shares. To ban less, catalog just the offending files as a component and ban that. If the
larger one is already banned, set it back to `pending`. Banning a component whose files are all empty
gets 409 with the error `nothing_to_ban`, and changes nothing.

A ban goes by contents alone. So one byte added to each of a copy's files keeps its app off the list.
All of those files then need review, and the report gives no hint of the component.

Setting a component back to `pending` withdraws only its own approval. If `vendor/` and `vendor/sdk/`
are both approved, and the second is set back, the first still clears the SDK in a whole copy of
`vendor/`. Only a ban overrides another entry.

An app or a component has up to 20,000 files, with paths of up to 1,024 bytes and 32 parts, listed
in up to 64 MiB of JSON. A file may be 2 GiB. A developer may store 50 GiB in 500,000 files, and list
1,000,000 in all manifests. An upload past the 50 GiB gets 403 `over_quota`, and one past the 500,000
files gets 507 `too_many_files`.

A developer may hold 10,000 submissions, counting drafts and submitted apps together. One more gets
409 with the error `too_many_submissions`, and only discarding a draft frees a place. Someone who was
over the cap before there was one keeps everything, and can still upload, submit and discard.

A report, a decision or a page of a ban's list gets 60 s and 1 GiB. A report's time grows with the
matches between the app's files and the catalog's. A license that's in 20,000 folders and in 2,000
components takes about 1 s, or 15 s with the longest paths, and about 40 s with deep paths that aren't
ASCII. Files that the app doesn't have add about 0.02 s a million, whatever their verdict.

An acceptance takes about as long as the report. Other writes wait for its last check, which takes
under 1 s for the largest app, or about 2 s if its other versions have a million signed files with the
longest paths. Accepting the largest app inside 32 nested approved components held up other writes for
4 s. That check reads no files of a banned component that shares none with the app.

Reviewers unpack apps on their own disks. So paths that some disk would merge, such as `ß` and `ss`
or `sdk./x` and `sdk/y`, get 400 with the error `path_clash`. One that Windows would take for
something else, such as `C:/x` or `NUL`, gets `path_reserved`, and so does a file or folder name of
over 255 bytes, or with any of `< > " | ? *`. Such paths that are already stored still upload and
download, so an older app may have files that Windows can't save. NOTES.md has the exact rules.

## When the server is full

A ban works whoever filled the server, before and after a restart. For that, everything else that adds
data gets 507 sooner. Reading, signing in, discarding a draft and giving out roles aren't held back.

| Memory in use | What gets 507 `memory` from then on |
|-|-|
| 62% of `STET_MEMORY` | New manifests |
| 64% | Uploading, submitting, withdrawing and joining |
| 68% | Components of over 100 files, and acceptances that sign over 100 |
| 70% | All other components, decisions and verdicts, apart from bans |

The first three rows also get 507 `full` while the disk has less free than one and a half times the
journal, which is the files directly in data/. After a crash the store saves nothing until it has
copied that. So if something else fills the disk, free that much before you restart.

So where developers filled the server, staff can still reject an app, catalog one file and ban it. But
a full server may refuse a withdrawal, or a large app's report, remaining files or acceptance. What's
left holds some 10,000 bans with the longest reason in 4 GB. If a ban's whole reason doesn't fit in
the memory or on the disk, the ban is saved with the first 200 bytes.

Give the server at least 4 GB, since 10,000 apps with the longest names make a page of 26 MB. If that
doesn't fit, the ban is saved but gets 500, and its list has to be read with a smaller `limit`.

**Data that an earlier release filled needs more memory,** since that one stopped at 75%. Give it a
quarter more, such as 5 GB in place of 4, or a half more if it's mostly the catalog. Back up data/
before you upgrade, since an earlier release can't be relied on to open it afterwards.

## Recovering

**If an admin's password leaks,** replace the admin. Passwords can't be changed, and a new
`ADMIN_PASSWORD` does nothing to an account that exists.
1. Restart with a new `ADMIN_PASSWORD`, and an `ADMIN_NAME` that no account has. Check that you can
   sign in with them. If you can't, someone had taken the name, so restart with another.
2. Get the old admin's `id`, which `POST /login` returns for the leaked password.
3. As the new admin, send `{"role":"developer"}` to `PUT /members/:id/role`. That applies from the
   account's next request, in all of its sessions. Naming it again doesn't bring the role back.
4. Do the same for each account that the intruder gave a role. No route lists the members, but the
   log has the caller and the `id` of each call to that route.
5. Check the verdicts and decisions whose `ruling.by` is one of those accounts, since they still stand.

**If the disk loses or damages a stored file,** its download gets 503 or is cut short. `missing`
doesn't notice. Have the file's developer start a draft that lists the same contents, and upload the
file even though it isn't missing. That mends it in all of their apps, and counts once toward their
quotas. They can then submit the draft or discard it.

## How far it's checked

**Proved of reports and of a ban's list,** for any manifest, catalog and decisions:
- A file is cleared exactly when it isn't banned, and either is inside an exact copy of an approved
  component, with nothing extra in that folder, or is signed, with the same path and contents, in an
  accepted submission of the same developer's same app. So bytes that nobody approved or signed are
  always shown.
- `signed` has exactly the files that a signature clears and no component does, once each. Of the
  submissions that sign one, it names the one with the lowest id. The store gives ids in the order
  that drafts are started.
- A file is reported as banned exactly when it isn't empty and a banned component has its contents,
  under any name. The component that's named for it is banned, and has it at the path that's named.
- Each file is counted once, as cleared, banned or needing review. The lists have only the app's
  files, once each.
- Every whole copy of a component is reported, and any other copy that's reported has an unchanged
  file that isn't empty. Each is rightly called whole, partial or altered, and has the right counts
  of identical, changed, missing and extra files. A comparison lists just those files.
- Between its `from` and its `next`, a page of a ban's list has exactly the submitted apps that have
  one of the component's files that isn't empty, once each, and counts just those files. It's never
  longer than its `limit`, and has a `next` only if it's full and more follow. Its `total` is right.
- Following `next` to the last page gives every app that had the component at the first, and none
  twice, however drafts are added, submitted or discarded between pages.
- A folder is an exact copy of the set of files that's taken from it for the catalog.

**Proved of the saved data,** for every route. These are also checked on each change, which is
refused if it breaks one:
- Only its developer starts, submits or discards a draft, or adds or removes an upload.
- A submitted app never disappears, and its manifest never changes. It's submitted only once all of
  its files have been uploaded.
- An upload is kept under the SHA-256 that the storage library found for it, and stays for as long as
  one of its developer's submissions lists it.
- Only a senior or an admin changes the catalog. A component is never removed, and keeps its files.
- Only a reviewer or above decides on an app, and only on one that another account submitted.
- Only its developer withdraws an app, and only while it's waiting.
- A withdrawn app stays withdrawn, and no decision on it is saved afterwards.

These are proved too, but aren't checked again as the server runs:
- When an acceptance is saved, the app has no banned file and none left to review.
- No route adds a submission that leaves its developer with over 10,000.
- In data that starts out empty, every file of a submitted app always has an upload on record, no
  two components have the same files, and no withdrawal hides an acceptance or a rejection.

**Proved of who sees what:**
- What a developer is shown of a submission doesn't depend on the catalog, or on other developers'
  submissions, uploads or withdrawals, or the decisions on those. Of a decision on their own app, they
  learn only the status and the reason.
- The same goes for the checks on whether they may upload, submit, discard or withdraw, and on whether
  they're at the cap on submissions.
- A developer's list has only their own submissions, and doesn't depend on others' uploads or the
  catalog. That it gives nothing else away, as by its paging, is only tested.
- The checks on access let a developer add a submission while under the cap, reach their own, submit
  a complete draft and withdraw a waiting app. They let a reviewer reach any submitted app, and decide
  on any but their own.
- The check on giving out roles refuses all but admins. It gives the permission that can lower an admin
  only to the named admin, and never for their own account. Finding that admin by `ADMIN_NAME` is only
  tested, and so is that the usual permission can't lower one.
- The routes that read the queue, reports, submitted files or the catalog are only open to staff.

The proofs of what a developer learns cover the functions that src/privacy.stet lists, and trust each
route to pass them the real caller. They leave out the rest of a write, such as other quotas and new
ids. A test covers whole replies, by running the server with and without a secret and comparing what
another developer is sent. Neither covers how long a reply takes, or a full disk, and anyone can learn
that an account's name is taken.

**Proved of the start:** the store is opened with quotas of 50 GiB and 500,000 files. That it enforces
them is only tested, with smaller ones.

**Where the proofs stop:**
- They take each component's verdict as given. That it's the latest one that a senior gave, so that a
  new ban reaches reports and blocks acceptances, is only tested.
- For reports and a ban's list, they cover the functions that work out the answers. The routes that
  call those and write the JSON are only tested.
- They don't show that a request fits in the server's time, memory or disk. So it's only tested that a
  ban works on a full server.
- They cover the record of each upload, and trust the storage library with its bytes. A file that the
  disk has lost still counts as uploaded, and that a new upload mends it is only tested.
- They trust sign-in to say who is calling and in what role. The order of the roles, and that staff
  means reviewers and above, are only tested.
- Files are compared by SHA-256, and one counts as empty if it has the SHA-256 of zero bytes.

**Only checked at run time:** the quota on listed files.

**Only tested:** that partial and altered copies are found, and which is the closest (against a plain
model); that the oldest banned component is the one that's named; the refusal of a ban that would
cover nothing; that a valid request is saved and answered; that an acceptance signs just the listed
paths, and is refused only when it should be (against a plain model); the statuses that are shown, and
the queue; giving out roles (against a plain model); downloads; file modes; the checks on paths (against a plain model, and
not on real Windows or Mac disks); and crashes, races and full disks, including a ban on one.

These scripts run the built server:
- test/largest.py: the largest manifest.
- test/largest_acceptance.py: the largest app with every file signed, its next version, and its
  withdrawal.
- test/any_filler.py: bans and restarts, once each route that adds data has filled a small memory.
- test/repeated_upload.py: downloads while their files are uploaded again.
- test/equal_files.py: many files with the same contents, in both an app and the catalog.
- test/longest_page.py: a ban of 10,001 apps with the longest names.
- test/private_files.py: the modes of all that it saves, under a umask of 022.
- test/submission_cap.py: one developer's 10,000 submissions.
- slow/largest_file_quota_and_catalog.py: the largest file, a full quota of listed files and 2,000 components.
- slow/long_ban_list_and_queue.py: a ban that lists 350,000 apps, a search of that queue before and after
  they're withdrawn, and another ban among 510,000 small submissions.
- slow/many_versions.py: a full quota of accepted versions of the largest app.
- slow/longest_page_in_full_memory.py: a ban with the longest page, when 4 GB of memory is full.
- slow/filled_by_developers.py, slow/filled_by_everyone.py: bans and restarts, when 4 GB is full.
- slow/many_bans.py: one-file apps beside a million banned files on a full server, and beside five million.
