# Notes

## Rules that must always hold
1. A file is cleared exactly when it isn't banned, and either is in an exact copy of an approved
   component, or is signed, with the same path and contents, in a currently accepted submission of
   the same developer's same app. An exact copy has all of the component's files unchanged, with
   nothing extra inside its folder. Empty files count like any others.
2. A banned component's file is reported as banned, whatever it's called and wherever it's put, unless
   it's empty. An empty file, which has zero bytes, is never banned.
3. Each submitted file is counted once: as cleared, as banned or as needing review.
4. Banning a component lists exactly the submitted apps that have one of its files that isn't empty.
   Following `next` from the first page to the last gives every app that had the component when the
   first page was read, whatever is submitted or discarded meanwhile. No page has any app without it,
   or repeats one.
5. A submitted app never changes or disappears, and reviewers get exactly the bytes that its manifest
   names. An acknowledged upload can be downloaded from each of its developer's submitted apps that
   lists those contents, unless the disk fails afterwards.
6. Only a senior or an admin changes the catalog, and a verdict stays with the files that it was given
   for.
7. Only a reviewer or above decides on an app, and never on their own. At the moment an acceptance is
   saved, the app has no banned file and none left to review, whatever else is happening.
8. Only its own developer withdraws an app, and only while it's waiting, so a decided app has to be set
   back to `waiting` first. It then stays withdrawn, and no decision on it is saved afterwards, whatever
   else is happening.
9. A developer never sees or changes another developer's app, and their replies don't depend on other
   developers' apps or uploads, or on the catalog. They don't see reports, which would help them to get
   around a ban, and aren't told who decided on their app or which files were signed.
10. A developer stores at most 50 GiB in 500,000 files. One who holds 10,000 submissions, counting
    drafts and submitted apps together, can't add another.
11. A ban works when the store is full, whoever filled it, and also after a restart. That goes for any
    component and any reason, with the memory that README.md asks for. Where developers filled the
    store, rejecting an app and cataloguing one file work too.
12. Only the admin whom `ADMIN_NAME` names at this start lowers an admin, and never themselves.
13. The machine's other users can't read submitted apps.

## Other rules

### Paths and uploads
- A platform's own manifest, such as Info.plist, is a file like any other.
- A path gets 400 if it has a backslash, a control character or an empty part, or if `.` or `..` stands
  alone between slashes or semicolons, as in `../a` or `..;a`.
- A list of files gets 400 `path_clash` if unpacking it could hide a file from a reviewer. That's if one
  path is both a file and a folder, or if two files or folders differ only in case (counting `ß` as
  `ss`), in Unicode form, in invisible characters, or in dots and spaces at the end of a name.
- It gets 400 `path_reserved` if Windows can't hold a path. That's one with any of `: < > " | ? *`, or
  with a part that's a device (`NUL`, `aux.js`), a short name (`VENDOR~1`), or only dots, spaces and
  invisible characters.
- Only new lists are checked for those two, so an older app may have files that Windows can't save, and
  any folder of it can be catalogued.
- Every upload replaces its developer's stored copy of those contents. A download that's under way
  finishes, but one that was dropped and is resumed afterwards gets the whole file again.
- The cap on submissions only stops a new one. Someone who is over it can upload, submit and discard.

### The catalog and bans
- The same set of files can be catalogued only once. A component can't be edited or removed, but any
  verdict can be changed, and only the latest is kept.
- Setting a component back to `pending` withdraws only its own approval. If `vendor/` and `vendor/sdk/`
  are both approved, and the second is set back, the first still clears the SDK in a whole copy of
  `vendor/`.
- Banning a component whose files are all empty gets 409 `nothing_to_ban`, and changes nothing. One that
  an earlier release banned covers no file and no app.
- A ban's list is in the order that the drafts were started, and `total` is how many match now. So an
  older draft that's submitted between pages may be counted, but not be listed until you start again.

### Reports
- Reviewers don't see drafts.
- A folder is a partial or altered copy only if a file that isn't empty is unchanged there, at its own
  relative path. So one byte added to each file hides a copy from the report and from a ban, and all of
  it then needs review.
- A report has every whole copy, even one of only empty files. Otherwise it has only the closest
  component for each file: the one with the most identical files there, then the smallest, then the
  oldest.
- An approved component is extra inside another one. The inner one is cleared, and the outer one
  isn't, unless it was catalogued with those files. For the same reason, a component of one file is
  only cleared when it has a folder to itself.
- If several banned components have a file, the report names the one that was catalogued first. If
  several accepted versions sign one, `signed` has the `submission_id` whose draft was started first.

### Decisions and withdrawals
- Any decision can be replaced until the app is withdrawn, and only the latest is kept, with only its
  own signatures.
- A status doesn't follow the report. An accepted app stays accepted when its report changes, and a
  fully cleared one waits until someone accepts it.
- Only the listed paths are signed, and not what a component or another version had cleared.
- Signatures go file by file, to earlier and later versions of any status that have exactly the same
  `app` name. So an update that only removes signed files, or mixes them from several accepted versions,
  leaves nothing to read. Rejecting a version brings back only the files that no other version signs.
- These decisions are refused, in this order, and change nothing. The last two name one such file in
  `field`, as in `files.util.js`.
  - A developer gets 403, and a draft or an unknown app gets 404.
  - The reviewer's own app gets 403 `own_app`.
  - Another status, a path that the app lacks, or any path without `accepted` gets 400.
  - A withdrawn app gets 409 `withdrawn`.
  - Accepting an app with a banned file gets 409 `has_banned_files`.
  - Accepting one that would still have a file to review gets 409 `files_unreviewed`.
- A component that's catalogued while an acceptance is being checked may not count toward it. The
  acceptance is then refused if it needed that component, and works when it's sent again.
- Withdrawing an unknown app or someone else's gets 404, whatever the caller's role. A draft or a
  decided app gets 409 `cannot_withdraw`. Withdrawing an app again changes nothing.
- A withdrawn app counts as submitted, with any ruling that it had. So a ban lists it, and reviewers can
  read its report and files and catalog its folders. Its developer may start a new one just like it.

### Staff
- Staff may submit apps too, and nothing stops a senior from approving a component in their own. They
  can read their own app's report, which says who decided and what was signed.
- Any admin can make another admin. An admin who may not lower one gets 403 `outranked`.
- `ADMIN_NAME` may be in any case, and has to name an admin when the server starts. So a named account
  that's made one later can't lower an admin until the next start. Without `ADMIN_NAME`, nobody can.
