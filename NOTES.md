# Notes

## Open questions
None.

## Rules that must always hold
1. A file is cleared exactly when it isn't banned, and either is in an exact copy of an approved
   component, or is signed, with the same path and contents, in a currently accepted submission of
   the same developer's same app. An exact copy has all of the component's files unchanged, with
   nothing extra inside its folder. That goes for empty files too.
2. A banned component's file that isn't empty is reported as banned, whatever it's called and
   wherever it's put. An empty file, which has zero bytes, is never banned.
3. Each submitted file is counted once: as cleared, as banned or as needing review.
4. Banning a component lists exactly the submitted apps that have one of its files that isn't empty.
   Following `next` from the first page to the last gives every app that had the component when the
   first page was read, exactly once, whatever is submitted or discarded meanwhile. No page has any
   app without it, or repeats one.
5. What reviewers see is what was submitted: each file has the bytes that its manifest names, and a
   submitted app never changes or disappears.
6. Only senior reviewers change the catalog, and a verdict stays with the files that it was given for.
7. A developer never sees or changes another developer's app, and their replies don't depend on other
   developers' apps or uploads, or on the catalog. They aren't told who decided on their app, or
   which files were signed.
8. A developer who holds 10,000 submissions, counting drafts and submitted apps together, can't add
   one. Whether they're refused for that depends only on their own submissions.
9. A developer stores at most 50 GiB in 500,000 files.
10. The machine's other users can't read submitted apps.
11. A ban works when the store is full, whoever filled it, and also after a restart. That goes for any
    component and any reason. README.md says how much memory it needs. Where developers filled the
    store, rejecting an app and cataloguing one file work too.
12. At the moment an acceptance is saved, the app has no banned file and none left to review,
    whatever else is happening.
13. Only a reviewer or above decides on an app, and never on their own.
14. Only its own developer withdraws an app, and only while it's waiting. An accepted or rejected app
    can't be withdrawn, unless a reviewer sets it back to `waiting`.
15. Once an app is withdrawn it stays so, and no decision on it is saved afterwards, whatever else is
    happening.
16. An acknowledged upload can be downloaded with exactly those bytes once its app is submitted, unless
    the disk fails afterwards. That goes for each of its developer's apps that lists those contents.
17. Only the admin whom `ADMIN_NAME` names at this start lowers an admin, and never themselves.

## Other rules
- A manifest is the app's name, its version, and each file's path and SHA-256. A platform's own
  manifest, such as Info.plist, is a file like any other.
- A manifest or a component is refused if one path is both a file and a folder, or if two files or
  folders differ only in case (counting `ß` as `ss`), in Unicode form, in invisible characters, or in
  dots and spaces at the end of a name. Unpacking those could hide a file from a reviewer.
- A path is refused if it has a backslash, a control character or an empty part, or if `.` or `..`
  stands alone between slashes or semicolons, as in `../a` or `..;a`.
- A new path is also refused if Windows would take it for something else: if it has a colon, as `C:/x`
  does, or a part that's a device (`NUL`, `aux.js`), a short name (`VENDOR~1`), or only dots, spaces
  and invisible characters. So is one with a part of over 255 bytes, which Linux can't store, or with
  any of `< > " | ? *`, which Windows can't. Drafts, apps and components that are already stored keep
  their paths, and a folder of a stored app can be catalogued whatever its paths are.
- A folder is a partial or altered copy only if a file that isn't empty is unchanged there, at its
  own relative path. A copy with every such file changed isn't recognized, so it all needs review.
  A whole copy is reported even if all of its files are empty.
- Empty files count when a folder is compared with a component, as identical, changed, missing or
  extra.
- A report has every whole copy, and otherwise only the closest component for each file: the one
  with the most identical files there, then the smallest, then the oldest.
- An approved component is extra inside another one. The inner one is cleared, and the outer one
  isn't, unless it was catalogued with those files. For the same reason, a component of one file is
  only cleared when it has a folder to itself.
- Any decision on an app can be replaced until the app is withdrawn, and only the latest is kept, with
  only its own signatures.
- Only listed paths are signed, so accepting doesn't sign what a component or another version had
  cleared.
- Signatures carry to earlier versions as well as later ones, whatever their status, but only under
  exactly the same `app` name.
- If several accepted versions sign a file, the report names the one whose draft was started first.
- A component that's catalogued while an acceptance is being checked may not count toward it. The
  acceptance is then refused if it needed that component, and works when it's sent again.
- A developer who tries to decide gets the same 403 as on any reviewer's route. Only staff get
  `own_app`.
- Only a reviewer changes a decision. An accepted app stays accepted when its report changes, and a
  fully cleared one waits until someone accepts it.
- A withdrawn app is still a submitted one. A ban lists it, reviewers can read its report and files
  and catalog its folders, and it counts toward its developer's cap and quotas.
- An app that's set back to `waiting` and then withdrawn keeps that decision's ruling and reason.
- A ban goes by contents alone. A copy with every file changed isn't listed, and all of it needs
  review.
- Setting a component back to pending withdraws only its own approval. Another approved entry that
  holds those files still clears them. Only a ban overrides that.
- A ban beats an approval or a signature. If an approved copy has a banned file, that file is banned
  and the rest are cleared.
- If several banned components have a file, the report names the one that was catalogued first.
- The same set of files can be catalogued only once. A component can't be edited or removed, but any
  verdict can be changed, and only the latest is kept.
- A component of only empty files that's already stored as banned keeps that verdict until a senior
  changes it. It bans no file and lists no app, and banning it again is refused.
- Reviewers get the remaining files as a list of links, and download them one by one. There's no
  archive.
- Every upload replaces its developer's stored copy of those contents. A download that's under way
  finishes, but one that was dropped and is resumed afterwards gets the whole file again.
- Reviewers don't see drafts, and a ban doesn't list them until they're submitted.
- Developers don't see reports or the catalog, since those would help them to get around a ban.
- Anyone who can reach the service may join, and quotas are for each account. Whoever runs it must
  control who can reach it.
- Staff may submit apps too, and nothing stops a senior from approving a component in their own.
  They can read their own app's report, which says who decided and what was signed.
- Any admin can make another admin. The named admin has to be an admin when the server starts, so a
  named account that's made one later can't lower an admin until the next start. Without `ADMIN_NAME`,
  nobody can. The name's case doesn't matter.
- Accounts can't be deleted.
