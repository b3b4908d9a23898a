// Frees the uploads that none of their developer's submissions lists any more.
part of state

// Whether one of the developer's submissions has a file with these contents.
spec fn State.lists(self, developer: Str, digest: Str) -> Bool {
  any id: Text {
    @submissions.row(id) is some(submission)
      and submission.developer == developer
      and has_contents(submission.files, digest)
  }
}

// Returns those of `digests` that none of the developer's submissions lists.
fn State.unlisted(self, developer: Str, take digests: Set<Text>) -> Set<Text> {
  claim every digest: Text {
    result.has(digest) == ((old digests).has(digest) and not @lists(developer, digest))
  }

  for row in @submissions.all_with_key(it => it.developer, developer) {
    invariant every id, left in _rest.rows_left() {
      @submissions.row(id) is some(stored)
        and identical(stored, left)
        and left.developer == developer
    }

    invariant every digest in digests { (old digests).has(digest) }
    invariant every digest in old digests { digests.has(digest) or @lists(developer, digest) }
    invariant every id: Text {
      if @submissions.row(id) is some(done)
          and done.developer == developer
          and not _rest.rows_left().has(id) {
        every digest in digests { not has_contents(done.files, digest) }
      }
    }

    if digests.is_empty() { break }
    submission = row.value()
    remove_contents(edit digests, submission.files)
  }

  digests
}

fn remove_contents(edit digests: Set<Text>, files: FileSet) {
  claim every digest: Text {
    digests.has(digest) == ((old digests).has(digest) and not has_contents(files, digest))
  }

  for _, digest in files { _ = digests.swap_remove(digest) }
}

// Removes each of these uploads, unless one of the developer's submissions lists it.
pub fn State.remove_unlisted(edit self, developer: Str, take digests: Set<Text>) {
  claim every owner: Text {
    every digest: Text {
      if owner == developer
          and (old digests).has(digest)
          and not (old self).lists(developer, digest) {
        @contents.row((owner, digest)) is none
      } else {
        identical(@contents.row((owner, digest)), (old @contents).row((owner, digest)))
      }
    }
  }

  unlisted = @unlisted(developer, digests)
  for digest in unlisted {
    invariant every owner: Text {
      every other: Text {
        if owner == developer and unlisted.has(other) and not _rest.has(other) {
          @contents.row((owner, other)) is none
        } else {
          identical(@contents.row((owner, other)), (old @contents).row((owner, other)))
        }
      }
    }

    @contents.remove((developer, digest))
  }
}
