# App Bundle Review Triage

An HTTP service that stores submitted apps file by file, recognizes components that have been
reviewed before, and shows reviewers only what still needs their attention.
