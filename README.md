# Edited volume bibliography merge

An HTTP service that merges the reference lists of a book's chapters into one bibliography. See SPEC.md.
