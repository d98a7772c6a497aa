#!/bin/sh
# A program that adds the package can be released, whichever calls it makes.
set -eu
status=0

sed 's|^import fisher|import bio/fisher|' caller/every_call.stet | caller/release.sh ||
  status=1

# A proof that only just passes may be lost in a program that makes other calls. `stet prove` saves
# each such proof in proofs/found/, which `stet add` doesn't copy.
for saved in proofs/found/*.found; do
  if [ -e "$saved" ]; then
    echo "$saved: this took a long search, so give it steps until none is saved" >&2
    status=1
  fi
done

exit $status
