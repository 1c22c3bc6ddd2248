#!/bin/sh
# Releases the quickest of the importers in slow/cases/. The package's own proof can't show that an
# importer is able to use its claims.
exec slow/releases.sh neighbor
