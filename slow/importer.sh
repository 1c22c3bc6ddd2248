#!/bin/sh
# Proves slow/every_call.stet.in with no cache, as a project of its own, and releases it. An
# importer proves this package's guards again, and without proofs/found/, so a proof that only just
# passes here could stop its release. Run this from the project's top.
set -eu
. slow/project.sh

enter_project every_call slow/every_call.stet.in
stet prove --fresh

# A release asks more of generic code than `stet prove` does.
stet release
