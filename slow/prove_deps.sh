#!/bin/sh
# Proves all of this package's claims as a user can, in a project that has added it. proofs/found
# isn't copied there, so this takes over a minute. Run it from the top folder.
. test/helpers/importing.sh
stet prove deps
