#!/bin/sh
# src/main.stet claims which functions may `insert` an entry. It can't say the same of `put`, since
# Stet won't prove a claim about a call that's never made. So this looks for one in the source.
cd "$(dirname "$0")/.." || exit
! grep -n '\.put(' src/access.stet src/state.stet
