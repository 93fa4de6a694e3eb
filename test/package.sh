#!/bin/sh
# Adds the library to a new project, and uses it there.
set -eu

library=$(cd "$(dirname "$0")/.." && pwd)
stet new night tool empty
cd night
stet add "$library" ranch/triage
