#!/bin/sh
# The rules' tests run as native code, but a student's slice is cut by JavaScript. This checks that
# every slice comes out the same there.
set -e
cd "$(dirname "$0")/../.."
stet test --js site/src/rules/slice.tests
