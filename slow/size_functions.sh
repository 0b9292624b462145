#!/bin/sh
# Tries every kind of size function, without and then with claims in the user's program. It takes
# some minutes. Run it from the project's top, after changing a claim that calls `shape_of`.
set -eu

kinds=$(basename -s .txt test/size_functions/*.txt)
test/size_functions.sh $kinds --claims $kinds
