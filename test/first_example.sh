#!/bin/sh
# Copies the README's first example into a program of its own, and checks that it prints what the
# README shows.
set -eu

. test/new_user_program.sh

readme_block "A first example" stet >src/main.stet
readme_block "A first example" text >expected.txt
stet run src/main.stet >printed.txt
diff expected.txt printed.txt
