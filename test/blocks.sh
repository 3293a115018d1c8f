#!/bin/sh
# Times the repair list on a board that's half dead. slow/blocks.sh has more boards.
set -e
. "$(dirname "$0")/helpers"

block 1 200 1 96 > map
expect_prompt_list "$long_message"
expect_only_stray_lights
