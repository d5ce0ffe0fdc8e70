#!/usr/bin/env python3
"""TOKENS is refused if it isn't UTF-8. A scene's settings are text, so it can't show that."""
import os
import re

from harness import Server

NOT_UTF8 = os.fsdecode(b"olga:Hs4Tn8Wd2Kp6Yc1Vb9Mf3x,ann:q7Zk3vXw9LmB2nRt5YhC8g\xff")

# A development build logs its calls after a failure.
STACK_LINE = re.compile(r"^  [\w.]+ \(src/\w+\.stet:\d+\)\n", re.MULTILINE)

with Server("data", tokens=NOT_UTF8) as server:
    assert not server.has_listened and server.exit_code() == 2
    assert STACK_LINE.sub("", server.log()) == "error: TOKENS: pair 2 isn't UTF-8\n", server.log()
    assert not os.path.exists("data")
